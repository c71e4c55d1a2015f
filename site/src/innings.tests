import ./game { Game }
import ./helpers { can_catch, successors }
import ./solver

test "each puzzle's answer makes the catch, with its last command" {
  puzzle = puzzles[each(0..puzzles.size)]
  var game = puzzle.start()
  for command in puzzle.solution() { expect game.give(command) is not none }
  expect game.outcome() == :caught and game.commands_left() == 1
}

test "no puzzle can be solved in less than its par" {
  set_time_limit(120s)
  puzzle = puzzles[each(0..puzzles.size)]
  expect solver.shortest(puzzle.start(), puzzle.par() - 1) is none
  expect not can_catch(puzzle.start(), puzzle.par() - 1)
  expect can_catch(puzzle.start(), puzzle.par())
}

test "each picture is a whole field" {
  puzzle = puzzles[each(0..puzzles.size)]
  expect puzzle.picture.lines().map(line => line.words().list().size) == List.filled(7, 9)
}

test "from the third inning on, the answer hands the tuba to another guide" {
  puzzle = puzzles[each(2..puzzles.size)]
  var game = puzzle.start(), guides = Set<Size?>()
  guides.add(game.band.chain.guides[game.tuba])
  for command in puzzle.solution() {
    expect game.give(command) is not none
    guides.add(game.band.chain.guides[game.tuba])
  }

  expect guides.size > 1
}

test "in the handoff, every catch at par gives the tuba another guide on the way" {
  start = puzzles[2].start()
  expect (puzzles[2].title, puzzles[2].par()) == ("The Handoff", 2)
  for between in successors(start.band, start.tuba) {
    if between.chain.guides[start.tuba] != start.band.chain.guides[start.tuba] { continue }
    expect not can_catch(Game(between, start.tuba, start.mark, 1), 1)
  }
}
