// The editor's tools, and the change that a press or a drag asks for with each.
import ./change { Change, Refusal, piece_at }
import ./grid { Square }
import ./layout { Layout }

pub table Tool | label: Str | letter: Str | advice: Str {
  move         | "Move"     | "v"         | "Drag anything to another square, or pick it and then the square."
  ring         | "Ring"     | "r"         | "Pick a square for the ring."
  guide        | "Guide"    | "g"         | "Pick a musician, and then the one she should follow."
  tuba         | "Tuba"     | "t"         | "Pick who plays the tuba."
  musician     | "Musician" | "n"         | "Pick a square for a new musician."
  fence        | "Fence"    | "f"         | "Pick a square for a fence."
  mascot       | "Mascot"   | "m"         | "Pick a square for a mascot."
  remove       | "Remove"   | "x"         | "Pick a musician, a fence or a mascot to remove."
}

// Moving and guiding take two presses. The first holds a square, and a second on it lets go.
pub type Gesture = hold | let_go | make(Change)

pub fn Tool.press(self, layout: Layout, held: Square?, square: Square) -> Gesture fails Refusal {
  if held is some(from) {
    return if from == square { :let_go } else { :make(@drag(from, square)) }
  }

  match self {
    :move => if piece_at(layout, square) is none { fail :nothing_there } else { :hold }
    :guide => if layout.band.squares.has(square) { :hold } else { fail :nobody_there }
    :ring => :make(:move_ring(square))
    :tuba => :make(:choose_tuba(square))
    :musician => :make(:add_musician(square))
    :fence => :make(:add_fence(square))
    :mascot => :make(:add_mascot(square))
    :remove => :make(:remove(square))
  }
}

// A drag moves what it began on, whichever tool is in hand, unless it's drawing a guide's arrow.
pub fn Tool.drag(self, from: Square, to: Square) -> Change {
  if self == :guide { :set_guide(from, to) } else { :move(from, to) }
}
