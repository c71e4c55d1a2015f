type Member = Size where it < 6

fn branch_of(chain: Chain, head: Size) -> List<Size> {
  var branch = List<Size>()
  for musician in 0..chain.guides.size {
    if chain.is_in_branch(musician, head) { branch.push(musician) }
  }

  branch
}

test "a musician takes her followers with her to a new guide" {
  var chain = Chain(5)
  chain.assign(3, 2)
  chain.assign(2, 1)
  expect branch_of(chain, 1) == [1, 2, 3]
  chain.assign(2, 4)
  expect branch_of(chain, 1) == [1]
  expect branch_of(chain, 4) == [2, 3, 4]
}

test "after any changes, everyone is a few guides from the leader" (
  changes: List<(Member, Member)>,
) {
  var chain = Chain(6)
  for (musician, guide) in changes {
    if not chain.is_in_branch(guide, musician) { chain.assign(musician, guide) }
  }

  for musician in 0..6 {
    var reached: Size = musician
    for _ in 0..5 { reached = chain.guides[reached] else reached }
    expect reached == leader
  }
}
