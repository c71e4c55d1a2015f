// The chain of command: who takes her position from whom. Musicians are counted from 0, in the
// order of their uniform numbers.

pub const leader: Size = 0

// A rank only exists in proofs. Guides can't form a circle, because each outranks her followers.
spec data Rank { below_leader: Int }

pub type Chain { pub readonly guides: List<Size?>, ranks: ProofOnly<List<Rank>> }
  claim @guides.size > 0 and @ranks.size == @guides.size
  // Every musician except the leader has exactly one guide.
  claim every musician, guide in @guides { (guide is none) == (musician == leader) }
  claim every rank in @ranks { rank.below_leader >= 0 }
  claim every musician, found in @guides {
    if found is some(guide) {
      guide < @guides.size and @ranks[guide].below_leader < @ranks[musician].below_leader
    }
  }

// Everyone starts out following the leader.
pub fn Chain.new(size: Size) -> Chain {
  require size > 0
  claim result.guides.size == size

  Chain {
    guides: List.filled_by(size, musician => if musician == leader { none } else { some(leader) }),
    ranks: proof_only(
      range_list(0, size)
        .map(musician => Rank { below_leader: if musician == leader { 0 } else { 1 } })
    ),
  }
}

// Returns none unless these guides keep the rules of a chain.
pub fn Chain.of(guides: [Size?]) -> Chain? {
  claim if result is some(chain) { chain.guides == guides }
  claim every chain: Chain {
    if chain.guides == guides { result is not none }
  }

  if guides.is_empty() or guides[leader] is not none { return none }
  var chain = Chain(guides.size)
  for musician in 1..guides.size {
    invariant every other, guide in chain.guides {
      guide == if other < musician { guides[other] } else { some(leader) }
    }

    guide = try guides[musician]
    prove every whole: Chain {
      if whole.guides == guides { not leads_to(chain, guide, musician) }
    } by {
      branches_only_grow(chain, whole, guide, musician)
      guides_never_circle(whole, musician)
    }

    if guide >= guides.size or chain.is_in_branch(guide, musician) { return none }
    chain.assign(musician, guide)
  }

  chain
}

// Whether following guides from `musician` leads to `head`. A musician is in her own branch.
pub spec fn leads_to(chain: Chain, musician: Size, head: Size) -> Bool {
  require musician < chain.guides.size
  decreases chain.ranks[musician].below_leader

  musician == head or (chain.guides[musician] is some(guide) and leads_to(chain, guide, head))
}

// A number that falls from each musician to her guide, for proofs that work their way up the chain.
pub spec fn depth_of(chain: Chain, musician: Size) -> Int {
  require musician < chain.guides.size

  chain.ranks[musician].below_leader
}

pub fn Chain.is_in_branch(self, musician: Size, head: Size) -> Bool {
  require musician < @guides.size
  claim result == leads_to(self, musician, head)
  claim terminates
  decreases @ranks[musician].below_leader

  musician == head or (@guides[musician] is some(guide) and @is_in_branch(guide, head))
}

// How many follow `head`, directly or through others.
pub fn Chain.follower_count(self, head: Size) -> Size {
  var count: Size = 0
  for musician in 0..@guides.size {
    if musician != head and @is_in_branch(musician, head) { count += 1 }
  }

  count
}

// Gives a musician a guide from outside her own branch. Her followers stay with her.
pub fn Chain.assign(edit self, musician: Size, guide: Size) {
  require musician < @guides.size and guide < @guides.size
  proved require not leads_to(self, guide, musician)
  claim @guides.size == old @guides.size and @guides[musician] == some(guide)
  claim every other, before in old @guides { other == musician or @guides[other] == before }

  proof guides_never_circle(self, guide)
  spec drop = @ranks[guide].below_leader + 1
  spec ranks = range_list(0, @guides.size).map(other => Rank {
    below_leader: @ranks[other].below_leader
      + (if leads_to(self, other, musician) { drop } else { 0 }),
  })

  @guides[musician] = guide
  @ranks = proof_only(ranks)
}

// Following guides from anyone ends at the leader, and never comes back to where it began.
pub proof fn guides_never_circle(chain: Chain, musician: Size) {
  require musician < chain.guides.size
  claim leads_to(chain, musician, leader)
  claim if chain.guides[musician] is some(guide) { not leads_to(chain, guide, musician) }
  decreases chain.ranks[musician].below_leader

  if chain.guides[musician] is some(guide) {
    guides_never_circle(chain, guide)
    guides_rank_higher(chain, guide, musician)
  }
}

proof fn guides_rank_higher(chain: Chain, musician: Size, head: Size) {
  require musician < chain.guides.size and head < chain.guides.size
  claim if leads_to(chain, musician, head) {
    chain.ranks[head].below_leader <= chain.ranks[musician].below_leader
  }

  decreases chain.ranks[musician].below_leader

  if chain.guides[musician] is some(guide) { guides_rank_higher(chain, guide, head) }
}

// `part` is `whole`, but for some who still follow the leader.
proof fn branches_only_grow(part: Chain, whole: Chain, musician: Size, head: Size) {
  require musician < part.guides.size == whole.guides.size and head != leader
  require every other, guide in part.guides { guide == whole.guides[other] or guide == leader }
  claim if leads_to(part, musician, head) { leads_to(whole, musician, head) }
  decreases part.ranks[musician].below_leader

  if part.guides[musician] is some(guide) { branches_only_grow(part, whole, guide, head) }
}
