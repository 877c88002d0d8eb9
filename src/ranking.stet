// How the compiled matcher says which rule. The scan and the audit use a rule's position instead.

// A rule's position plus one, or 0 for no rule. So the last of several rules is their maximum.
pub type Rank = u32

pub fn rank_of(position: Int?) -> Rank {
  if position is some(at) { u32(at + 1) } else { 0 }
}

pub fn position_of(rank: Rank) -> Int? {
  if rank == 0 { none } else { Int(rank) - 1 }
}

pub spec fn positions_of(ranks: [Rank]) -> [Int?] { ranks.map(rank => position_of(rank)) }
