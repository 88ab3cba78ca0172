// A picture, for proofs, of slots that are linked into chains. None of this is built.
//
// A slot joins its chain at the front, so the ranks fall along each chain. That says where a walk
// has still to go without following any links.

pub type Slot = u32

// `chain` is the one that a slot is in, if any. A slot that has left one keeps its `next`.
pub spec data Link { chain: Int?, rank: Int, next: Slot? }

pub spec data Chains { firsts: List<Slot?>, links: List<Link>, next_rank: Int }

pub spec fn Chains.empty(chain_count: Int, slot_count: Int) -> Chains {
  require chain_count >= 0, slot_count >= 0

  claim result.is_valid()

  Chains {
    firsts: range_list(0, chain_count).map(_ => none),
    links: range_list(0, slot_count).map(_ => Link { chain: none, rank: 0, next: none }),
    next_rank: 1,
  }
}

pub spec fn Chains.has(self, chain: Int, slot: Int) -> Bool {
  0 <= slot < @links.size and @links[slot].chain == chain
}

// Whether a walk that's at `at` will come to `slot`, if they're in the same chain.
pub spec fn Chains.reaches(self, at: Slot?, slot: Int) -> Bool {
  at is some(from)
    and from < @links.size
    and 0 <= slot < @links.size
    and (from == slot or @links[slot].rank < @links[from].rank)
}

// This falls with each step of a walk.
pub spec fn Chains.left(self, at: Slot?) -> Int {
  if at is some(slot) and slot < @links.size { @links[slot].rank + 1 } else { 0 }
}

pub spec fn Chains.is_valid(self) -> Bool {
  @next_rank >= 0
    and (every chain, first in @firsts {
      if first is some(slot) { @has(chain, slot) }
    })
    and (every slot, link in @links {
      if link.chain is some(chain) {
        0 <= chain < @firsts.size
          and 0 <= link.rank < @next_rank
          and @reaches(@firsts[chain], slot)
          and if link.next is some(next) { @has(chain, next) and @links[next].rank < link.rank }
      }
    })
    and every slot, link in @links {
      every later, other in @links {
        if link.chain is not none and other.chain == link.chain and later != slot {
          other.rank != link.rank and if other.rank < link.rank { @reaches(link.next, later) }
        }
      }
    }
}

pub spec fn Chains.pushed(self, chain: Int, slot: Slot) -> Chains {
  require 0 <= chain < @firsts.size, slot < @links.size

  claim if @is_valid() and @links[slot].chain is none { result.is_valid() }

  Chains {
    firsts: @firsts.with_item_at(chain, slot),
    links: @links.with_item_at(slot, Link { chain, rank: @next_rank, next: @firsts[chain] }),
    next_rank: @next_rank + 1,
  }
}

pub spec fn Chains.without_first(self, chain: Int, slot: Slot) -> Chains {
  require 0 <= chain < @firsts.size, slot < @links.size

  claim if @is_valid() and @firsts[chain] == slot { result.is_valid() }

  Chains {
    ..self,
    firsts: @firsts.with_item_at(chain, @links[slot].next),
    links: @links.with_item_at(slot, Link { ..@links[slot], chain: none }),
  }
}

pub spec fn Chains.without_next(self, before: Slot, slot: Slot) -> Chains {
  require before < @links.size, slot < @links.size

  claim if @is_valid() and @links[before].chain is not none and @links[before].next == slot {
    result.is_valid()
  }

  bridged = @links.with_item_at(before, Link { ..@links[before], next: @links[slot].next })
  Chains { ..self, links: bridged.with_item_at(slot, Link { ..@links[slot], chain: none }) }
}
