// Holds one run of bytes for each slot of a table, in fixed memory.
//
// A value that keeps its size is overwritten where it is. Any other goes at the end, and when that
// runs out the live ones are slid together. So whether a value fits depends only on the total that
// is held, and never on the order of earlier changes.

must only panic explicitly

import ./chains { Slot }
import ./memory

// A block begins with its slot and its size, so that compacting can walk the blocks in order.
const block_header_size = 8

// An empty value has no block, and starts at 0, which no block's bytes do.
type Span { start: Size = 0, size: u32 = 0 }

// A block's header is at `at`. The block is live if its slot's span still points to it.
spec data Block { at: Int, slot: Slot, size: u32 }

pub type Arena {
  pub readonly limit: u32,
  pub readonly held: Size = 0,
  spans: List<Span>,
  bytes: List<u8>,
  end: Size = 0,
  // What each slot holds, which the methods' claims are about.
  pub readonly values: ProofOnly<List<List<u8>>>,
  blocks: ProofOnly<List<Block>> = proof_only([]),
}
  claim @values.size == @spans.size <= u32.max_value() and @end <= @bytes.size
  claim @held == @spans.sum(span => span.size) and @held <= @limit
  claim @bytes.size >= @limit + block_header_size * min(@spans.size, @limit)
  claim are_end_to_end(@blocks, 0, @end) and have_headers(@blocks, @bytes, @spans.size)
  claim every slot, span in @spans {
    span.holds(@values[slot], @bytes)
      and if span.size == 0 {
        span.start == 0
      } else {
        any block in @blocks { block.is_of(slot, span) }
      }
  }

spec fn Block.end(self) -> Int { @at + block_header_size + @size }

spec fn Block.is_of(self, slot: Int, span: Span) -> Bool {
  @slot == slot and @size == span.size and span.start == @at + block_header_size
}

spec fn Span.holds(self, value: [u8], bytes: [u8]) -> Bool {
  @start + @size <= bytes.size
    and value.size == @size
    and every i in 0..@size { bytes[@start + i] == value[i] }
}

// How much of the arena a value takes, with its header.
spec fn Span.footprint(self) -> Int {
  if @size == 0 { 0 } else { block_header_size + @size }
}

spec fn are_end_to_end(blocks: [Block], start: Int, end: Int) -> Bool {
  (blocks.first()?.at else end) == start
    and (every i, block in blocks {
      start <= block.at and block.end() <= end and block.end() == (blocks.get(i + 1)?.at else end)
    })
    and every i, block in blocks {
      every k in 0..i { blocks[k].end() <= block.at }
    }
}

spec fn have_headers(blocks: [Block], bytes: [u8], slot_count: Int) -> Bool {
  every block in blocks {
    0 <= block.at
      and block.end() <= bytes.size
      and block.slot < slot_count
      and bytes.load_le32(block.at) == block.slot
      and bytes.load_le32(block.at + 4) == block.size
  }
}

// Makes an arena whose values, which are all empty at first, may add up to `limit` bytes.
pub fn Arena.new(slot_count: u32, limit: u32) -> Arena {
  claim result.limit == limit and result.held == 0 and result.values.size == slot_count
  claim every value in result.values { value.is_empty() }

  fullest = Int(limit) + block_header_size * Int(min(slot_count, limit))

  // The spare half keeps a full arena from being compacted at every change.
  bytes = memory.resident(fullest + fullest / 2, u8(0))
  Arena {
    limit,
    spans: memory.resident(slot_count, Span {}),
    bytes,
    values: proof_only(range_list(0, slot_count).map(_ => [])),
  }
}

pub fn Arena.get(self, slot: Slot) -> [u8] {
  proved require slot < @values.size
  claim result == @values[slot] and result.size <= @limit

  span = @spans[slot]
  @bytes[span.start..span.start + span.size]
}

// Whether a value of this size fits, in place of a slot's own or in a slot that's still empty.
pub fn Arena.has_room(self, size: Size, in_place_of: Slot?) -> Bool {
  proved require if in_place_of is some(slot) { slot < @values.size }
  claim result
    == (@held - (if in_place_of is some(slot) { @values[slot].size } else { 0 }) + size <= @limit)

  freed = if in_place_of is some(slot) { @spans[slot].size } else { 0 }
  @held - freed + size <= @limit
}

pub fn Arena.put(edit self, slot: Slot, value: [u8]) {
  proved require slot < @values.size, @held - @values[slot].size + value.size <= @limit

  // This says the same at run time. Tests don't prove their calls, and a thorough run gives this
  // damaged values that don't fit.
  require slot < @spans.size, @held - @spans[slot].size + value.size <= @limit

  claim @values == (old @values).with_item_at(slot, value) and @limit == old @limit
  claim @held == old @held - (old @values)[slot].size + value.size
  claim terminates

  if @spans[slot].size != value.size { @resize(slot, u32(value.size)) }
  start = @spans[slot].start
  @bytes[start..start + value.size].copy_from(value)
  @values = proof_only(@values.with_item_at(slot, value))
}

pub fn Arena.erase(edit self, slot: Slot) {
  proved require slot < @values.size

  claim @values == (old @values).with_item_at(slot, []) and @limit == old @limit
  claim @held == old @held - (old @values)[slot].size

  @held -= @spans[slot].size
  @spans[slot] = Span {}
  @values = proof_only(@values.with_item_at(slot, []))
}

pub fn Arena.clear(edit self) {
  claim @limit == old @limit and @held == 0 and @values.size == old @values.size
  claim every value in @values { value.is_empty() }

  @spans.fill(Span {})
  (@held, @end) = (0, 0)
  @values = proof_only(@values.map(_ => []))
  @blocks = proof_only([])
}

// Gives a slot a block of a new size, with any bytes in it.
fn Arena.resize(edit self, slot: Slot, size: u32) {
  proved require slot < @values.size, @held - @values[slot].size + size <= @limit

  claim @values.size == old @values.size and @limit == old @limit
  claim @values == (old @values).with_item_at(slot, @values[slot]) and @values[slot].size == size
  claim @held == old @held - (old @values)[slot].size + size

  @erase(slot)
  if size == 0 { return }
  if @end + block_header_size + size > @bytes.size {
    @compact()
    proof footprints_are_small(@spans)
    proof count_with(@spans, slot, Span { start: 0, size }, span => span.size > 0)
    proof count_range(@spans.with_item_at(slot, Span { start: 0, size }), span => span.size > 0)
  }

  start = @end + block_header_size
  @bytes.store_le32(@end, slot)
  @bytes.store_le32(@end + 4, size)
  @spans[slot] = Span { start, size }
  @values = proof_only(@values.with_item_at(slot, @bytes[start..start + size]))
  @blocks = proof_only(@blocks + [Block { at: @end, slot, size }])
  @end = start + size
  @held += size
}

// Only a value that has some bytes has a header.
proof fn footprints_are_small(spans: [Span]) {
  spec used = spans.count(span => span.size > 0)
  claim spans.sum(span => span.footprint())
    == spans.sum(span => span.size) + block_header_size * used
  claim used <= spans.sum(span => span.size)
}

fn Arena.compact(edit self) {
  claim @values == old @values and @held == old @held and @limit == old @limit
  claim @bytes.size == old @bytes.size and @end == @spans.sum(span => span.footprint())

  var from: Size = 0, to: Size = 0
  spec var done = 0
  spec var kept: [Block] = []
  while from < @end {
    invariant 0 <= done <= @blocks.size and from == (@blocks.get(done)?.at else @end) and to <= from
    invariant every i in from..@bytes.size { @bytes[i] == (old @bytes)[i] }
    invariant are_end_to_end(kept, 0, to) and have_headers(kept, @bytes, @spans.size)
    invariant every slot, span in @spans {
      was = (old @spans)[slot]
      span.holds(@values[slot], @bytes)
        and if was.size == 0 or was.start > from {
          span == was
        } else {
          any block in kept { block.is_of(slot, span) }
        }
    }

    invariant to == (old @spans).sum(span => span.footprint_before(from))
    decreases @end - from

    slot = @bytes.load_le32(from)
    size = @bytes.load_le32(from + 4)
    block_size = block_header_size + Int(size)
    prove @blocks[done] == Block { at: from, slot, size }
    prove every other, span in old @spans {
      other == slot or span.footprint_before(from) == span.footprint_before(from + block_size)
    }

    if @spans[slot].start == from + block_header_size {
      @bytes.copy_items(from, to, block_size)
      @spans[slot].start = to + block_header_size
      spec kept = kept + [Block { at: to, slot, size }]
      to += block_size
    }

    from += block_size
    spec done += 1
  }

  @end = to
  @blocks = proof_only(kept)
}

spec fn Span.footprint_before(self, at: Int) -> Int {
  if @start <= at { @footprint() } else { 0 }
}
