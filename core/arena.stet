// Holds one run of bytes for each slot of a table, in fixed memory.
//
// A value that keeps its size is overwritten where it is. Any other goes at the end, and when that
// runs out the live ones are slid together. So whether a value fits depends only on the total that
// is held, and never on the order of earlier changes.

import ./memory
import ./chains { Slot }

// A block begins with its slot and its size, so that compacting can walk the blocks in order.
const block_header_size = 8

// An empty value has no block, and starts at 0, which no block's bytes do.
type Span { start: Size = 0, size: u32 = 0 }

pub type Arena { limit: u32, held: Size = 0, spans: List<Span>, bytes: List<u8>, end: Size = 0 }

// Makes an arena whose values, which are all empty at first, may add up to `limit` bytes.
pub fn Arena.new(slot_count: u32, limit: u32) -> Arena {
  fullest = Int(limit) + block_header_size * Int(min(slot_count, limit))

  // The spare half keeps a full arena from being compacted at every change.
  bytes = memory.resident(fullest + fullest / 2, u8(0))
  Arena { limit, spans: memory.resident(slot_count, Span {}), bytes }
}

pub fn Arena.get(self, slot: Slot) -> [u8] {
  span = @spans[slot]
  @bytes[span.start..span.start + span.size]
}

// Whether a value of this size fits, in place of a slot's own or in a slot that's still empty.
pub fn Arena.has_room(self, size: Size, in_place_of: Slot?) -> Bool {
  freed = if in_place_of is some(slot) { @spans[slot].size } else { 0 }
  @held - freed + size <= @limit
}

pub fn Arena.put(edit self, slot: Slot, value: [u8]) {
  require @has_room(value.size, slot)

  if @spans[slot].size != value.size { @resize(slot, u32(value.size)) }
  start = @spans[slot].start
  @bytes[start..start + value.size].copy_from(value)
}

pub fn Arena.erase(edit self, slot: Slot) {
  @held -= @spans[slot].size
  @spans[slot] = Span {}
}

pub fn Arena.clear(edit self) {
  @spans.fill(Span {})
  (@held, @end) = (0, 0)
}

fn Arena.resize(edit self, slot: Slot, size: u32) {
  @erase(slot)
  if size == 0 { return }
  if @end + block_header_size + size > @bytes.size { @compact() }

  @bytes.store_le32(@end, slot)
  @bytes.store_le32(@end + 4, size)
  @spans[slot] = Span { start: @end + block_header_size, size }
  @end += block_header_size + Int(size)
  @held += size
}

fn Arena.compact(edit self) {
  var from = 0, to = 0
  while from < @end {
    edit span = @spans[@bytes.load_le32(from)]
    block_size = block_header_size + Int(@bytes.load_le32(from + 4))
    if span.start == from + block_header_size {
      @bytes.copy_items(from, to, block_size)
      span.start = to + block_header_size
      to += block_size
    }

    from += block_size
  }

  @end = to
}
