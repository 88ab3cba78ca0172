// A ring of bytes, whose offsets count from a front that can be moved on.

must only panic explicitly

import ./memory

// `bytes` has some spare room after `capacity`, where a read that wraps can be put in one piece.
pub type Ring {
  pub readonly capacity: u32,
  bytes: List<u8>,
  front: Size = 0,
  // The bytes in order from the front, which the methods' claims are about.
  pub readonly contents: ProofOnly<List<u8>>,
  pub readonly unwrapped: ProofOnly<Size> = proof_only(0),
} where front <= capacity <= bytes.size
  claim @unwrapped <= @capacity == @contents.size
  claim every at in @front..min(@front + @unwrapped, @bytes.size) {
    @bytes[at] == @contents[at - @front]
  }
  claim every offset, byte in @contents { @bytes[position(@front, offset, @capacity)] == byte }
  claim every method {
    @capacity == old @capacity and @longest_read() == (old self).longest_read()
  }

pub fn Ring.new(capacity: u32, longest_read: Size) -> Ring {
  claim result.capacity == capacity and result.longest_read() == min(longest_read, capacity)

  bytes = memory.resident(capacity + min(longest_read, Int(capacity)), u8(0))
  Ring { capacity, contents: proof_only(bytes[..capacity]), bytes }
}

pub spec fn Ring.longest_read(self) -> Int { @bytes.size - @capacity }

pub fn Ring.write(edit self, offset: Size, piece: [u8]) {
  proved require offset + piece.size <= @capacity
  claim @contents == (old @contents)[..offset] + piece + (old @contents)[offset + piece.size..]

  at = position(@front, offset, @capacity)
  before_wrap = @capacity - at
  if piece.size <= before_wrap {
    @bytes[at..at + piece.size].copy_from(piece)
  } else {
    @bytes[at..@capacity].copy_from(piece[..before_wrap])
    @bytes[..piece.size - before_wrap].copy_from(piece[before_wrap..])
  }

  @contents = proof_only(@contents[..offset] + piece + @contents[offset + piece.size..])
  @unwrapped = proof_only(0)
}

// Returns some bytes, as those before the ring's end and those after it.
pub fn Ring.pieces(self, offset: Size, size: Size) -> ([u8], [u8]) {
  proved require offset + size <= @capacity
  claim result.0 + result.1 == @contents[offset..offset + size]

  at = position(@front, offset, @capacity)
  end = at + size
  if end <= @capacity {
    (@bytes[at..end], [])
  } else {
    (@bytes[at..@capacity], @bytes[..end - @capacity])
  }
}

// Lets `read` be used on the first `size` bytes, until the ring next changes.
pub fn Ring.unwrap(edit self, size: Size) {
  proved require size <= @capacity
  claim @contents == old @contents and @unwrapped == size

  end = min(@front + size, @bytes.size)
  if end > @capacity { @bytes.copy_items(0, @capacity, end - @capacity) }
  @unwrapped = proof_only(size)
}

// Returns some bytes as one slice.
pub fn Ring.read(self, offset: Size, size: Size) -> [u8] {
  proved require offset + size <= @unwrapped, size <= @longest_read()
  claim result == @contents[offset..offset + size]

  at = position(@front, offset, @capacity)
  @bytes[at..at + size]
}

// Moves the front on, past bytes that are no longer needed.
pub fn Ring.advance(edit self, size: Size) {
  proved require size <= @capacity
  claim @contents == (old @contents)[size..] + (old @contents)[..size]

  @front = position(@front, size, @capacity)
  @contents = proof_only(@contents[size..] + @contents[..size])
  @unwrapped = proof_only(0)
}

fn position(front: Size, offset: Size, capacity: u32) -> Int {
  at = front + offset
  if at < capacity { at } else { at - capacity }
}
