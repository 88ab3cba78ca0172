// Holds the changes of recent frames in a ring, and then those of the frame that's open.

must only panic explicitly

import ./playback { first_record }
import ./record { Time }
import ./ring { Ring }

// Each frame begins with its size and its time, so that it can be skipped without reading it. That
// takes the room of the record that ended it, so a frame is as large here as it was in the stream.
const frame_header_size = record.end_frame_size

// Where an ended frame's changes are. Like every offset here, these all count from the oldest
// frame.
pub data StoredFrame { index: Size, start: Size, end: Size, time: Time }

pub spec data EndedFrame { changes: List<u8>, time: Time }

pub type History {
  ring: Ring,
  pub readonly frame_count: Size = 0,
  pub readonly ended_size: Size = 0,
  pub readonly open_size: Size = 0,
  // What the history holds, which its methods' claims are about.
  pub readonly frames: ProofOnly<List<EndedFrame>> = proof_only([]),
  pub readonly open: ProofOnly<List<u8>> = proof_only([]),
}
  claim @frames.size == @frame_count and @ended_size == @offset_of(@frame_count) <= @capacity()
  claim every i, frame in @frames { frame.is_at(@offset_of(i), @ring.contents[..@ended_size]) }
  claim @open.size == @open_size
  claim @open.is_empty()
    or (@has_room(0) and @ring.contents[@ended_size + frame_header_size..][..@open_size] == @open)
  claim every method {
    @capacity() == (old self).capacity() and @longest_read() == (old self).longest_read()
  }

spec fn EndedFrame.is_at(self, offset: Int, bytes: [u8]) -> Bool {
  start = offset + frame_header_size
  0 <= offset
    and start + @changes.size <= bytes.size
    and bytes.load_le32(offset) == @changes.size
    and bytes.load_le64(offset + 4) == @time
    and every i, byte in @changes { bytes[start + i] == byte }
}

pub spec fn History.capacity(self) -> Int { @ring.capacity }

pub spec fn History.longest_read(self) -> Int { @ring.longest_read() }

// How many bytes the first `count` frames take.
pub spec fn History.offset_of(self, count: Int) -> Int {
  require 0 <= count <= @frames.size

  @frames[..count].sum(frame => frame_header_size + frame.changes.size)
}

// How many bytes all the frames would take, if the open one ended now.
pub spec fn History.used(self) -> Int { @offset_of(@frames.size) + frame_header_size + @open.size }

pub fn History.new(capacity: u32, longest_record: Size) -> History {
  claim result.capacity() == capacity and result.longest_read() == min(longest_record, capacity)
  claim result.frames.is_empty() and result.open.is_empty()

  History { ring: Ring.new(capacity, longest_record) }
}

pub fn History.is_empty(self) -> Bool { @frame_count == 0 }

// Whether the open frame could gain this many bytes of changes, and then end.
pub fn History.has_room(self, size: Size) -> Bool {
  claim result == (@used() + size <= @capacity())

  @open_end() + size <= @ring.capacity
}

// Whether there would be that room, once the oldest `count` frames had been dropped.
pub fn History.has_room_without(self, count: Size, size: Size) -> Bool {
  proved require count <= @frames.size
  claim result == (@used() - @offset_of(count) + size <= @capacity())

  shortfall = @open_end() + size - @ring.capacity
  var freed: Size = 0
  for index in 0..count {
    // The bytes that are freed end just where the next frame begins.
    invariant freed == @offset_of(index)

    if freed >= shortfall { return true }
    freed = (@frame_at(index, freed) else never).end
  }

  freed >= shortfall
}

// How many of the oldest `count` frames could be dropped, if the rest of them have to take at least
// `kept` bytes.
pub fn History.spare_frames(self, count: Size, kept: Size) -> Size {
  proved require count <= @frames.size
  claim result <= count
  claim every dropped in 1..=count {
    (dropped <= result) == (@offset_of(count) - @offset_of(dropped) >= kept)
  }

  spare = @size_of_oldest(count) - kept
  var freed: Size = 0
  for index in 0..count {
    invariant freed == @offset_of(index) and (index == 0 or freed <= spare)

    freed = (@frame_at(index, freed) else never).end
    if freed > spare { return index }
  }

  count
}

fn History.size_of_oldest(self, count: Size) -> Size {
  proved require count <= @frames.size
  claim result == @offset_of(count)

  if count == @frame_count { return @ended_size }
  var size: Size = 0
  for index in 0..count { size = (@frame_at(index, size) else never).end }

  size
}

pub fn History.add(edit self, change: [u8]) {
  proved require @used() + change.size <= @capacity()
  claim @frames == old @frames and @open == old @open + change

  @ring.write(@open_end(), change)
  @open_size += change.size
  @open = proof_only(@open + change)
}

// Puts a change in place of one of the same size, which is this far into the open frame.
pub fn History.overwrite(edit self, at: Size, change: [u8]) {
  proved require not change.is_empty(), at + change.size <= @open.size
  claim @frames == old @frames
    and @open == (old @open)[..at] + change + (old @open)[at + change.size..]

  @ring.write(@ended_size + frame_header_size + at, change)
  @open = proof_only(@open[..at] + change + @open[at + change.size..])
}

pub fn History.end_frame(edit self, time: Time) {
  proved require @used() <= @capacity()
  claim @frames == old @frames + [EndedFrame { changes: old @open, time }] and @open.is_empty()

  var header = [u8(0); frame_header_size]
  header.store_le32(0, u32(@open_size))
  header.store_le64(4, u64(time))
  end = @open_end()
  @ring.write(@ended_size, header)
  (@ended_size, @open_size) = (end, 0)
  @frame_count += 1
  @frames = proof_only(@frames + [EndedFrame { changes: @open, time }])
  @open = proof_only([])
}

pub fn History.drop_open_frame(edit self) {
  claim @frames == old @frames and @open.is_empty()

  @open_size = 0
  @open = proof_only([])
}

pub fn History.oldest_frame(self) -> StoredFrame? {
  claim @finds(result, 0)

  @frame_at(0, 0)
}

pub fn History.frame_after(self, frame: StoredFrame) -> StoredFrame? {
  proved require @stores(frame)
  claim @finds(result, frame.index + 1)

  @frame_at(frame.index + 1, frame.end)
}

fn History.frame_at(self, index: Size, offset: Size) -> StoredFrame? {
  proved require index <= @frames.size, offset == @offset_of(index)
  claim @finds(result, index)

  if offset == @ended_size { return none }
  (before_wrap, after_wrap) = @ring.pieces(offset, frame_header_size)
  var header = [u8(0); frame_header_size]
  header[..before_wrap.size].copy_from(before_wrap)
  header[before_wrap.size..].copy_from(after_wrap)

  start = offset + frame_header_size
  StoredFrame { index, start, end: start + header.load_le32(0), time: Time(header.load_le64(4)) }
}

// Whether `found` is the frame at an index, or is none because that's just past the last.
pub spec fn History.finds(self, found: StoredFrame?, index: Int) -> Bool {
  if found is some(frame) { frame.index == index and @stores(frame) } else { index == @frames.size }
}

pub spec fn History.stores(self, frame: StoredFrame) -> Bool {
  frame.index < @frames.size
    and frame.start == @offset_of(frame.index) + frame_header_size
    and frame.end == @offset_of(frame.index + 1)
    and frame.end == frame.start + @frames[frame.index].changes.size
    and frame.time == @frames[frame.index].time
}

// Returns a frame's changes, as the bytes before the ring's end and those after it.
pub fn History.changes(self, frame: StoredFrame) -> ([u8], [u8]) {
  proved require @stores(frame)
  claim result.0 + result.1 == @frames[frame.index].changes

  @ring.pieces(frame.start, frame.end - frame.start)
}

// Lets `change_at` be used on a frame, until the history next changes.
pub fn History.unwrap(edit self, frame: StoredFrame) {
  proved require @stores(frame)
  claim @frames == old @frames and @open == old @open and @is_unwrapped(frame)

  @ring.unwrap(frame.end)
}

pub spec fn History.is_unwrapped(self, frame: StoredFrame) -> Bool {
  @stores(frame) and frame.end <= @ring.unwrapped
}

// Returns the record that's this far into a frame's changes.
pub fn History.change_at(self, frame: StoredFrame, at: Size) -> [u8] {
  spec changes = @frames[frame.index].changes
  proved require @is_unwrapped(frame) and at <= changes.size
  proved require first_record(changes[at..]) is some(change)
    and min(change.size(), @capacity()) <= @longest_read()

  claim first_record(changes[at..]) is some(change) and record.decode(result) == change

  offset = frame.start + at
  size = record.announced_size(@ring.read(offset, record.header_size)) else never
  bytes = @ring.read(offset, size)
  prove bytes == changes[at..][..size]
  bytes
}

pub fn History.drop_oldest(edit self, frame: StoredFrame) {
  proved require @stores(frame), frame.index == 0
  claim @frames == (old @frames)[1..] and @open == old @open
  claim every count in 0..=@frames.size {
    @offset_of(count) == (old self).offset_of(count + 1) - frame.end
  }

  @ring.advance(frame.end)
  @ended_size -= frame.end
  @frame_count -= 1
  @frames = proof_only(@frames[1..])
}

fn History.open_end(self) -> Size { @ended_size + frame_header_size + @open_size }
