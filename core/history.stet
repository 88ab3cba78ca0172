// A ring of bytes that holds the changes of recent frames, and then those of the frame that's open.

import ./memory
import ./record { Time }

// Each frame begins with its size and its time, so that it can be skipped without reading it. That
// takes the room of the record that ended it, so a frame is as large here as it was in the stream.
const frame_header_size = record.end_frame_size

// Where an ended frame's changes are. Like every offset here, these count from the oldest frame.
pub data StoredFrame { start: Size, end: Size, time: Time }

// What's written across the ring's end also runs on past it, in `bytes`. So each record can be read
// as one slice, though a whole frame may take two.
pub type History {
  capacity: u32,
  bytes: List<u8>,
  oldest_at: Size = 0,
  pub readonly frame_count: Size = 0,
  ended_size: Size = 0,
  open_size: Size = 0,
}

pub fn History.new(capacity: u32, longest_record: Size) -> History {
  overhang = min(max(longest_record, frame_header_size), Int(capacity))
  History { capacity, bytes: memory.resident(capacity + overhang, u8(0)) }
}

pub fn History.is_empty(self) -> Bool { @frame_count == 0 }

// Whether the open frame could gain this many bytes of changes, and then end.
pub fn History.has_room(self, size: Size) -> Bool { @open_end() + size <= @capacity }

pub fn History.add(edit self, change: [u8]) {
  require @has_room(change.size)

  @write(@open_end(), change)
  @open_size += change.size
}

pub fn History.end_frame(edit self, time: Time) {
  require @has_room(0)

  var header = [u8(0); frame_header_size]
  header.store_le32(0, u32(@open_size))
  header.store_le64(4, u64(time))
  @write(@ended_size, header)
  (@ended_size, @open_size) = (@open_end(), 0)
  @frame_count += 1
}

pub fn History.drop_open_frame(edit self) { @open_size = 0 }

// Returns the ended frame at an offset, which is 0 or the `end` of the frame before it.
pub fn History.frame_at(self, offset: Size) -> StoredFrame? {
  if offset == @ended_size { return none }
  at = @position(offset)
  start = offset + frame_header_size
  StoredFrame { start, end: start + @bytes.load_le32(at), time: Time(@bytes.load_le64(at + 4)) }
}

// Removes the oldest frame, after passing each of its changes to `visit`, and returns its time.
pub fn History.pop_frame(edit self, visit: fn([u8])) -> Time {
  frame = @frame_at(0) else panic("the history has a frame to pop")
  var offset = frame.start
  while offset < frame.end {
    rest = @bytes[@position(offset)..]
    size = record.announced_size(rest) else panic("the history holds whole records")
    visit(rest[..size])
    offset += size
  }

  @oldest_at = @position(frame.end)
  @ended_size -= frame.end
  @frame_count -= 1
  frame.time
}

// Returns a frame's changes, as the bytes before the ring's end and those after it.
pub fn History.changes(self, frame: StoredFrame) -> ([u8], [u8]) {
  at = @position(frame.start)
  end = at + frame.end - frame.start
  if end <= @capacity {
    (@bytes[at..end], [])
  } else {
    (@bytes[at..@capacity], @bytes[..end - @capacity])
  }
}

fn History.open_end(self) -> Size { @ended_size + frame_header_size + @open_size }

fn History.position(self, offset: Size) -> Size {
  at = @oldest_at + offset
  if at < @capacity { at } else { at - @capacity }
}

fn History.write(edit self, offset: Size, piece: [u8]) {
  at = @position(offset)
  end = at + piece.size
  @bytes[at..end].copy_from(piece)
  if end > @capacity { @bytes.copy_items(@capacity, 0, end - @capacity) }
}
