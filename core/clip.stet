// A clip's file format: a header, its marks, its frames and a checksum. README.md has the layout.
//
// The frames are a stream like the game's, whose first frame builds the whole starting scene.

must only panic explicitly

import crc
import ./marks { Mark, Window }
import ./playback { Shot, frames_in }
import ./record { Time }
import ./scene { SceneLimits }
import ./timeline { Frame }
import ./world { World }

// Whether a clip has all that the window asked for, on one side of its marks.
pub type Coverage = whole | short_of_memory | drained_early

// What a clip says about itself.
pub data Summary {
  first: Frame,
  last: Frame,
  window: Window,
  // A lead-in that goes back to the game's first frame is whole, and so is one that goes back to
  // where the game cleared its history.
  lead_in: Coverage,
  aftermath: Coverage,
  // How many records the recorder had refused in its life. If there were any, the scene may lack
  // something that the game meant to record.
  refused_records: Size,
}

pub data Header { limits: SceneLimits, summary: Summary, mark_count: u32 }

// A clip that's been read. Its frames haven't been checked yet.
pub data Clip { header: Header, marks: List<Mark>, frames: [u8] }

pub type BadClip = not_a_clip | unknown_version | damaged

const magic = "RPLY"
const version = 1
const header_size = 82
const mark_size = 20
const checksum_size = 4

pub fn frames_start(mark_count: u32) -> Size { header_size + Int(mark_count) * mark_size }

// The size of everything in a clip but its frames.
pub fn overhead(mark_count: u32) -> Size { frames_start(mark_count) + checksum_size }

// What a clip shows.
pub spec data Replay { header: Header, marks: List<Mark>, frames: List<Shot> }

// What some bytes show, or none unless they're a sound clip. A recorder's claims and a player's
// meet here.
pub spec fn replay_in(bytes: [u8]) -> Replay? {
  header = try header_in(bytes)
  marks = try marks_in(bytes, header.mark_count)
  stream = bytes[frames_start(header.mark_count)..bytes.size - checksum_size]
  replay = Replay { header, marks, frames: try frames_in(World.empty(), header.limits, stream) }
  if replay.is_consistent() { replay } else { none }
}

// Whether the frames are in order, and are those that the header and the marks name.
pub spec fn Replay.is_consistent(self) -> Bool {
  Summary { first, last, .. } = @header.summary
  @frames.size == last.number - first.number + 1
    and (every i, shot in @frames {
      every k in 0..i { @frames[k].time <= shot.time }
    })
    and @has(first)
    and @has(last)
    and every mark in @marks { @has(mark.frame) }
}

pub spec fn Replay.has(self, frame: Frame) -> Bool {
  @frames.get(frame.number - @header.summary.first.number)?.time == frame.time
}

pub spec fn header_in(bytes: [u8]) -> Header? {
  opaque

  claim if result is some(header) { bytes.size >= overhead(header.mark_count) }

  end = bytes.size - checksum_size
  if not overhead(0) <= bytes.size <= 1 << 48 { return none }
  if bytes[..4] != magic or bytes.load_le32(4) != version { return none }
  if bytes.load_le32(end) != crc.crc32(0, bytes[..end]) { return none }
  header = try read_header(bytes[..header_size])
  if bytes.size >= overhead(header.mark_count) { header } else { none }
}

pub spec fn marks_in(bytes: [u8], count: u32) -> List<Mark>? {
  require bytes.size >= frames_start(count)

  if any i in 0..count { mark_in(bytes, i) is none } { return none }
  range_list(0, count).map(i => mark_in(bytes, i) else never)
}

spec fn mark_in(bytes: [u8], index: Int) -> Mark? {
  require index >= 0, bytes.size >= header_size + (index + 1) * mark_size

  at = header_size + index * mark_size
  Mark { frame: try read_frame(bytes[at..at + 16]), tag: bytes.load_le32(at + 16) }
}

// Completes a clip whose frames are already in `out`, at `frames_start`.
pub fn seal(edit out: [u8], header: Header, marks: [Mark]) {
  require marks.size == header.mark_count, out.size >= overhead(header.mark_count)

  spec start = frames_start(header.mark_count)
  claim header_in(out) == header and marks_in(out, header.mark_count) == marks
  claim out[start..out.size - checksum_size] == (old out)[start..out.size - checksum_size]

  write_header(edit out[..header_size], header)
  spec head = out[..header_size]
  for i, mark in marks {
    invariant out[..header_size] == head and out[start..] == (old out)[start..]
    invariant every done in 0..i { mark_in(out, done) == marks[done] }

    at = header_size + i * mark_size
    write_frame(edit out[at..at + 16], mark.frame)
    out.store_le32(at + 16, mark.tag)
  }

  end = out.size - checksum_size
  checksum = crc.crc32(0, out[..end])
  spec body = out[..end]
  out.store_le32(end, checksum)
  prove out[..end] == body and out[..header_size] == head
}

pub fn parse(bytes: [u8]) -> Clip fails BadClip {
  claim never panics
  claim succeeds
    == (header_in(bytes) is some(header) and marks_in(bytes, header.mark_count) is not none)
  claim if succeeds {
    header_in(bytes) == result.header
      and marks_in(bytes, result.header.mark_count) == result.marks
      and result.frames == bytes[frames_start(result.header.mark_count)..bytes.size - checksum_size]
  }

  if not bytes.starts_with(magic) { fail :not_a_clip }
  if bytes.size < overhead(0) { fail :damaged }
  if bytes.load_le32(4) != version { fail :unknown_version }

  end = bytes.size - checksum_size
  if bytes.load_le32(end) != crc.crc32(0, bytes[..end]) { fail :damaged }
  header = read_header(bytes[..header_size]) else fail :damaged
  if bytes.size < overhead(header.mark_count) { fail :damaged }

  marks = List.filled_by(header.mark_count, i => {
    at = header_size + i * mark_size
    frame = read_frame(bytes[at..at + 16]) else fail BadClip.damaged
    Mark { frame, tag: bytes.load_le32(at + 16) }
  })

  Clip { header, marks, frames: bytes[frames_start(header.mark_count)..end] }
}

fn write_header(edit out: [u8], header: Header) {
  require out.size == header_size

  claim read_header(out) == header and out[..4] == magic and out.load_le32(4) == version

  Header { limits, summary, mark_count } = header
  out[..4].copy_from(magic)
  out.store_le32(4, version)
  out.store_le32(8, limits.objects)
  out.store_le32(12, limits.fields)
  out.store_le32(16, limits.field_bytes)
  out.store_le32(20, limits.resources)
  out.store_le32(24, limits.resource_bytes)
  out.store_le32(28, summary.window.before_ms)
  out.store_le32(32, summary.window.after_ms)
  write_frame(edit out[36..52], summary.first)
  write_frame(edit out[52..68], summary.last)
  out.store_le64(68, u64(summary.refused_records))
  out[76] = u8(Int(summary.lead_in))
  out[77] = u8(Int(summary.aftermath))
  out.store_le32(78, mark_count)
}

fn read_header(bytes: [u8]) -> Header? {
  require bytes.size == header_size

  limits = SceneLimits {
    objects: bytes.load_le32(8),
    fields: bytes.load_le32(12),
    field_bytes: bytes.load_le32(16),
    resources: bytes.load_le32(20),
    resource_bytes: bytes.load_le32(24),
  }

  summary = Summary {
    window: Window { before_ms: bytes.load_le32(28), after_ms: bytes.load_le32(32) },
    first: try read_frame(bytes[36..52]),
    last: try read_frame(bytes[52..68]),
    refused_records: try Size.of(bytes.load_le64(68)),
    lead_in: try Coverage.all.get(bytes[76]),
    aftermath: try Coverage.all.get(bytes[77]),
  }

  Header { limits, summary, mark_count: bytes.load_le32(78) }
}

fn write_frame(edit out: [u8], frame: Frame) {
  require out.size == 16

  out.store_le64(0, u64(frame.number))
  out.store_le64(8, u64(frame.time))
}

fn read_frame(bytes: [u8]) -> Frame? {
  require bytes.size == 16

  Frame { number: try Size.of(bytes.load_le64(0)), time: try Time.of(bytes.load_le64(8)) }
}
