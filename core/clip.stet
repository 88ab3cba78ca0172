// A clip's file format: a header, its marks, its frames and a checksum. README.md has the layout.
//
// The frames are a stream like the game's, whose first frame builds the whole starting scene.

import crc
import ./marks { Mark, Window }
import ./record { Time }
import ./scene { SceneLimits }
import ./timeline { Frame }

// Whether a clip has all that the window asked for, on one side of its marks.
pub type Coverage = whole | short_of_memory | drained_early

// What a clip says about itself.
pub data Summary {
  first: Frame,
  last: Frame,
  window: Window,
  // A lead-in that goes back to the game's first frame is whole.
  lead_in: Coverage,
  aftermath: Coverage,
  // How many records the recorder had refused in its life. If there were any, the scene may lack
  // something that the game meant to record.
  refused_records: Size,
}

pub data Header { limits: SceneLimits, summary: Summary, mark_count: u32 }

// A clip that's been read. Its frames haven't been checked yet.
pub data Clip { header: Header, marks: List<Mark>, frames: [u8] }

pub type BadClip = not_a_clip | unknown_version | damaged

const magic = "RPLY"
const version = 1
const header_size = 82
const mark_size = 20
const checksum_size = 4

pub fn frames_start(mark_count: u32) -> Size { header_size + Int(mark_count) * mark_size }

// The size of everything in a clip but its frames.
pub fn overhead(mark_count: u32) -> Size { frames_start(mark_count) + checksum_size }

// Completes a clip whose frames are already in `out`, at `frames_start`.
pub fn seal(edit out: [u8], header: Header, marks: [Mark]) {
  require marks.size == header.mark_count, out.size >= overhead(header.mark_count)

  write_header(edit out[..header_size], header)
  for i, mark in marks {
    at = header_size + i * mark_size
    write_frame(edit out[at..at + 16], mark.frame)
    out.store_le32(at + 16, mark.tag)
  }

  end = out.size - checksum_size
  checksum = crc.crc32(0, out[..end])
  out.store_le32(end, checksum)
}

pub fn parse(bytes: [u8]) -> Clip fails BadClip {
  claim never panics

  if not bytes.starts_with(magic) { fail :not_a_clip }
  if bytes.size < overhead(0) { fail :damaged }
  if bytes.load_le32(4) != version { fail :unknown_version }

  end = bytes.size - checksum_size
  if bytes.load_le32(end) != crc.crc32(0, bytes[..end]) { fail :damaged }
  header = read_header(bytes[..header_size]) else fail :damaged
  if bytes.size < overhead(header.mark_count) { fail :damaged }

  marks = List.filled_by(header.mark_count, i => {
    at = header_size + i * mark_size
    frame = read_frame(bytes[at..at + 16]) else fail BadClip.damaged
    Mark { frame, tag: bytes.load_le32(at + 16) }
  })

  Clip { header, marks, frames: bytes[frames_start(header.mark_count)..end] }
}

fn write_header(edit out: [u8], header: Header) {
  require out.size == header_size

  claim read_header(out) == header

  Header { limits, summary, mark_count } = header
  out[..4].copy_from(magic)
  out.store_le32(4, version)
  out.store_le32(8, limits.objects)
  out.store_le32(12, limits.fields)
  out.store_le32(16, limits.field_bytes)
  out.store_le32(20, limits.resources)
  out.store_le32(24, limits.resource_bytes)
  out.store_le32(28, summary.window.before_ms)
  out.store_le32(32, summary.window.after_ms)
  write_frame(edit out[36..52], summary.first)
  write_frame(edit out[52..68], summary.last)
  out.store_le64(68, u64(summary.refused_records))
  out[76] = u8(Int(summary.lead_in))
  out[77] = u8(Int(summary.aftermath))
  out.store_le32(78, mark_count)
}

fn read_header(bytes: [u8]) -> Header? {
  require bytes.size == header_size

  limits = SceneLimits {
    objects: bytes.load_le32(8),
    fields: bytes.load_le32(12),
    field_bytes: bytes.load_le32(16),
    resources: bytes.load_le32(20),
    resource_bytes: bytes.load_le32(24),
  }

  summary = Summary {
    window: Window { before_ms: bytes.load_le32(28), after_ms: bytes.load_le32(32) },
    first: try read_frame(bytes[36..52]),
    last: try read_frame(bytes[52..68]),
    refused_records: try Size.of(bytes.load_le64(68)),
    lead_in: try Coverage.all.get(bytes[76]),
    aftermath: try Coverage.all.get(bytes[77]),
  }

  Header { limits, summary, mark_count: bytes.load_le32(78) }
}

fn write_frame(edit out: [u8], frame: Frame) {
  require out.size == 16

  out.store_le64(0, u64(frame.number))
  out.store_le64(8, u64(frame.time))
}

fn read_frame(bytes: [u8]) -> Frame? {
  require bytes.size == 16

  Frame { number: try Size.of(bytes.load_le64(0)), time: try Time.of(bytes.load_le64(8)) }
}
