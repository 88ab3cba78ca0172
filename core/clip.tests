import codec

fn sealed(limits: SceneLimits, summary: Summary, marks: [Mark], frames: [u8]) -> List<u8> {
  mark_count = u32(marks.size)
  var bytes = List.filled(overhead(mark_count) + frames.size, u8(0))
  bytes[frames_start(mark_count)..][..frames.size].copy_from(frames)
  seal(edit bytes, Header { limits, summary, mark_count }, marks)
  bytes
}

fn sample() -> List<u8> {
  limits = SceneLimits { objects: 1, fields: 2, field_bytes: 3, resources: 4, resource_bytes: 5 }
  summary = Summary {
    window: Window { before_ms: 6, after_ms: 7 },
    first: Frame { number: 8, time: 9 },
    last: Frame { number: 10, time: 11 },
    refused_records: 12,
    lead_in: :short_of_memory,
    aftermath: :drained_early,
  }

  sealed(limits, summary, [Mark { frame: Frame { number: 13, time: 14 }, tag: 15 }], [0xaa, 0xbb])
}

test "a clip reads back as it was written" (
  limits: SceneLimits,
  summary: Summary,
  marks: List<Mark>,
  frames: List<u8>,
) {
  bytes = sealed(limits, summary, marks, frames)
  clip = parse(bytes)
  expect clip.header.limits == limits and clip.header.summary == summary
  expect clip.marks == marks and clip.frames == frames
}

// Testers' saved clips have this layout, so it mustn't change without a new version.
test "a clip has the documented layout" {
  parts = [
    "52504c59 01000000",
    "01000000 02000000 03000000 04000000 05000000",
    "06000000 07000000",
    "0800000000000000 0900000000000000 0a00000000000000 0b00000000000000",
    "0c00000000000000 01 02 01000000",
    "0d00000000000000 0e00000000000000 0f000000",
    "aabb 5ec15121",
  ]

  expect codec.hex(sample()) == parts.join("").replace(" ", "")
}

fn problem_with(bytes: [u8]) -> BadClip? {
  _ = parse(bytes) catch problem { return problem }
  none
}

test "a clip that's cut short, or has a changed byte, is refused" {
  var bytes = sample()
  at = each(0..108)
  expect problem_with(bytes[..at]) == if at < 4 { :not_a_clip } else { :damaged }

  bytes[at] ^= 0x10
  expect problem_with(bytes) == match at {
    0..=3 => :not_a_clip
    4..=7 => :unknown_version
    else => :damaged
  }
}

test "a header that's impossible is refused, even with a good checksum" {
  var bytes = sample()
  bytes[each(43, 51, 75, 76, 77, 81, 97)] = 0xff
  checksum = crc.crc32(0, bytes[..104])
  bytes.store_le32(104, checksum)
  expect parse(bytes) fails :damaged
}
