// What a game's stream of bytes means, with no regard to how it was pushed. None of this is built.

import ./playback { Game }
import ./record { decode, header_size }
import ./scene { SceneLimits }

// What has come of a stream: its good records, how many others it had, and the start of the next.
pub spec data Heard {
  game: Game,
  bad_count: Int,
  // The last end of frame was bad, so the newest frame isn't the one that the tester sees.
  is_clock_bad: Bool,
  unfinished: List<u8>,
}

pub spec fn hear(limits: SceneLimits, stream: [u8]) -> Heard {
  hear_more(silence(), limits, stream)
}

spec fn silence() -> Heard {
  Heard { game: Game.new(), bad_count: 0, is_clock_bad: false, unfinished: [] }
}

// `bytes` begins where the last whole record of `was` ended.
spec fn hear_more(was: Heard, limits: SceneLimits, bytes: [u8]) -> Heard {
  decreases bytes.size

  size = size_needed(bytes)
  if bytes.size < size { return Heard { ..was, unfinished: bytes } }
  hear_more(was.after(limits, bytes[..size]), limits, bytes[size..])
}

// `bytes` is one whole record, which may be bad.
spec fn Heard.after(self, limits: SceneLimits, bytes: [u8]) -> Heard {
  if decode(bytes) is some(change) and @game.accepts(limits, change) {
    is_clock_bad = @is_clock_bad and not is_end_of_frame(bytes)
    Heard { game: @game.after(change), bad_count: @bad_count, is_clock_bad, unfinished: [] }
  } else {
    is_clock_bad = @is_clock_bad or is_end_of_frame(bytes)
    Heard { game: @game, bad_count: @bad_count + 1, is_clock_bad, unfinished: [] }
  }
}

// Whether a record has the tag and the size of an end of frame, whatever its time is.
pub spec fn is_end_of_frame(bytes: [u8]) -> Bool {
  bytes.size == 13 and bytes[0] == 6 and bytes.load_le32(1) == 8
}

// How long the record that `bytes` begins with is, as far as can be told yet.
pub spec fn size_needed(bytes: [u8]) -> Int {
  if bytes.size < header_size { header_size } else { header_size + Int(bytes.load_le32(1)) }
}

// Whether `bytes` is nothing but whole records, good or bad.
pub spec fn are_whole_records(bytes: [u8]) -> Bool {
  decreases bytes.size

  size = size_needed(bytes)
  bytes.is_empty() or (size <= bytes.size and are_whole_records(bytes[size..]))
}

// More bytes, which go no further than the end of the unfinished record, only affect that record.
pub proof fn hear_a_little_more(limits: SceneLimits, stream: [u8], more: [u8]) {
  spec was = hear(limits, stream)
  spec bytes = was.unfinished + more

  require bytes.size <= size_needed(bytes)

  claim hear(limits, stream + more)
    == if bytes.size < size_needed(bytes) {
      Heard { ..was, unfinished: bytes }
    } else {
      was.after(limits, bytes)
    }

  hearing_resumes(silence(), limits, stream, more)
}

proof fn hearing_resumes(start: Heard, limits: SceneLimits, bytes: [u8], more: [u8]) {
  decreases bytes.size

  spec was = hear_more(start, limits, bytes)
  claim hear_more(start, limits, bytes + more) == hear_more(was, limits, was.unfinished + more)

  size = size_needed(bytes)
  if size <= bytes.size {
    hearing_resumes(start.after(limits, bytes[..size]), limits, bytes[size..], more)
  }
}
