// What a game's stream of bytes means, with no regard to how it was pushed. None of this is built.

import ./playback { Game }
import ./record { decode, header_size }
import ./scene { SceneLimits }
import ./world { World }

// What has come of a stream: its good records, how many others it had, and the start of the next.
pub spec data Heard { game: Game, bad_count: Int, unfinished: List<u8> }

pub spec fn hear(limits: SceneLimits, stream: [u8]) -> Heard {
  hear_more(Game { frames: [], world: World.empty() }, 0, limits, stream)
}

spec fn hear_more(game: Game, bad_count: Int, limits: SceneLimits, bytes: [u8]) -> Heard {
  decreases bytes.size

  size = size_needed(bytes)
  if bytes.size < size { return Heard { game, bad_count, unfinished: bytes } }
  if decode(bytes[..size]) is some(change) and game.accepts(limits, change) {
    hear_more(game.after(change), bad_count, limits, bytes[size..])
  } else {
    hear_more(game, bad_count + 1, limits, bytes[size..])
  }
}

// How long the record that `bytes` begins with is, as far as can be told yet.
pub spec fn size_needed(bytes: [u8]) -> Int {
  if bytes.size < header_size { header_size } else { header_size + Int(bytes.load_le32(1)) }
}

// More bytes, which go no further than the end of the unfinished record, only affect that record.
pub proof fn hear_a_little_more(limits: SceneLimits, stream: [u8], more: [u8]) {
  spec was = hear(limits, stream)
  spec bytes = was.unfinished + more

  require bytes.size <= size_needed(bytes)

  claim hear(limits, stream + more)
    == if bytes.size < size_needed(bytes) {
      Heard { ..was, unfinished: bytes }
    } else if decode(bytes) is some(change) and was.game.accepts(limits, change) {
      Heard { game: was.game.after(change), bad_count: was.bad_count, unfinished: [] }
    } else {
      Heard { game: was.game, bad_count: was.bad_count + 1, unfinished: [] }
    }

  hearing_resumes(Game { frames: [], world: World.empty() }, 0, limits, stream, more)
}

proof fn hearing_resumes(game: Game, bad_count: Int, limits: SceneLimits, bytes: [u8], more: [u8]) {
  decreases bytes.size

  spec was = hear_more(game, bad_count, limits, bytes)
  claim hear_more(game, bad_count, limits, bytes + more)
    == hear_more(was.game, was.bad_count, limits, was.unfinished + more)

  size = size_needed(bytes)
  if size <= bytes.size {
    if decode(bytes[..size]) is some(change) and game.accepts(limits, change) {
      hearing_resumes(game.after(change), bad_count, limits, bytes[size..], more)
    } else {
      hearing_resumes(game, bad_count + 1, limits, bytes[size..], more)
    }
  }
}
