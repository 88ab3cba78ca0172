// Which frames a clip loses when the history is short, in the game of session.tests.

import ../core/splitter { Progress }
import ../helpers { encoded }
import ./session { Session, encoded_frame, frame_size, numbered, played_to, time_of }

// Adds records to the open frame, each of which takes as much history as a frame.
fn Session.load(edit self, count: Int) {
  for _ in 0..count { @send([:set(1, 1, List.filled(frame_size - 11, u8(0)))]) }
}

test "a level that loads after a mark cuts the aftermath, and leaves the lead-in whole" {
  var game = played_to(50, 20 * frame_size)
  game.recorder.mark(0)
  game.play_to(52)
  game.load(30)
  game.play_to(60)
  expect game.summaries() == ["whole 40 [50] 52 short_of_memory"]
}

test "an aftermath may use all of the history that's free" {
  var game = played_to(50, 20 * frame_size)
  game.recorder.mark(0)
  game.play_to(52)
  game.load(4)
  game.play_to(60)
  expect game.summaries() == ["whole 40 [50] 55 whole"]
}

test "a lead-in that fills the history keeps three quarters of it" {
  var game = played_to(50, 20 * frame_size, before_ms: 10_000, after_ms: 2000)
  game.recorder.mark(0)
  game.play_to(80)
  expect game.summaries() == ["short_of_memory 35 [50] 55 short_of_memory"]
}

test "a lead-in is measured up to its clip's first mark" {
  var game = played_to(50, 20 * frame_size, before_ms: 10_000, after_ms: 2000)
  game.recorder.mark(0)
  game.play_to(53)
  game.recorder.mark(0)
  game.play_to(80)
  expect game.summaries() == ["short_of_memory 35 [50, 53] 55 short_of_memory"]
}

test "three quarters of the history isn't rounded down" {
  var game = played_to(50, 20 * frame_size + 1, before_ms: 10_000, after_ms: 2000)
  game.recorder.mark(0)
  game.play_to(80)
  expect game.summaries() == ["short_of_memory 34 [50] 54 short_of_memory"]
}

test "an aftermath that takes just a quarter of the history is whole" {
  var game = played_to(50, 20 * frame_size, before_ms: 10_000)
  game.recorder.mark(0)
  game.play_to(80)
  expect game.summaries() == ["short_of_memory 35 [50] 55 whole"]
}

test "a short history costs the lead-in a quarter, and then the aftermath" {
  var game = played_to(20, 4 * frame_size, before_ms: 400, after_ms: 200, is_prompt: false)
  game.recorder.mark(0)
  game.play_to(21)
  expect game.recorder.push(encoded_frame(22)) == Progress { used: 0, outcome: :drain_first }
  game.drain()
  expect game.summaries() == ["short_of_memory 17 [20] 21 short_of_memory"]
}

test "a lead-in keeps a frame that it can't spare the whole of" {
  var game = played_to(20, frame_size, before_ms: 400, after_ms: 200, is_prompt: false)
  game.recorder.mark(0)
  expect game.recorder.push(encoded_frame(21)) == Progress { used: 0, outcome: :drain_first }
  game.drain()
  expect game.summaries() == ["short_of_memory 19 [20] 20 short_of_memory"]
}

test "a clip that was queued behind another has a share of its own" {
  var game =
    played_to(0, 24 * frame_size, before_ms: 2000, after_ms: 200, marks: 2, is_prompt: false)
  game.mark_at(0)
  game.mark_at(23)
  game.drain()

  // This takes the four frames' room that's free, and the two that the lead-in can spare.
  game.end_frame([:set(1, 0, numbered(24)), :set(1, 1, List.filled(5 * frame_size - 11, u8(7)))])
  expect game.recorder.push(encoded([:end_frame(time_of(25))])).outcome == :drain_first
  game.drain()
  expect game.summaries() == ["whole 0 [0] 2 whole", "short_of_memory 5 [23] 24 short_of_memory"]
}

test "a history that just holds the window loses nothing" {
  var game = played_to(20, 6 * frame_size, before_ms: 400, after_ms: 200, is_prompt: false)
  game.recorder.mark(0)
  game.play_to(22)
  game.drain()
  expect game.summaries() == ["whole 16 [20] 22 whole"]
}

test "the aftermath is cut before the marked frame is lost" {
  var game = played_to(0, frame_size, before_ms: 400, after_ms: 200, is_prompt: false)
  game.recorder.mark(0)
  stream = encoded_frame(1) + encoded_frame(2)
  expect game.recorder.push(stream) == Progress { used: frame_size, outcome: :drain_first }
  expect game.recorder.push(stream[frame_size..]) == Progress { used: 0, outcome: :drain_first }
  game.drain()
  expect game.summaries() == ["whole 0 [0] 1 short_of_memory"]

  game.push(stream[frame_size..])
  game.recorder.mark(0)
  expect game.recorder.clip_state() == :waiting
}

test "a clip that's ready loses nothing while the game puts off draining it" {
  var game = played_to(20, 7 * frame_size, before_ms: 400, after_ms: 200, is_prompt: false)
  game.recorder.mark(0)
  game.play_to(23)
  expect game.recorder.push(encoded_frame(24)).outcome == :drain_first
  game.drain()
  expect game.summaries() == ["whole 16 [20] 22 whole"]
}

test "a frame that's larger than the history is still recorded, as the start of a clip" {
  var game = played_to(20, 8 * frame_size, before_ms: 400, after_ms: 200, is_prompt: false)
  level = List.filled(250, u8(7))
  game.send([:set(1, 1, level)])
  game.mark_at(22)
  game.play_to(24)
  game.drain()
  expect game.summaries() == ["short_of_memory 21 [22] 24 whole"]
  expect game.showing(21).value(1, 1) == :bytes(level)
}

test "a record that can't fit ends a clip's aftermath, and leaves its lead-in whole" {
  last = each(20, 21)
  var game = played_to(20, 8 * frame_size, before_ms: 400, after_ms: 200, is_prompt: false)
  game.recorder.mark(0)
  game.play_to(last)
  stream = encoded([:set(1, 1, List.filled(250, u8(7)))]) + encoded_frame(last + 1)
  progress = game.recorder.push(stream)
  expect progress.outcome == :drain_first
  game.drain()
  expect game.summaries() == ["whole 16 [20] {last} short_of_memory"]
  game.push(stream[progress.used..])
}
