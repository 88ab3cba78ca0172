// When a bad clock stops marks, in the game of session.tests.

import ../helpers { encoded }
import ./session { frame_size, numbered, played_to, time_of }

test "a mark is refused from when the clock goes back until a frame next ends" {
  var game = played_to(50)
  game.send_bad(:end_frame(0), :time_went_back)
  game.send_bad(:end_frame(time_of(1)), :time_went_back)
  expect game.recorder.mark(0) fails :clock_went_back
  game.send([:set(1, 0, numbered(51))])
  expect game.recorder.mark(0) fails :clock_went_back

  game.send([:end_frame(time_of(50))])
  game.recorder.mark(0)
  game.drain_early()
  expect game.summaries() == ["whole 40 [51] 51 drained_early"]
}

test "a mark from before the clock went back keeps its clip" {
  marks = each(u32(1), 4)
  var game = played_to(50, marks: marks)
  game.recorder.mark(0)
  game.send_bad(:end_frame(0), :time_went_back)
  if marks == 1 {
    expect game.recorder.mark(0) fails :too_many_marks
  } else {
    expect game.recorder.mark(0) fails :clock_went_back
  }

  game.drain_early()
  expect game.summaries() == ["whole 40 [50] 50 drained_early"]
}

test "no other refused record stops a mark" {
  var game = played_to(50)
  game.send_bad(:set(2, 0, "lost"), :unknown_object)
  game.recorder.mark(0)
  game.drain_early()
  expect game.summaries() == ["whole 40 [50] 50 drained_early"]
}

test "a mark is refused from a time of 2^62 or more until a frame next ends" {
  var game = played_to(50)
  time = each(u64(1) << 62, u64(1) << 63, u64.max_value())
  too_late = concat([[6, 8, 0, 0, 0], time.le_bytes()])
  expect game.recorder.push(too_late).outcome == :refused(:malformed)
  expect game.recorder.mark(0) fails :clock_went_back

  game.send([:end_frame((1 << 62) - 1)])
  game.recorder.mark(0)
}

test "no other malformed record stops a mark or lets one through" {
  var game = played_to(50)
  (tag, size) = each((u8(6), 0), (u8(6), 7), (u8(6), 9), (u8(1), 8), (u8(7), 8))
  bad = concat([[tag, u8(size), 0, 0, 0], List.filled(size, u8(0xff))])
  expect game.recorder.push(bad).outcome == :refused(:malformed)
  game.recorder.mark(0)

  game.send_bad(:end_frame(0), :time_went_back)
  expect game.recorder.push(bad).outcome == :refused(:malformed)
  expect game.recorder.mark(0) fails :clock_went_back
}

test "an end of frame that's held up doesn't let a mark through, and nor does the drain" {
  var game = played_to(50, 20 * frame_size, before_ms: 10_000, after_ms: 2000)
  game.recorder.mark(0)
  game.play_to(55)
  game.send_bad(:end_frame(0), :time_went_back)
  expect game.recorder.push(encoded([:end_frame(time_of(56))])).outcome == :drain_first
  expect game.recorder.mark(0) fails :clock_went_back
  game.drain_early()
  expect game.recorder.mark(0) fails :clock_went_back

  game.send([:end_frame(time_of(56))])
  game.recorder.mark(0)
}
