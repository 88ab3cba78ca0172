// What each call does, in the game of tests/session.tests.

import ./core/scene { SceneLimits }
import ./helpers { encoded }
import ./player { Player }
import ./tests/session { Session, frame_size, numbered, played_to, time_of }

const small = SceneLimits {
  objects: 4,
  fields: 8,
  field_bytes: 300,
  resources: 2,
  resource_bytes: 9,
}

// Returns a session whose clips go 4 frames back and 2 on, and wait for the test to drain them.
fn undrained(last: Int, history_bytes: u32 = 10_000) -> Session {
  played_to(
    last,
    history_bytes,
    before_ms: 400,
    after_ms: 200,
    marks: 3,
    scene: small,
    is_prompt: false,
  )
}

test "a mark waits for its aftermath, and then gives one clip" {
  var game = undrained(20), out = List.filled(1000, u8(0))
  expect game.recorder.clip_state() == :unmarked and game.recorder.clip_size() is none
  game.recorder.mark(7)
  game.play_to(21)
  expect game.recorder.clip_state() == :waiting
  expect game.recorder.drain(edit out) fails :waiting

  game.play_to(22)
  expect game.recorder.clip_state() == :ready
  expect game.recorder.drain(edit out[..10]) fails :too_small(311)
  game.drain()
  expect game.summaries() == ["whole 16 [20] 22 whole"]
  expect game.recorder.drain(edit out) fails :unmarked
}

test "marks that overlap share a clip, and others queue for their own" {
  var game = undrained(10)
  for frame in [10, 16, 23] { game.mark_at(frame) }
  expect game.recorder.mark(0) fails :too_many_marks
  game.play_to(40)
  game.drain()
  game.drain()
  expect game.summaries() == ["whole 6 [10, 16] 18 whole", "whole 19 [23] 25 whole"]
}

test "a mark just after a drain still has its whole lead-in" {
  var game = undrained(10)
  for frame in [10, 12] {
    game.mark_at(frame)
    game.play_to(frame + 2)
    game.drain()
  }

  expect game.summaries() == ["whole 6 [10] 12 whole", "whole 8 [12] 14 whole"]
}

test "marks that overlap only share a clip that hasn't been drained" {
  is_prompt = each(true, false)
  var game = played_to(0, after_ms: 200, marks: 3, is_prompt: is_prompt)
  for frame in [20, 23, 26] { game.mark_at(frame) }
  game.play_to(28)
  if not is_prompt { game.drain() }
  expect game.summaries().join(", ")
    == if is_prompt {
      "whole 10 [20] 22 whole, whole 13 [23] 25 whole, whole 16 [26] 28 whole"
    } else {
      "whole 10 [20, 23, 26] 28 whole"
    }
}

test "a mark needs a frame, but not a whole lead-in" {
  var game = undrained(-1)
  expect game.recorder.mark(0) fails :no_frame_yet
  game.mark_at(1)
  game.play_to(3)
  game.drain()
  expect game.summaries() == ["whole 0 [1] 3 whole"]
}

test "an early drain leaves out the frame that's still open, and says that it's early" {
  var game = undrained(10)
  game.recorder.mark(0)
  game.play_to(11)
  game.send([:set(1, 0, "open")])
  game.drain_early()
  expect game.summaries() == ["whole 6 [10] 11 drained_early"]
}

test "a recorder reaches from its window's start to the last frame that has ended" {
  var game = undrained(-1)
  expect game.reach() == "no frame"
  game.play_to(0)
  expect game.reach() == "0 to 0 in 0"
  game.play_to(20)
  expect game.reach() == "16 to 20 in {4 * frame_size}"
  game.send([:set(1, 0, "open")])
  expect game.reach() == "16 to 20 in {4 * frame_size}"
}

test "a recorder reaches back to a marked clip's start until it's drained" {
  var game = undrained(20)
  game.recorder.mark(0)
  game.play_to(30)
  expect game.reach() == "16 to 30 in {14 * frame_size}"
  game.drain()
  expect game.summaries() == ["whole 16 [20] 22 whole"]
  expect game.reach() == "26 to 30 in {4 * frame_size}"
}

test "an early drain gives the frames in reach, whatever room the open frame has taken" {
  (size, first) = each((0, 17), (40, 19), (250, 20))
  var game = undrained(20, history_bytes: 4 * frame_size)
  game.send([:set(1, 1, List.filled(size, u8(7)))])
  expect game.reach() == "{first} to 20 in {(20 - first) * frame_size}"
  game.recorder.mark(0)
  game.drain_early()
  expect game.summaries() == ["short_of_memory {first} [20] 20 drained_early"]
}

test "a refused record is left out, and later clips say so" {
  var game = undrained(20)
  expect game.recorder.push([9, 1, 0, 0, 0, 0]).outcome == :refused(:malformed)
  game.send_bad(:end_frame(0), :time_went_back)
  too_long = encoded([:set(1, 0, List.filled(301, u8(0)))])
  progress = game.recorder.push(too_long)
  expect progress.outcome == :refused(:too_long)
  expect game.recorder.push(too_long[progress.used..]).outcome == :accepted

  game.end_frame()
  game.recorder.mark(0)
  game.drain_early()
  shown = game.showing(21)
  expect shown.summary().refused_records == 3 and shown.value(1, 0) == :bytes(numbered(20))
}

// The last record that `stream` has the start of.
fn last_record_in(stream: [u8]) -> [u8] {
  var rest = stream
  while record.announced_size(rest) is some(size) and size < rest.size { rest = rest[size..] }
  rest
}

test "any bytes at all leave a recorder whose clips can be played" (
  changes: List<(u8, u8)>,
  noise: List<u8>,
) {
  var game = undrained(3, history_bytes: 4 * frame_size)
  var stream = encoded([:resource(1, "ab"), :create(2), :link(2, 0, 1), :end_frame(time_of(4))])
    + encoded([:remove(2), :set(1, 1, "abc"), :end_frame(time_of(5))])

  for (at, byte) in changes.first_items(3) { stream[Int(at) % stream.size] = byte }
  stream.extend(noise)
  var used = 0
  while used < stream.size {
    progress = game.recorder.push(stream[used..])
    used += progress.used
    if progress.outcome is :refused(_)
        and last_record_in(stream[..used]).starts_with([6, 8, 0, 0, 0]) {
      expect game.recorder.mark(0) fails :clock_went_back
      game.send([:end_frame((1 << 62) - 1)])
    }
  }

  game.recorder.mark(0)
  game.drain_early()
  expect Player.open(game.last_clip()).marks().size == 1
}

test "a recorder with no room for anything still counts frames" {
  scene = SceneLimits { objects: 0, fields: 0, field_bytes: 0, resources: 0, resource_bytes: 0 }
  limits = Limits { scene, history_bytes: 0, marks: 1 }
  recorder = Recorder.new(limits, Window { before_ms: 0xffff_ffff, after_ms: 0xffff_ffff })
  var game = Session { recorder, is_prompt: false }
  game.send_bad(:create(1), :too_many_objects)
  game.send([:end_frame(0), :end_frame((1 << 62) - 1)])
  game.recorder.mark(0)
  expect game.recorder.clip_size() == max_clip_size(limits)
  game.drain_early()
  expect Player.open(game.last_clip()).frame().number == 1
}
