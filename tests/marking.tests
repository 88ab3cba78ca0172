// What a tester gets for a mark, in a game whose frame n ends at n × 100 ms and takes 100 bytes.

import ../core/marks { Window }
import ../core/record { Record }
import ../core/recording { Limits }
import ../core/refusal { Refusal }
import ../core/scene { SceneLimits }
import ../helpers { encoded }
import ../player { Player }
import ../replay { Recorder }

const ample = SceneLimits {
  objects: 4,
  fields: 8,
  field_bytes: 1000,
  resources: 0,
  resource_bytes: 0,
}

// A recorder, and a description of each clip that has come out of it.
data Session { recorder: Recorder, clips: List<Text> = [] }

// Returns a session in which frame 50 has just ended.
fn session(before_ms: u32, after_ms: u32, history_bytes: u32 = 2000, marks: u32 = 4) -> Session {
  limits = Limits { scene: ample, history_bytes, marks }
  var game = Session { recorder: Recorder.new(limits, Window { before_ms, after_ms }) }
  game.send([:create(1)])
  game.play(0, 50)
  game
}

// Pushes good records, and drains each clip as soon as it's ready.
fn Session.send(edit self, changes: [Record]) {
  bytes = encoded(changes)
  var used = 0
  while used < bytes.size {
    progress = @recorder.push(bytes[used..])
    expect progress.outcome is not :refused(_)
    used += progress.used
    while @recorder.clip_state() == :ready { @drain() }
  }
}

fn Session.send_bad(edit self, change: Record, reason: Refusal) {
  expect @recorder.push(encoded([change])).outcome == :refused(reason)
}

fn Session.play(edit self, from: Int, to: Int) {
  for n in from..=to {
    @send([:set(1, 0, List.filled(76, u8(n))), :end_frame(n * 100_000)])
  }
}

// Adds records of 100 bytes to the open frame.
fn Session.load(edit self, count: Int) {
  for _ in 0..count { @send([:set(1, 1, List.filled(89, u8(0)))]) }
}

fn Session.drain(edit self) {
  var out = List.filled(@recorder.clip_size() else panic("no clip"), u8(0))
  _ = @recorder.drain_early(edit out)
  shown = Player.open(out)
  about = shown.summary()
  marks = shown.marks().map(mark => mark.frame.number)
  @clips.push(
    "{about.lead_in.name} {about.first.number} {marks} {about.last.number} {about.aftermath.name}"
  )
}

test "a level that loads after a mark cuts the aftermath, and leaves the lead-in whole" {
  var game = session(before_ms: 1000, after_ms: 500)
  game.recorder.mark(0)
  game.play(51, 52)
  game.load(30)
  game.play(53, 60)
  expect game.clips == ["whole 40 [50] 52 short_of_memory"]
}

test "an aftermath may use all of the history that's free" {
  var game = session(before_ms: 1000, after_ms: 500)
  game.recorder.mark(0)
  game.play(51, 52)
  game.load(4)
  game.play(53, 60)
  expect game.clips == ["whole 40 [50] 55 whole"]
}

test "a lead-in that fills the history keeps three quarters of it" {
  var game = session(before_ms: 10_000, after_ms: 2000)
  game.recorder.mark(0)
  game.play(51, 80)
  expect game.clips == ["short_of_memory 35 [50] 55 short_of_memory"]
}

test "a lead-in is measured up to its clip's first mark" {
  var game = session(before_ms: 10_000, after_ms: 2000)
  game.recorder.mark(0)
  game.play(51, 53)
  game.recorder.mark(0)
  game.play(54, 80)
  expect game.clips == ["short_of_memory 35 [50, 53] 55 short_of_memory"]
}

test "three quarters of the history isn't rounded down" {
  var game = session(before_ms: 10_000, after_ms: 2000, history_bytes: 2001)
  game.recorder.mark(0)
  game.play(51, 80)
  expect game.clips == ["short_of_memory 34 [50] 54 short_of_memory"]
}

test "an aftermath that takes just a quarter of the history is whole" {
  var game = session(before_ms: 10_000, after_ms: 500)
  game.recorder.mark(0)
  game.play(51, 80)
  expect game.clips == ["short_of_memory 35 [50] 55 whole"]
}

test "a mark is refused from when the clock goes back until a frame next ends" {
  var game = session(before_ms: 1000, after_ms: 500)
  game.send_bad(:end_frame(0), :time_went_back)
  game.send_bad(:end_frame(100_000), :time_went_back)
  expect game.recorder.mark(0) fails :clock_went_back
  game.send([:set(1, 0, "good")])
  expect game.recorder.mark(0) fails :clock_went_back

  game.send([:end_frame(5_000_000)])
  game.recorder.mark(0)
  game.drain()
  expect game.clips == ["whole 40 [51] 51 drained_early"]
}

test "a mark from before the clock went back keeps its clip" {
  marks = each(u32(1), 4)
  var game = session(before_ms: 1000, after_ms: 500, marks: marks)
  game.recorder.mark(0)
  game.send_bad(:end_frame(0), :time_went_back)
  if marks == 1 {
    expect game.recorder.mark(0) fails :too_many_marks
  } else {
    expect game.recorder.mark(0) fails :clock_went_back
  }

  game.drain()
  expect game.clips == ["whole 40 [50] 50 drained_early"]
}

test "no other refused record stops a mark" {
  var game = session(before_ms: 1000, after_ms: 500)
  game.send_bad(:set(2, 0, "lost"), :unknown_object)
  game.recorder.mark(0)
  game.drain()
  expect game.clips == ["whole 40 [50] 50 drained_early"]
}

test "a mark is refused from a time of 2^62 or more until a frame next ends" {
  var game = session(before_ms: 1000, after_ms: 500)
  time = each(u64(1) << 62, u64(1) << 63, u64.max_value())
  too_late = concat([[6, 8, 0, 0, 0], time.le_bytes()])
  expect game.recorder.push(too_late).outcome == :refused(:malformed)
  expect game.recorder.mark(0) fails :clock_went_back

  game.send([:end_frame((1 << 62) - 1)])
  game.recorder.mark(0)
}

test "no other malformed record stops a mark or lets one through" {
  var game = session(before_ms: 1000, after_ms: 500)
  (tag, size) = each((u8(6), 0), (u8(6), 7), (u8(6), 9), (u8(1), 8), (u8(7), 8))
  bad = concat([[tag, u8(size), 0, 0, 0], List.filled(size, u8(0xff))])
  expect game.recorder.push(bad).outcome == :refused(:malformed)
  game.recorder.mark(0)

  game.send_bad(:end_frame(0), :time_went_back)
  expect game.recorder.push(bad).outcome == :refused(:malformed)
  expect game.recorder.mark(0) fails :clock_went_back
}

test "an end of frame that's held up doesn't let a mark through, and nor does the drain" {
  var game = session(before_ms: 10_000, after_ms: 2000)
  game.recorder.mark(0)
  game.play(51, 55)
  game.send_bad(:end_frame(0), :time_went_back)
  expect game.recorder.push(encoded([:end_frame(5_600_000)])).outcome == :drain_first
  expect game.recorder.mark(0) fails :clock_went_back
  game.drain()
  expect game.recorder.mark(0) fails :clock_went_back

  game.send([:end_frame(5_600_000)])
  game.recorder.mark(0)
}
