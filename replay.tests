import ./core/record { Record }
import ./core/scene { SceneLimits }
import ./core/timeline { Frame }
import ./helpers { encoded }
import ./player { Player }

const small = SceneLimits {
  objects: 4,
  fields: 8,
  field_bytes: 300,
  resources: 2,
  resource_bytes: 9,
}

fn Recorder.send(edit self, changes: [Record]) {
  expect @push(encoded(changes)).outcome == :accepted
}

// Frame n ends at n ms, with n in a field, and takes 25 bytes.
fn counting_frame(n: Int) -> List<u8> { encoded([:set(1, 0, [u8(n)]), :end_frame(n * 1000)]) }

fn Recorder.count(edit self, from: Int, to: Int) {
  for n in from..=to { expect @push(counting_frame(n)).outcome == :accepted }
}

// Returns a recorder that has counted to `last`, and whose clips go 4 frames back and 2 on.
fn counted_to(last: Int, history_bytes: u32 = 10_000) -> Recorder {
  limits = Limits { scene: small, history_bytes, marks: 3 }
  var recorder = Recorder.new(limits, Window { before_ms: 4, after_ms: 2 })
  recorder.send([:create(1)])
  recorder.count(0, last)
  recorder
}

fn counted_reach(first: Size, last: Size) -> Reach {
  Reach {
    oldest: Frame { number: first, time: first * 1000 },
    newest: Frame { number: last, time: last * 1000 },
    history_bytes: (last - first) * 25,
  }
}

fn Recorder.play(edit self, is_early: Bool = false) -> Player {
  var out = List.filled(@clip_size() else 0, u8(0))
  size = if is_early { @drain_early(edit out) } else { @drain(edit out) }
  expect size == out.size
  Player.open(out)
}

// Drains a clip of counting frames, checks each of them, and describes it.
fn Recorder.next_clip(edit self, is_early: Bool = false) -> Text {
  var shown = @play(is_early)
  loop {
    expect shown.value(1, 0) == :bytes([u8(shown.frame().number)])
    if not shown.next_frame() { break }
  }

  about = shown.summary()
  marks = shown.marks().map(mark => mark.frame.number)
  "{about.lead_in.name} {about.first.number} {marks} {about.last.number} {about.aftermath.name}"
}

test "a mark waits for its aftermath, and then gives one clip" {
  var recorder = counted_to(20), out = List.filled(1000, u8(0))
  expect recorder.clip_state() == :unmarked and recorder.clip_size() is none
  recorder.mark(7)
  recorder.count(21, 21)
  expect recorder.clip_state() == :waiting
  expect recorder.drain(edit out) fails :waiting

  recorder.count(22, 22)
  expect recorder.clip_state() == :ready
  expect recorder.drain(edit out[..10]) fails :too_small(290)
  expect recorder.next_clip() == "whole 16 [20] 22 whole"
  expect recorder.drain(edit out) fails :unmarked
}

test "marks that overlap share a clip, and others queue for their own" {
  var recorder = counted_to(10)
  recorder.mark(0)
  recorder.count(11, 16)
  recorder.mark(0)
  recorder.count(17, 23)
  recorder.mark(0)
  expect recorder.mark(0) fails :too_many_marks
  recorder.count(24, 40)
  expect recorder.next_clip() == "whole 6 [10, 16] 18 whole"
  expect recorder.next_clip() == "whole 19 [23] 25 whole"
}

test "a mark just after a drain still has its whole lead-in" {
  var recorder = counted_to(10)
  recorder.mark(0)
  recorder.count(11, 12)
  expect recorder.next_clip() == "whole 6 [10] 12 whole"
  recorder.mark(0)
  recorder.count(13, 14)
  expect recorder.next_clip() == "whole 8 [12] 14 whole"
}

test "marks that overlap only share a clip that hasn't been drained" {
  is_prompt = each(true, false)
  limits = Limits { scene: small, history_bytes: 10_000, marks: 3 }
  var recorder = Recorder.new(limits, Window { before_ms: 10, after_ms: 2 }), clips = List<Text>()
  recorder.send([:create(1)])
  for n in 0..=28 {
    recorder.count(n, n)
    if n is 20 | 23 | 26 { recorder.mark(0) }
    if (is_prompt or n == 28) and recorder.clip_state() == :ready {
      clips.push(recorder.next_clip())
    }
  }

  expect clips.join(", ")
    == if is_prompt {
      "whole 10 [20] 22 whole, whole 13 [23] 25 whole, whole 16 [26] 28 whole"
    } else {
      "whole 10 [20, 23, 26] 28 whole"
    }
}

test "a mark needs a frame, but not a whole lead-in" {
  var recorder = counted_to(-1)
  expect recorder.mark(0) fails :no_frame_yet
  recorder.count(0, 1)
  recorder.mark(0)
  recorder.count(2, 3)
  expect recorder.next_clip() == "whole 0 [1] 3 whole"
}

test "an early drain leaves out the frame that's still open, and says that it's early" {
  var recorder = counted_to(10)
  recorder.mark(0)
  recorder.count(11, 11)
  recorder.send([:set(1, 0, "open")])
  expect recorder.next_clip(is_early: true) == "whole 6 [10] 11 drained_early"
}

test "a recorder reaches from its window's start to the last frame that has ended" {
  var recorder = counted_to(-1)
  expect recorder.reach() is none
  recorder.count(0, 0)
  expect recorder.reach() == counted_reach(0, 0)
  recorder.count(1, 20)
  expect recorder.reach() == counted_reach(16, 20)
  recorder.send([:set(1, 0, "open")])
  expect recorder.reach() == counted_reach(16, 20)
}

test "a recorder reaches back to a marked clip's start until it's drained" {
  var recorder = counted_to(20)
  recorder.mark(0)
  recorder.count(21, 30)
  expect recorder.reach() == counted_reach(16, 30)
  expect recorder.next_clip() == "whole 16 [20] 22 whole"
  expect recorder.reach() == counted_reach(26, 30)
}

test "an early drain gives the frames in reach, whatever room the open frame has taken" {
  (size, first) = each((0, 17), (40, 19), (250, 20))
  var recorder = counted_to(20, history_bytes: 4 * 25)
  recorder.send([:set(1, 1, List.filled(size, u8(7)))])
  expect recorder.reach() == counted_reach(first, 20)
  recorder.mark(0)
  expect recorder.next_clip(is_early: true) == "short_of_memory {first} [20] 20 drained_early"
}

test "a short history costs the lead-in a quarter, and then the aftermath" {
  var recorder = counted_to(20, history_bytes: 4 * 25)
  recorder.mark(0)
  recorder.count(21, 21)
  expect recorder.push(counting_frame(22)) == Progress { used: 0, outcome: :drain_first }
  expect recorder.next_clip() == "short_of_memory 17 [20] 21 short_of_memory"
}

test "a lead-in keeps a frame that it can't spare the whole of" {
  var recorder = counted_to(20, history_bytes: 25)
  recorder.mark(0)
  expect recorder.push(counting_frame(21)) == Progress { used: 0, outcome: :drain_first }
  expect recorder.next_clip() == "short_of_memory 19 [20] 20 short_of_memory"
}

test "a clip that was queued behind another has a share of its own" {
  limits = Limits { scene: small, history_bytes: 24 * 25, marks: 2 }
  var recorder = Recorder.new(limits, Window { before_ms: 20, after_ms: 2 })
  recorder.send([:create(1)])
  recorder.count(0, 0)
  recorder.mark(0)
  recorder.count(1, 23)
  recorder.mark(0)
  expect recorder.next_clip() == "whole 0 [0] 2 whole"

  // This takes the four frames' room that's free, and the two that the lead-in can spare.
  recorder.send([:set(1, 1, List.filled(6 * 25 - 24, u8(7))), :end_frame(24_000)])
  expect recorder.push(encoded([:end_frame(25_000)])).outcome == :drain_first
  about = recorder.play().summary()
  expect (about.first.number, about.last.number) == (5, 24)
}

test "a history that just holds the window loses nothing" {
  var recorder = counted_to(20, history_bytes: 6 * 25)
  recorder.mark(0)
  recorder.count(21, 22)
  expect recorder.next_clip() == "whole 16 [20] 22 whole"
}

test "the aftermath is cut before the marked frame is lost" {
  var recorder = counted_to(0, history_bytes: 25)
  recorder.mark(0)
  stream = counting_frame(1) + counting_frame(2)
  expect recorder.push(stream) == Progress { used: 25, outcome: :drain_first }
  expect recorder.push(stream[25..]) == Progress { used: 0, outcome: :drain_first }
  expect recorder.next_clip() == "whole 0 [0] 1 short_of_memory"

  expect recorder.push(stream[25..]).outcome == :accepted
  recorder.mark(0)
  expect recorder.clip_state() == :waiting
}

test "a clip that's ready loses nothing while the game puts off draining it" {
  var recorder = counted_to(20, history_bytes: 7 * 25)
  recorder.mark(0)
  recorder.count(21, 23)
  expect recorder.push(counting_frame(24)).outcome == :drain_first
  expect recorder.next_clip() == "whole 16 [20] 22 whole"
}

test "a frame that's larger than the history is still recorded, as the start of a clip" {
  var recorder = counted_to(20, history_bytes: 200)
  level = List.filled(250, u8(7))
  recorder.send([:set(1, 1, level)])
  recorder.count(21, 22)
  recorder.mark(0)
  recorder.count(23, 24)
  shown = recorder.play()
  expect shown.frame().number == 21 and shown.value(1, 1) == :bytes(level)
  expect shown.summary().lead_in == :short_of_memory
}

test "a record that can't fit ends a clip's aftermath, and leaves its lead-in whole" {
  last = each(20, 21)
  var recorder = counted_to(20, history_bytes: 200)
  recorder.mark(0)
  recorder.count(21, last)
  stream = encoded([:set(1, 1, List.filled(250, u8(7)))]) + counting_frame(last + 1)
  progress = recorder.push(stream)
  expect progress.outcome == :drain_first
  expect recorder.next_clip() == "whole 16 [20] {last} short_of_memory"
  expect recorder.push(stream[progress.used..]).outcome == :accepted
}

test "a refused record is left out, and later clips say so" {
  var recorder = counted_to(20)
  expect recorder.push([9, 1, 0, 0, 0, 0]).outcome == :refused(:malformed)
  expect recorder.push(encoded([:end_frame(0)])).outcome == :refused(:time_went_back)
  too_long = encoded([:set(1, 0, List.filled(301, u8(0)))])
  progress = recorder.push(too_long)
  expect progress.outcome == :refused(:too_long)
  expect recorder.push(too_long[progress.used..]).outcome == :accepted

  recorder.send([:end_frame(21_000)])
  recorder.mark(0)
  var shown = recorder.play(is_early: true)
  while shown.next_frame() {}
  expect shown.summary().refused_records == 3 and shown.value(1, 0) == :bytes([20])
}

// The last record that `stream` has the start of.
fn last_record_in(stream: [u8]) -> [u8] {
  var rest = stream
  while record.announced_size(rest) is some(size) and size < rest.size { rest = rest[size..] }
  rest
}

test "any bytes at all leave a recorder whose clips can be played" (
  changes: List<(u8, u8)>,
  noise: List<u8>,
) {
  var recorder = counted_to(3, history_bytes: 100)
  var stream = encoded([:resource(1, "ab"), :create(2), :link(2, 0, 1), :end_frame(4000)])
    + encoded([:remove(2), :set(1, 1, "abc"), :end_frame(5000)])

  for (at, byte) in changes.first_items(3) { stream[Int(at) % stream.size] = byte }
  stream.extend(noise)
  var used = 0
  while used < stream.size {
    progress = recorder.push(stream[used..])
    used += progress.used
    if progress.outcome is :refused(_)
        and last_record_in(stream[..used]).starts_with([6, 8, 0, 0, 0]) {
      expect recorder.mark(0) fails :clock_went_back
      recorder.send([:end_frame((1 << 62) - 1)])
    }
  }

  recorder.mark(0)
  expect recorder.play(is_early: true).marks().size == 1
}

test "a recorder with no room for anything still counts frames" {
  scene = SceneLimits { objects: 0, fields: 0, field_bytes: 0, resources: 0, resource_bytes: 0 }
  limits = Limits { scene, history_bytes: 0, marks: 1 }
  var recorder = Recorder.new(limits, Window { before_ms: 0xffff_ffff, after_ms: 0xffff_ffff })
  expect recorder.push(encoded([:create(1)])).outcome == :refused(:too_many_objects)
  recorder.send([:end_frame(0), :end_frame((1 << 62) - 1)])
  recorder.mark(0)
  expect recorder.clip_size() == max_clip_size(limits)
  expect recorder.play(is_early: true).frame().number == 1
}
