import ./core/record { Record }
import ./core/scene { SceneLimits }
import ./helpers { encoded }
import ./player { Player }

const small = SceneLimits {
  objects: 4,
  fields: 8,
  field_bytes: 300,
  resources: 2,
  resource_bytes: 9,
}

fn Recorder.send(edit self, changes: [Record]) {
  expect @push(encoded(changes)).outcome == :accepted
}

// Frame n ends at n ms, with n in a field, and takes 25 bytes.
fn counting_frame(n: Int) -> List<u8> { encoded([:set(1, 0, [u8(n)]), :end_frame(n * 1000)]) }

fn Recorder.count(edit self, from: Int, to: Int) {
  for n in from..=to { expect @push(counting_frame(n)).outcome == :accepted }
}

// Returns a recorder that has counted to `last`, and whose clips go 4 frames back and 2 on.
fn counted_to(last: Int, history_bytes: u32 = 10_000) -> Recorder {
  limits = Limits { scene: small, history_bytes, marks: 3 }
  var recorder = Recorder.new(limits, Window { before_ms: 4, after_ms: 2 })
  recorder.send([:create(1)])
  recorder.count(0, last)
  recorder
}

fn Recorder.play(edit self, is_early: Bool = false) -> Player {
  var out = List.filled(@clip_size() else 0, u8(0))
  size = if is_early { @drain_early(edit out) } else { @drain(edit out) }
  expect size == out.size
  Player.open(out)
}

// Drains a clip of counting frames, checks each of them, and describes it.
fn Recorder.next_clip(edit self, is_early: Bool = false) -> Text {
  var shown = @play(is_early)
  loop {
    expect shown.value(1, 0) == :bytes([u8(shown.frame().number)])
    if not shown.next_frame() { break }
  }

  about = shown.summary()
  marks = shown.marks().map(mark => mark.frame.number)
  "{about.lead_in.name} {about.first.number} {marks} {about.last.number} {about.aftermath.name}"
}

test "a mark waits for its aftermath, and then gives one clip" {
  var recorder = counted_to(20), out = List.filled(1000, u8(0))
  expect recorder.clip_state() == :unmarked and recorder.clip_size() is none
  recorder.mark(7)
  recorder.count(21, 21)
  expect recorder.clip_state() == :waiting
  expect recorder.drain(edit out) fails :waiting

  recorder.count(22, 22)
  expect recorder.clip_state() == :ready
  expect recorder.drain(edit out[..10]) fails :too_small(290)
  expect recorder.next_clip() == "whole 16 [20] 22 whole"
  expect recorder.drain(edit out) fails :unmarked
}

test "marks that overlap share a clip, and others queue for their own" {
  var recorder = counted_to(10)
  recorder.mark(0)
  recorder.count(11, 16)
  recorder.mark(0)
  recorder.count(17, 23)
  recorder.mark(0)
  expect recorder.mark(0) fails :too_many_marks
  recorder.count(24, 40)
  expect recorder.next_clip() == "whole 6 [10, 16] 18 whole"
  expect recorder.next_clip() == "whole 19 [23] 25 whole"
}

test "a mark just after a drain still has its whole lead-in" {
  var recorder = counted_to(10)
  recorder.mark(0)
  recorder.count(11, 12)
  expect recorder.next_clip() == "whole 6 [10] 12 whole"
  recorder.mark(0)
  recorder.count(13, 14)
  expect recorder.next_clip() == "whole 8 [12] 14 whole"
}

test "a mark needs a frame, but not a whole lead-in" {
  var recorder = counted_to(-1)
  expect recorder.mark(0) fails :no_frame_yet
  recorder.count(0, 1)
  recorder.mark(0)
  recorder.count(2, 3)
  expect recorder.next_clip() == "whole 0 [1] 3 whole"
}

test "an early drain leaves out the frame that's still open, and says that it's early" {
  var recorder = counted_to(10)
  recorder.mark(0)
  recorder.count(11, 11)
  recorder.send([:set(1, 0, "open")])
  expect recorder.next_clip(is_early: true) == "whole 6 [10] 11 drained_early"
}
