const small = SceneLimits {
  objects: 2,
  fields: 4,
  field_bytes: 64,
  resources: 2,
  resource_bytes: 8,
}

fn Timeline.offer(edit self, change: Record, pinned: Size? = none) -> Bool {
  var bytes = List.filled(change.size(), u8(0))
  change.encode(edit bytes)
  expect @refusal(change) is none
  @add(change, bytes, pinned)
}

// Frame n ends at time 10n, with n in a field. Each after the first takes 25 bytes of history.
fn counting(frames: u8, history_bytes: u32) -> Timeline {
  var timeline = Timeline.new(small, history_bytes, :every_record)
  expect timeline.offer(:create(1))
  for n in 0..frames {
    expect timeline.offer(:set(1, 0, [n])) and timeline.offer(:end_frame(Int(n) * 10))
  }

  timeline
}

fn Timeline.starts_at(self, n: u8) -> Bool {
  @oldest == Frame { number: n, time: Int(n) * 10 } and @base.value(1, 0) == :bytes([n])
}

test "the frame that was on the screen at the expiry time is kept" {
  var timeline = counting(6, 1000)
  past_the_newest = 6
  timeline.expire(9, past_the_newest)
  expect timeline.starts_at(0)
  timeline.expire(20, past_the_newest)
  expect timeline.starts_at(2)
  timeline.expire(99, 4)
  expect timeline.starts_at(4)
  timeline.expire(99, past_the_newest)
  expect timeline.starts_at(5) and timeline.history.is_empty()
}

test "only as many frames are folded as the new one needs" {
  expect counting(9, 75).starts_at(5)
  expect counting(9, 74).starts_at(6)
  expect counting(9, each(u32(0), 24)).starts_at(8)
}

test "a record waits if it would cost the pinned frame" {
  var timeline = counting(4, 75)
  expect not timeline.offer(:set(1, 0, "x"), pinned: 0)
  expect not timeline.offer(:end_frame(40), pinned: 0)
  expect timeline.starts_at(0) and timeline.live.value(1, 0) == :bytes([3])
  expect timeline.offer(:set(1, 0, "x"), pinned: 1) and timeline.starts_at(1)
}

test "a frame that's larger than the history becomes the base" {
  var timeline = counting(3, 50)
  large = List.filled(40, u8(7))
  expect timeline.offer(:set(1, 0, [3])) and timeline.offer(:set(1, 1, large))
  expect timeline.starts_at(2) and not timeline.offer(:end_frame(30), pinned: 2)
  expect timeline.offer(:end_frame(30)) and timeline.starts_at(3)
  expect timeline.base.value(1, 1) == :bytes(large) and timeline.history.is_empty()
}

test "the clock may stand still, but not go back" {
  timeline = counting(2, 50)
  expect timeline.refusal(:end_frame(10)) is none
  expect timeline.refusal(:end_frame(9)) == :time_went_back
}
