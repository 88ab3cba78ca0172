// The frames that are still remembered: the oldest as a whole scene, and the rest as changes to it.

import ./history { History }
import ./record { Record, Time }
import ./refusal { Refusal }
import ./scene { Scene, SceneLimits }

// Frames are numbered from 0, in the order that they end.
pub data Frame { number: Size, time: Time }

// `live` has had every record, so it's the judge of the next. `base` gets the same records later,
// and has the same limits, so folding a frame into it can't be refused.
pub type Timeline {
  pub readonly live: Scene,
  // The scene at the end of the frame `oldest`. Neither means anything until a frame has ended.
  pub readonly base: Scene,
  pub readonly oldest: Frame = Frame { number: 0, time: 0 },
  // The frames after `oldest`.
  pub readonly history: History,
  pub readonly newest: Frame? = none,
  // The open frame isn't in the history, and will become the base when it ends. That happens to the
  // first frame, and to any that's larger than the whole history.
  is_starting_over: Bool = true,
}
  // The frames from the oldest to the newest are all counted.
  claim if @newest is some(newest) { newest.number == @oldest.number + @history.frame_count }
  claim if @is_starting_over { @history.frame_count == 0 } else { @newest is not none }

// Whether a frame has ended, and hasn't been folded away.
pub spec fn Timeline.has_frame(self, number: Int) -> Bool {
  @newest is some(newest) and @oldest.number <= number <= newest.number
}

// Whether the frame `pinned`, and each after it, has survived from an earlier state.
spec fn Timeline.keeps_from(self, pinned: Size?, earlier: Timeline) -> Bool {
  first = pinned else return true
  before = earlier.newest else return true
  not earlier.has_frame(first) or (@has_frame(first) and @has_frame(before.number))
}

pub fn Timeline.new(limits: SceneLimits, history_bytes: u32) -> Timeline {
  Timeline {
    live: Scene.new(limits),
    base: Scene.new(limits),
    history: History.new(history_bytes, limits.longest_record()),
  }
}

pub fn Timeline.refusal(self, change: Record) -> Refusal? {
  if change is :end_frame(time) and @newest is some(newest) and time < newest.time {
    return :time_went_back
  }

  @live.refusal(change)
}

// Adds a record that has no refusal, whose encoding is `bytes`, and folds old frames to make room
// for it. Returns false, without adding it, if that would lose the frame numbered `pinned`.
pub fn Timeline.add(edit self, change: Record, bytes: [u8], pinned: Size?) -> Bool {
  claim @keeps_from(pinned, old self)
  claim result or pinned is not none

  if change is :end_frame(time) {
    if not @make_room(0, pinned) { return false }
    if @is_starting_over and pinned is not none { return false }
    @end_frame(time)
  } else {
    if not @make_room(bytes.size, pinned) { return false }
    @live.apply(change)
    if not @is_starting_over { @history.add(bytes) }
  }

  true
}

// Folds each frame that had been replaced on the screen by `time`, up to the frame `pinned`.
pub fn Timeline.expire(edit self, time: Int, pinned: Size?) {
  claim @keeps_from(pinned, old self)

  while @oldest.number != pinned and @history.oldest_frame() is some(next) and next.time <= time {
    @fold()
  }
}

fn Timeline.make_room(edit self, size: Size, pinned: Size?) -> Bool {
  claim @keeps_from(pinned, old self)
  claim result or pinned is not none

  while not @is_starting_over and not @history.has_room(size) {
    if @history.is_empty() {
      @history.drop_open_frame()
      @is_starting_over = true
    } else if @oldest.number == pinned {
      return false
    } else {
      @fold()
    }
  }

  true
}

fn Timeline.end_frame(edit self, time: Time) {
  frame = Frame { number: if @newest is some(last) { last.number + 1 } else { 0 }, time }
  @live.apply(:end_frame(time))
  @newest = frame
  if @is_starting_over {
    @base.copy_from(@live)
    @oldest = frame
    @is_starting_over = false
  } else {
    @history.end_frame(time)
  }
}

fn Timeline.fold(edit self) {
  frame = @history.oldest_frame() else panic("the history has a frame to fold")
  @history.unwrap(frame)
  var at: Size = 0
  while at < frame.end - frame.start {
    bytes = @history.change_at(frame, at)
    @base.apply(record.decode(bytes) else panic("the history holds valid records"))
    at += bytes.size
  }

  @base.apply(:end_frame(frame.time))
  @history.drop_oldest(frame)
  @oldest = Frame { number: @oldest.number + 1, time: frame.time }
}
