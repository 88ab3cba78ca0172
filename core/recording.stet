// Decides which frames to keep for the marks, and turns those frames into clips.

import ./clip { Coverage, Header, Summary }
import ./marks { Mark, Marks, Window }
import ./record
import ./scene { SceneLimits }
import ./splitter { Outcome }
import ./timeline { Excerpt, Frame, Timeline }

// These decide how much memory a recorder takes, all of it when it's made.
pub data Limits {
  scene: SceneLimits,
  // The room for recent frames. Each takes as many bytes as it did in the stream.
  history_bytes: u32,
  // How many marks can be waiting for their clips to be drained.
  marks: u32,
}

pub type MarkProblem = no_frame_yet | too_many_marks

// Where the next clip stands: nothing is marked, its aftermath is still to come, or it can be
// drained.
pub type ClipState = unmarked | waiting | ready

// `too_small` has the size that the clip needs.
pub type DrainProblem = unmarked | waiting | too_small(Size)

// The next clip always begins at the timeline's oldest frame, since anything before its lead-in has
// expired.
pub type Recording {
  limits: Limits,
  timeline: Timeline,
  marks: Marks,
  refused_records: Size = 0,
  // A record is being held up by the next clip, whose aftermath therefore ends here.
  is_out_of_room: Bool = false,
}
  // A frame that's marked is never folded away, however short memory is.
  claim every mark in @marks.all() { @timeline.has_frame(mark.frame.number) }
  // The marks are in the order of their frames.
  claim every i, mark in @marks.all() {
    every k in 0..i { @marks.all()[k].frame.number <= mark.frame.number }
  }

pub fn Recording.new(limits: Limits, window: Window) -> Recording {
  Recording {
    limits,
    timeline: Timeline.new(limits.scene, limits.history_bytes),
    marks: Marks.new(window, limits.marks),
  }
}

pub fn Recording.has_resource(self, number: u32) -> Bool {
  @timeline.live.resource(number) is not none
}

pub fn Recording.offer(edit self, encoded: [u8]) -> Outcome {
  claim if result is :refused(_) { identical(self, old self) }
  claim identical(@marks, old @marks)

  // The game is only held up by a clip that it can drain.
  claim if result is :drain_first { @clip_state() is :ready }

  change = record.decode(encoded) else return :refused(:malformed)
  if @timeline.refusal(change) is some(reason) { return :refused(reason) }
  if not @timeline.add(change, encoded, @pinned_frame()) {
    @is_out_of_room = true
    return :drain_first
  }

  if change is :end_frame(_) { @expire() }
  :accepted
}

pub fn Recording.count_refusal(edit self) { @refused_records += 1 }

pub fn Recording.mark(edit self, tag: u32) fails MarkProblem {
  claim fails == old (@timeline.newest is none or @marks.is_full())
  claim if fails { identical(self, old self) }
  claim if succeeds {
    @timeline.newest is some(frame) and @marks.all() == (old @marks).all() + [Mark { frame, tag }]
  }

  frame = @timeline.newest else fail :no_frame_yet
  if @marks.is_full() { fail :too_many_marks }
  @marks.add(Mark { frame, tag })
}

pub fn Recording.clip_state(self) -> ClipState {
  last = @marks.of_next_clip().last() else return :unmarked
  has_aftermath = @timeline.newest is some(newest) and @ends_aftermath(newest, last)
  if has_aftermath or @is_out_of_room { :ready } else { :waiting }
}

// Whether a clip that went up to `frame` would have all of a mark's aftermath.
fn Recording.ends_aftermath(self, frame: Frame, mark: Mark) -> Bool {
  frame.number >= mark.frame.number and frame.time >= @marks.window.end(mark.frame)
}

// The oldest frame that mustn't be folded away to make room. A clip that's waiting can lose its
// lead-in, but one that's ready needn't lose anything, since the game can drain it.
fn Recording.pinned_frame(self) -> Size? {
  first = try @marks.all().first()
  if @clip_state() is :ready { @timeline.oldest.number } else { first.frame.number }
}

// Folds the frames that are before the lead-in of every mark, even one that's made next.
fn Recording.expire(edit self) {
  frame = @marks.all().first()?.frame else (@timeline.newest else return)
  @timeline.expire(@marks.window.start(frame), frame.number)
}

// The frames of the next clip, if it were drained now.
fn Recording.excerpt(self) -> Excerpt? {
  mark = try @marks.of_next_clip().last()
  @timeline.excerpt_until(mark.frame.number, @marks.window.end(mark.frame))
}

// The size of the next clip, if it were drained now.
pub fn Recording.clip_size(self) -> Size? {
  clip.overhead(u32(@marks.of_next_clip().size)) + (try @excerpt()).size
}

// Writes the next clip, with as much of its aftermath as there is, and forgets its marks.
pub fn Recording.drain(edit self, edit out: [u8]) -> Size fails DrainProblem {
  claim if fails { identical(self, old self) }
  claim if succeeds {
    (old @marks).all() == (old @marks).of_next_clip() + @marks.all()
  }

  excerpt = @excerpt() else fail :unmarked
  size = clip.overhead(u32(@marks.of_next_clip().size)) + excerpt.size
  if out.size < size { fail :too_small(size) }
  @write_clip(excerpt, edit out[..size])

  @marks.remove_next_clip()
  @is_out_of_room = false
  @expire()
  size
}

fn Recording.write_clip(self, excerpt: Excerpt, edit out: [u8]) {
  marks = @marks.of_next_clip()
  mark_count = u32(marks.size)
  at = clip.frames_start(mark_count)
  @timeline.encode(excerpt, edit out[at..at + excerpt.size])

  last = excerpt.last
  summary = Summary {
    first: @timeline.oldest,
    last,
    window: @marks.window,
    lead_in: @lead_in(marks[0]),
    aftermath: @aftermath(marks[marks.size - 1], last),
    refused_records: @refused_records,
  }

  clip.seal(edit out, Header { limits: @limits.scene, summary, mark_count }, marks)
}

fn Recording.lead_in(self, first_mark: Mark) -> Coverage {
  first = @timeline.oldest
  is_whole = first.number == 0 or first.time <= @marks.window.start(first_mark.frame)
  if is_whole { :whole } else { :short_of_memory }
}

fn Recording.aftermath(self, last_mark: Mark, last: Frame) -> Coverage {
  if @ends_aftermath(last, last_mark) { return :whole }
  if @is_out_of_room { :short_of_memory } else { :drained_early }
}
