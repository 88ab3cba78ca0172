// Decides which frames to keep for the marks, and turns those frames into clips.

must only panic explicitly

import ./clip { Coverage, Header, Replay, Summary, replay_in }
import ./counter { count_up }
import ./marks { Mark, Marks, Window }
import ./playback { Game }
import ./record { Record }
import ./refusal { Refusal }
import ./scene { SceneLimits }
import ./splitter { Outcome }
import ./stream { is_end_of_frame }
import ./timeline { Excerpt, Frame, Keep, Reach, Timeline, added_by }

// These decide how much memory a recorder takes, all of it when it's made.
pub data Limits {
  scene: SceneLimits,
  // The room for recent frames. Each takes as many bytes as it did in the stream, or fewer if only
  // changes are kept.
  history_bytes: u32,
  // How many marks can be waiting for their clips to be drained.
  marks: u32,
}

pub fn Limits.largest_clip(self) -> Size {
  clip.overhead(@marks) + @scene.largest_scene() + @history_bytes
}

// A marked clip's lead-in has first call on three quarters of the history. This rounds up, since a
// lead-in that's a fraction of a byte short doesn't have that much.
fn Limits.lead_in_share(self) -> Size { (3 * Int(@history_bytes)).ceil_div(4) }

// `clock_went_back` lasts from an end of frame that's refused for its time until one is accepted.
// That's a time which is earlier than the last, or is 2^62 or more, as a negative one becomes. If
// the queue is full too, the problem is `too_many_marks`.
pub type MarkProblem = no_frame_yet | too_many_marks | clock_went_back

// Where the next clip stands: nothing is marked, its aftermath is still to come, or it can be
// drained.
pub type ClipState = unmarked | waiting | ready

// `too_small` has the size that the clip needs.
pub type DrainProblem = unmarked | waiting | too_small(Size)

// The next clip always begins at the timeline's oldest frame, since anything before its lead-in has
// expired.
pub type Recording {
  pub readonly limits: Limits,
  timeline: Timeline,
  marks: Marks,
  pub readonly refused_records: Size = 0,
  // A record is being held up by the next clip, whose aftermath therefore ends here.
  is_out_of_room: Bool = false,
  // The last end of frame was refused for its time, which went back or was too large. So the newest
  // frame isn't the one that the tester sees.
  pub readonly is_clock_bad: Bool = false,
  // The next clip may give up the frames before this one. It's kept because finding it means
  // reading through the lead-in, which would be too slow to do for each record.
  latest_start: Size = 0,
}
  // A frame that's marked is never folded away, however short memory is.
  claim every mark in @marks.all() { @timeline.has_frame(mark.frame.number) }
  // The marks are in the order of their frames.
  claim every i, mark in @marks.all() {
    every k in 0..i { @marks.all()[k].frame.number <= mark.frame.number }
  }
  claim every mark in @marks.all() { @timeline.had(mark.frame) }
  // A clip may give up just those frames that leave its lead-in its share.
  claim if @marks.all().first() is some(mark) {
    @timeline.oldest.number <= @latest_start <= mark.frame.number
      and every first in @timeline.oldest.number + 1..=mark.frame.number {
        (first <= @latest_start) == @leaves_lead_in_its_share(first)
      }
  }
  claim @marks.cleared_at <= (@timeline.newest?.number else 0)
  // Expired frames are always folded, so a clip begins no earlier than it has to.
  claim not @has_expired(@timeline.oldest.number)
  claim @timeline.limits() == @limits.scene
    and @timeline.history.capacity() == @limits.history_bytes
  claim @marks.capacity() == @limits.marks
  claim every method {
    @limits == old @limits and @marks.window == old @marks.window and @keep() == (old self).keep()
  }
  // Nothing but a record changes what has been recorded, or shortens a clip at either end.
  claim every method except [offer, refuse] {
    @game() == (old self).game()
      and @is_clock_bad == old @is_clock_bad
      and (@has_lead_in() or not (old self).has_lead_in())
      and (old @is_out_of_room or not @is_out_of_room)
      and @timeline.is_overflowing() == (old @timeline).is_overflowing()
      and every number: Size {
        if (old @timeline).has_frame(number) { @timeline.has_frame(number) or @has_expired(number) }
      }
  }

// All that the game has recorded, including the frames that are long gone.
pub spec fn Recording.game(self) -> Game { @timeline.game() }

// The marks that haven't been drained, from the oldest.
pub spec fn Recording.pending(self) -> [Mark] { @marks.all() }

// The frame at which the game last cleared its history, or else its first.
pub spec fn Recording.cleared_at(self) -> Int { @marks.cleared_at }

// For each pending mark, the frame at which the game had last cleared when the mark was made.
pub spec fn Recording.floors(self) -> [Size] { @marks.floors() }

pub spec fn Recording.window(self) -> Window { @marks.window }

pub spec fn Recording.keep(self) -> Keep { @timeline.keep }

pub spec fn Recording.is_good(self, encoded: [u8]) -> Bool {
  encoded.size <= record.max_size
    and record.decode(encoded) is some(change)
    and @game().accepts(@limits.scene, change)
}

// Whether the next clip has all of its lead-in, or if nothing is marked, would have after a mark.
pub spec fn Recording.has_lead_in(self) -> Bool {
  newest = @timeline.newest else return true
  frame = @marks.all().first()?.frame else newest
  @timeline.oldest.number == @marks.floor()
    or @timeline.oldest.time <= frame.time - 1000 * @marks.window.before_ms
}

// How much of the history the next clip's lead-in takes.
pub spec fn Recording.lead_in_size(self) -> Int {
  mark = @marks.all().first() else return 0
  @timeline.size_between(@timeline.oldest.number, mark.frame.number)
}

// Whether the next clip's lead-in would take three quarters of the history if it began at `first`.
spec fn Recording.leaves_lead_in_its_share(self, first: Int) -> Bool {
  @marks.all().first() is some(mark)
    and @timeline.oldest.number <= first <= mark.frame.number
    and 4 * @timeline.size_between(first, mark.frame.number) >= 3 * @limits.history_bytes
}

// Rule 8: the lead-in that a marked clip had earlier has lost nothing, or still takes three
// quarters of the history.
pub spec fn Recording.keeps_lead_in_of(self, earlier: Recording) -> Bool {
  is_same =
    @timeline.oldest == earlier.timeline.oldest and @lead_in_size() == earlier.lead_in_size()
  earlier.pending().is_empty() or is_same or 4 * @lead_in_size() >= 3 * @limits.history_bytes
}

// Rule 13: the same frames are held as earlier, and the next clip is the same in every way.
pub spec fn Recording.has_same_clip_as(self, earlier: Recording) -> Bool {
  identical(self, Recording { ..earlier, marks: @marks })
    and @marks.of_next_clip() == earlier.marks.of_next_clip()
    and @marks.floor() == earlier.marks.floor()
}

// Whether a frame is before the next clip's floor, or had left the screen when its window began. If
// nothing is marked, this goes by the clip of a new mark.
spec fn Recording.has_expired(self, number: Size) -> Bool {
  newest = @timeline.newest else return false
  if number < @marks.floor() { return true }
  frame = @marks.all().first()?.frame else newest
  number < frame.number
    and @game().frames.get(number + 1) is some(next)
    and next.time <= frame.time - 1000 * @marks.window.before_ms
}

// Whether `replay` is a true and honest clip of the next marks.
pub spec fn Recording.is_next_clip(self, replay: Replay) -> Bool {
  summary = replay.header.summary
  Summary { first, last, window, .. } = summary
  marks = @marks.of_next_clip()
  past = @game().frames
  if marks.is_empty() or not first.number <= last.number < past.size { return false }
  (earliest, latest) = (marks[0].frame, marks[marks.size - 1].frame)
  (start, end) = (earliest.time - 1000 * window.before_ms, latest.time + 1000 * window.after_ms)

  // Rules 1, 3 and 6: it has the game's own frames, with no gaps, and every mark is on one of them.
  is_true = replay.frames == past[first.number..=last.number]
    and replay.marks == marks
    and (every mark in marks { first.number <= mark.frame.number <= last.number })
    and window == @marks.window
    and (every shot in replay.frames { shot.world.has_just_its_resources() })
    and summary.refused_records == @refused_records

  // Rule 5: an end is called whole exactly when it covers the window.
  has_lead_in = first.number == @floors()[0] or past[first.number].time <= start
  is_honest = summary.lead_in == (if has_lead_in { :whole } else { :short_of_memory })
    and if past[last.number].time >= end {
      summary.aftermath is :whole
    } else {
      last.number == past.size - 1
        and summary.aftermath == if @is_out_of_room { :short_of_memory } else { :drained_early }
    }

  is_true
    and is_honest
    and has_lead_in == @has_lead_in()
    and first == @timeline.oldest
    and first.number >= @floors()[0]
    and (every number in first.number + 1..=earliest.number { past[number].time > start })
    and every number in latest.number..last.number { past[number].time < end }
}

pub fn Recording.new(limits: Limits, window: Window, keep: Keep) -> Recording {
  claim result.game() == Game.new() and result.pending().is_empty()
  claim result.limits == limits
    and result.marks.window == window
    and result.keep() == keep
    and result.has_lead_in()
    and not result.is_out_of_room
    and not result.is_clock_bad
    and result.refused_records == 0
    and result.cleared_at() == 0

  Recording {
    limits,
    timeline: Timeline.new(limits.scene, limits.history_bytes, keep),
    marks: Marks.new(window, limits.marks),
  }
}

pub fn Recording.has_resource(self, number: u32) -> Bool {
  claim result == (@game().world.resources[number] is not none)

  @timeline.live.resource(number) is not none
}

pub fn Recording.reach(self) -> Reach? { @timeline.reach() }

pub fn Recording.offer(edit self, encoded: [u8]) -> Outcome {
  spec decoded = record.decode(encoded)

  // Only a bad record is refused, and the game is only held up by a clip that it can drain. Neither
  // costs a frame.
  claim (result is not :refused(_)) == (old self).is_good(encoded)
  claim match result {
    :accepted => decoded is some(change) and @game() == (old self).game().after(change)
    :refused(_) => identical(self, Recording { ..old self, is_clock_bad: @is_clock_bad })
    :drain_first => identical(@timeline, old @timeline) and @clip_state() is :ready
  }

  claim identical(@marks, old @marks)
  claim @follows_the_clock(old self, encoded, result)

  // An aftermath is only cut by a record that's held up, and a clip that's ready loses nothing.
  claim @is_out_of_room == (old @is_out_of_room or result is :drain_first)
  claim if old @clip_state() is :ready { @timeline.oldest == (old @timeline).oldest }
  claim @keeps_lead_in_of(old self)
  claim if decoded is some(change) {
    @cuts_only_what_it_must(old self, change, result)
      and (result is :refused(_) or @spends_just_its_size(old self, change, result))
  }

  change = record.decode(encoded) else return @refuse(encoded, :malformed)
  if @timeline.refusal(change) is some(reason) { return @refuse(encoded, reason) }
  if @timeline.absorb(change, encoded) { return :accepted }
  if not @timeline.add(change, encoded, @pinned_frame()) {
    @is_out_of_room = true
    return :drain_first
  }

  spec added = @timeline
  if change is :end_frame(_) {
    @is_clock_bad = false
    expire(edit @timeline, @marks)
  }

  // Nothing expires while something is marked, so the lead-in has only lost what `add` folded.
  proof if @marks.all().first() is some(mark) {
    first = @timeline.oldest.number
    prove @timeline.oldest == added.oldest
    prove @lead_in_size() == (old @timeline).size_between(first, mark.frame.number)
    prove @timeline.oldest == (old @timeline).oldest or (old self).leaves_lead_in_its_share(first)
  }

  :accepted
}

// Rule 9: the clock is bad from an end of frame that's refused, which is just when its time is bad,
// until one is accepted. No other record changes that, and nor does one that's held up.
spec fn Recording.follows_the_clock(
  self,
  earlier: Recording,
  encoded: [u8],
  outcome: Outcome,
) -> Bool {
  if not is_end_of_frame(encoded) or outcome is :drain_first {
    return @is_clock_bad == earlier.is_clock_bad
  }

  time = encoded.load_le64(5)
  is_bad = time >= 1 << 62 or (earlier.game().frames.last() is some(last) and time < last.time)
  @is_clock_bad == is_bad and (outcome is :refused(_)) == is_bad
}

// Whether a record has taken no more from either end of a clip than it had to.
spec fn Recording.cuts_only_what_it_must(
  self,
  earlier: Recording,
  change: Record,
  outcome: Outcome,
) -> Bool {
  (was, size) = (earlier.timeline, added_by(change))

  // While the history has room, no record is held up, and no clip is shortened.
  is_unharmed = outcome is not :drain_first
    and not @timeline.is_overflowing()
    and (@has_lead_in() or not earlier.has_lead_in())
  if was.has_room_for(change) and not is_unharmed { return false }

  // A frame is only given up if it has expired, or the record couldn't fit with it.
  keeps_frames = every number: Size {
    if was.could_fit(size, number) {
      (@timeline.has_frame(number) or @has_expired(number)) and not @timeline.is_overflowing()
    }
  }

  // Rule 8: a clip that's waiting only holds up a record if all that it may give up wouldn't help.
  holds_up_fairly = every first: Size {
    if outcome is :drain_first
        and earlier.clip_state() is :waiting
        and earlier.leaves_lead_in_its_share(first) {
      not was.could_fit(size, first)
    }
  }

  keeps_frames and holds_up_fairly
}

// Whether a good record has taken the history that it should.
spec fn Recording.spends_just_its_size(
  self,
  earlier: Recording,
  change: Record,
  outcome: Outcome,
) -> Bool {
  was = earlier.timeline

  // Rule 11: a repeat or a rewrite takes no history, costs no frame and cuts no aftermath.
  if was.is_free(change) {
    return outcome is :accepted
      and @timeline.holds_as_much_as(was)
      and @clip_state() == earlier.clip_state()
  }

  // Any other change takes its size in the stream, unless its frame isn't in the history at all.
  is_in_history = not (@game().frames.is_empty() or @timeline.is_overflowing())
  if outcome is not :accepted or change is :end_frame(_) or not is_in_history { return true }
  @timeline.history.open.size == was.history.open.size + change.size()
}

// An end of frame that has the right size can only be refused for its time.
fn Recording.refuse(edit self, encoded: [u8], reason: Refusal) -> Outcome {
  if record.ends_a_frame(encoded) { @is_clock_bad = true }
  :refused(reason)
}

pub fn Recording.count_refusal(edit self) { @refused_records = count_up(@refused_records) }

pub fn Recording.mark(edit self, tag: u32) fails MarkProblem {
  claim fails == old (@timeline.newest is none or @marks.is_full() or @is_clock_bad)
  claim if fails { identical(self, old self) }
  claim if succeeds {
    @timeline.newest is some(frame) and @marks.all() == (old @marks).all() + [Mark { frame, tag }]
  }

  frame = @timeline.newest else fail :no_frame_yet
  if @marks.is_full() { fail :too_many_marks }
  if @is_clock_bad { fail :clock_went_back }
  @marks.add(Mark { frame, tag })
  if @marks.all().size == 1 {
    @latest_start = find_latest_start(@timeline, @marks, @limits)
  }
}

// Marks that have been made keep their floors, so the frames that they need go as they're drained.
pub fn Recording.clear_history(edit self) {
  claim @cleared_at() == max(@game().frames.size - 1, 0)
  claim @pending() == (old self).pending() and @floors() == (old self).floors()
  claim if @cleared_at() == (old self).cleared_at() { identical(self, old self) }
  claim if @pending().is_empty() {
    @has_lead_in()
      and if @reach() is some(reach) { reach.oldest == reach.newest and reach.history_bytes == 0 }
  } else {
    @has_same_clip_as(old self)
  }

  newest = @timeline.newest else return
  @marks.raise_floor(newest.number)
  @timeline.forget_before(@marks.floor())
}

pub fn Recording.clip_state(self) -> ClipState {
  claim (result is :unmarked) == @pending().is_empty()
  claim if @marks.of_next_clip().last() is some(mark) {
    end = mark.frame.time + 1000 * @window().after_ms
    (result is :ready) == (@is_out_of_room or any shot in @game().frames { shot.time >= end })
  }

  last = @marks.of_next_clip().last() else return :unmarked
  has_aftermath = @timeline.newest is some(newest) and @ends_aftermath(newest, last)
  if has_aftermath or @is_out_of_room { :ready } else { :waiting }
}

// Whether a clip that went up to `frame` would have all of a mark's aftermath.
fn Recording.ends_aftermath(self, frame: Frame, mark: Mark) -> Bool {
  frame.number >= mark.frame.number and frame.time >= @marks.window.end(mark.frame)
}

// The oldest frame that mustn't be folded away to make room. A clip that's waiting can lose some
// of its lead-in, but one that's ready needn't lose anything, since the game can drain it.
fn Recording.pinned_frame(self) -> Size? {
  match @clip_state() {
    :unmarked => none
    :waiting => @latest_start
    :ready => @timeline.oldest.number
  }
}

// The last frame that the next clip could begin with, and still leave its lead-in its share. If
// nothing is marked, the answer isn't used.
fn find_latest_start(timeline: Timeline, marks: Marks, limits: Limits) -> Size {
  proved require if marks.all().first() is some(mark) { timeline.has_frame(mark.frame.number) }

  mark = marks.all().first() else return 0
  timeline.latest_start(mark.frame.number, limits.lead_in_share())
}

// Folds the frames that are before the lead-in of every mark, even one that's made next.
fn expire(edit timeline: Timeline, marks: Marks) {
  frame = marks.all().first()?.frame else (timeline.newest else return)
  timeline.expire(marks.window.start(frame), frame.number)
}

// The frames of the next clip, if it were drained now.
fn Recording.excerpt(self) -> Excerpt? {
  mark = try @marks.of_next_clip().last()
  @timeline.excerpt_until(mark.frame.number, @marks.window.end(mark.frame))
}

// The size of the next clip, if it were drained now.
pub fn Recording.clip_size(self) -> Size? {
  claim (result is none) == @pending().is_empty()
  claim if result is some(size) { size <= @limits.largest_clip() }

  clip.overhead(u32(@marks.of_next_clip().size)) + (try @excerpt()).size
}

// Writes the next clip, with as much of its aftermath as there is, and forgets its marks.
pub fn Recording.drain(edit self, edit out: [u8]) -> Size fails DrainProblem {
  claim if fails { identical(self, old self) }
  claim if succeeds {
    (old @marks).all() == (old @marks).of_next_clip() + @marks.all()
      and @floors() == (old self).floors()[(old @marks).of_next_clip().size..]
  }

  // It can only fail if nothing is marked or `out` is too small, and it always frees some marks.
  claim succeeds == ((old self).clip_size() is some(size) and size <= out.size)
  claim if succeeds {
    result == (old self).clip_size()
      and @pending().size < (old self).pending().size
      and not @is_out_of_room
  }

  claim if succeeds {
    replay_in(out[..result]) is some(replay) and (old self).is_next_clip(replay)
  }

  excerpt = @excerpt() else fail :unmarked
  size = clip.overhead(u32(@marks.of_next_clip().size)) + excerpt.size
  if out.size < size { fail :too_small(size) }
  @write_clip(excerpt, edit out[..size])

  @marks.remove_next_clip()
  @is_out_of_room = false
  @timeline.forget_before(@marks.floor())
  expire(edit @timeline, @marks)
  @latest_start = find_latest_start(@timeline, @marks, @limits)
  size
}

fn Recording.write_clip(self, excerpt: Excerpt, edit out: [u8]) {
  proved require @excerpt() == excerpt
  proved require out.size == clip.overhead(u32(@marks.of_next_clip().size)) + excerpt.size

  claim replay_in(out) is some(replay) and @is_next_clip(replay)

  marks = @marks.of_next_clip()
  mark_count = u32(marks.size)
  at = clip.frames_start(mark_count)
  @timeline.encode(excerpt, edit out[at..at + excerpt.size])

  last = excerpt.last
  summary = Summary {
    first: @timeline.oldest,
    last,
    window: @marks.window,
    lead_in: @lead_in(marks[0]),
    aftermath: @aftermath(marks[marks.size - 1], last),
    refused_records: @refused_records,
  }

  clip.seal(edit out, Header { limits: @limits.scene, summary, mark_count }, marks)
}

fn Recording.lead_in(self, first_mark: Mark) -> Coverage {
  first = @timeline.oldest
  is_whole = first.number == @marks.floor() or first.time <= @marks.window.start(first_mark.frame)
  if is_whole { :whole } else { :short_of_memory }
}

fn Recording.aftermath(self, last_mark: Mark, last: Frame) -> Coverage {
  if @ends_aftermath(last, last_mark) { return :whole }
  if @is_out_of_room { :short_of_memory } else { :drained_early }
}
