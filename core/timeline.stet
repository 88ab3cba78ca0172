// The frames that are still remembered: the oldest as a whole scene, and the rest as changes to it.

must only panic explicitly

part excerpt, absorbing

import ./chains { Slot }
import ./counter { count_up }
import ./history { History, StoredFrame }
import ./memory
import ./overwriting {
  Extent, last_set, last_set_after_one_more, overwriting_moves_nothing, overwriting_sets_the_field,
  overwritten, place_set_by,
}
import ./playback {
  Game, Shot, Step, changed, first_record, frame_plays, frames_in, next_frame, one_more_change,
  one_more_frame,
}
import ./record { Record, Time }
import ./refusal { Refusal }
import ./scene { Scene, SceneLimits }
import ./world { World, accepted_record_is_short, place_count, place_of }

// Frames are numbered from 0, in the order that they end.
pub data Frame { number: Size, time: Time }

// How far back a recorder reaches.
pub data Reach {
  // The oldest frame that's still held.
  oldest: Frame,
  // The last frame that has ended.
  newest: Frame,
  // How much history is taken by the frames after the oldest, up to and including the newest.
  history_bytes: Size,
}

// Which good records take history. A clip's frames show the same either way.
pub type Keep =
  | every_record
  // A repeat, which gives a field or a resource just what it has now, takes none. Nor does a
  // rewrite, which is a set that replaces a value of the same length, in a field that another set
  // has changed or added in the open frame.
  | only_changes

// `live` has had every record, so it's the judge of the next. `base` gets the same records later,
// and has the same limits, so folding a frame into it can't be refused.
pub type Timeline {
  pub readonly keep: Keep,
  pub readonly live: Scene,
  // The scene at the end of the frame `oldest`. Neither means anything until a frame has ended.
  pub readonly base: Scene,
  pub readonly oldest: Frame = Frame { number: 0, time: 0 },
  // The frames after `oldest`.
  pub readonly history: History,
  pub readonly newest: Frame? = none,
  // The open frame isn't in the history, and will become the base when it ends. That happens to the
  // first frame, and to any that's larger than the whole history.
  is_starting_over: Bool = true,
  // If only changes are kept, there's one of these for each of the slots of `live`'s fields.
  last_sets: List<LastSet>,
  // Every frame since the game began, by its number.
  pub readonly past: ProofOnly<List<Shot>> = proof_only([]),
  set_places: ProofOnly<SpecSet<Int>> = proof_only(SpecSet()),
}
  // The frames from the oldest to the newest are all counted.
  claim if @newest is some(newest) { newest.number == @oldest.number + @history.frame_count }
  claim if @is_starting_over { @history.frame_count == 0 } else { @newest is not none }
  claim @past.size == if @newest is some(newest) { newest.number + 1 } else { 0 }
  claim if @newest is some(newest) {
    @had(newest) and @had(@oldest) and @base.world == @past[@oldest.number].world
  } else {
    @oldest.number == 0
  }
  // Each frame in the history leads from the frame before it to the one that the game recorded.
  claim every i, frame in @history.frames {
    leads_to(@past[@oldest.number + i], @limits(), frame.changes, @past[@oldest.number + i + 1])
      and frame.time == @past[@oldest.number + i + 1].time
  }
  claim if @is_starting_over {
    @history.open.is_empty()
  } else {
    changed(@past[@past.size - 1].world, @limits(), @history.open) == @live.world
  }
  claim @last_sets.size == if @keep is :only_changes { @limits().fields } else { 0 }
  claim if @keep is :only_changes {
    know_their_frames(@last_sets, @live, @set_places, open_frame(@newest))
  }
  claim if @keep is :only_changes and not @is_starting_over {
    know_their_offsets(@last_sets, @live, @set_places, @history.open)
  }
  claim every shot in @past {
    shot.world.has_just_its_resources() and shot.world.fits(@limits())
  }
  claim every i, shot in @past {
    every k in 0..i { @past[k].time <= shot.time }
  }
  claim @base.limits == @limits()
    and @history.longest_read() == min(@limits().longest_record(), @history.capacity())
  claim every method {
    @limits() == (old self).limits()
      and @history.capacity() == (old @history).capacity()
      and @keep == old @keep
  }
  claim every method { @keeps_sizes_from(old self) }

spec fn leads_to(from: Shot, limits: SceneLimits, changes: [u8], to: Shot) -> Bool {
  changed(from.world, limits, changes) is some(world)
    and world.without_unlinked_resources() == to.world
}

pub spec fn Timeline.limits(self) -> SceneLimits { @live.limits }

pub spec fn Timeline.game(self) -> Game {
  Game { frames: @past, world: @live.world, set_places: @set_places }
}

// Whether the game had a frame with this number, which ended at this time.
pub spec fn Timeline.had(self, frame: Frame) -> Bool {
  frame.number < @past.size and @past[frame.number].time == frame.time
}

// Whether the open frame has outgrown the whole history.
pub spec fn Timeline.is_overflowing(self) -> Bool { @is_starting_over and @newest is not none }

// Whether a record can be added without giving up any frame.
pub spec fn Timeline.has_room_for(self, change: Record) -> Bool {
  @newest is none or @could_fit(added_by(change), @oldest.number)
}

// How much a record adds to the history, which always keeps room for the open frame's end.
pub spec fn added_by(change: Record) -> Int {
  if change is :end_frame(_) { 0 } else { change.size() }
}

// Whether the open frame could gain `size` bytes, and end, if the timeline began at frame `first`.
pub spec fn Timeline.could_fit(self, size: Int, first: Int) -> Bool {
  @has_frame(first) and not @is_starting_over and size <= @room_from(first)
}

spec fn Timeline.room_from(self, first: Int) -> Int {
  require @has_frame(first)

  @history.capacity() - @history.used() + @history.offset_of(first - @oldest.number)
}

// How much of the history is taken by the frames after `first`, up to and including `last`.
pub spec fn Timeline.size_between(self, first: Int, last: Int) -> Int {
  require @has_frame(first) and @has_frame(last)

  @history.offset_of(last - @oldest.number) - @history.offset_of(first - @oldest.number)
}

// Whether a frame has ended, and hasn't been folded away.
pub spec fn Timeline.has_frame(self, number: Int) -> Bool {
  @newest is some(newest) and @oldest.number <= number <= newest.number
}

// Whether the frame `pinned`, and each after it, has survived from an earlier state.
spec fn Timeline.keeps_from(self, pinned: Size?, earlier: Timeline) -> Bool {
  first = pinned else return true
  before = earlier.newest else return true
  not earlier.has_frame(first) or (@has_frame(first) and @has_frame(before.number))
}

// Whether the frames that have survived from an earlier state take as much history as they did.
spec fn Timeline.keeps_sizes_from(self, earlier: Timeline) -> Bool {
  every first: Size, last: Size {
    if @has_frame(first)
        and earlier.has_frame(first)
        and first <= last
        and earlier.has_frame(last) {
      @has_frame(last) and @size_between(first, last) == earlier.size_between(first, last)
    }
  }
}

pub fn Timeline.new(limits: SceneLimits, history_bytes: u32, keep: Keep) -> Timeline {
  claim result.game() == Game.new()
  claim result.limits() == limits and result.history.capacity() == history_bytes
  claim result.keep == keep

  Timeline {
    keep,
    live: Scene.new(limits),
    base: Scene.new(limits),
    history: History.new(history_bytes, limits.longest_record()),
    last_sets: memory.resident(if keep is :only_changes { limits.fields } else { 0 }, LastSet {}),
  }
}

pub fn Timeline.refusal(self, change: Record) -> Refusal? {
  claim (result is none) == @game().accepts(@limits(), change)
  claim (result is some(:time_went_back)) == @game().goes_back(change)

  if change is :end_frame(time) and @newest is some(newest) and time < newest.time {
    return :time_went_back
  }

  @live.refusal(change)
}

pub fn Timeline.reach(self) -> Reach? {
  claim (result is none) == @past.is_empty()
  claim if result is some(reach) {
    @had(reach.oldest)
      and @had(reach.newest)
      and reach.newest.number == @past.size - 1
      and (every number: Size {
        @has_frame(number) == (reach.oldest.number <= number <= reach.newest.number)
      })
      and reach.history_bytes == @size_between(reach.oldest.number, reach.newest.number)
  }

  Reach { oldest: @oldest, newest: try @newest, history_bytes: @history.ended_size }
}

// The last frame that the timeline could begin with, if the frames after it, up to and including
// `last`, have to take at least `size` bytes. That's the oldest if it has none to spare.
pub fn Timeline.latest_start(self, last: Size, size: Size) -> Size {
  proved require @has_frame(last)

  claim @oldest.number <= result <= last
  claim every first in @oldest.number + 1..=last {
    (first <= result) == (@size_between(first, last) >= size)
  }

  @oldest.number + @history.spare_frames(last - @oldest.number, size)
}

// Adds a record that has no refusal, whose encoding is `bytes`, and folds old frames to make room
// for it. Returns false, and changes nothing, if that would lose the frame numbered `pinned`.
//
// This and `add_change` are inline because the calls would add about a twentieth to a push.
pub inline fn Timeline.add(edit self, change: Record, bytes: [u8], pinned: Size?) -> Bool {
  proved require record.decode(bytes) == change, @game().accepts(@limits(), change)
  proved require not @is_free(change), if pinned is some(first) { @has_frame(first) }

  claim if result { @game() == (old self).game().after(change) } else { identical(self, old self) }
  claim if (old self).has_room_for(change) and (pinned is none or old @newest is not none) {
    result and @oldest.number == (old @oldest).number and not @is_overflowing()
  }

  claim if result and change is :end_frame(_) { not @is_overflowing() }
  claim if result and change is not :end_frame(_) and not @is_starting_over {
    @history.open == (old @history).open + bytes
  }

  claim @keeps_from(pinned, old self) and @oldest.number >= (old @oldest).number
  claim result
    == if pinned is some(first) { (old self).could_fit(added_by(change), first) } else { true }
  claim every first: Size {
    if (old self).could_fit(added_by(change), first) { @has_frame(first) and not @is_overflowing() }
  }

  claim every first: Size {
    if not result and pinned is some(limit) and first <= limit {
      not (old self).could_fit(added_by(change), first)
    }
  }

  size = if change is :end_frame(_) { 0 } else { bytes.size }
  if pinned is some(first) {
    // Folding can't be undone, so this asks first whether it would be enough.
    if @is_starting_over or not @history.has_room_without(first - @oldest.number, size) {
      return false
    }
  }

  @make_room(size)
  if change is :end_frame(time) { @end_frame(time) } else { @add_change(change, bytes) }
  true
}

// Folds each frame that had been replaced on the screen by `time`, up to the frame `pinned`.
pub fn Timeline.expire(edit self, time: Int, pinned: Size) {
  claim @game() == (old self).game() and (@oldest == old @oldest or @oldest.time <= time)
  claim @keeps_from(pinned, old self) and @oldest.number >= (old @oldest).number
  claim if @past.get(@oldest.number + 1) is some(next) {
    next.time > time or @oldest.number == pinned
  }

  // It folds nothing if there's nothing to fold.
  claim if old @oldest.number == pinned
      or (@past.get(old @oldest.number + 1) is some(next) and next.time > time) {
    @oldest == old @oldest
  }

  while @oldest.number != pinned and @history.oldest_frame() is some(next) and next.time <= time {
    decreases @history.frame_count

    @fold()
  }
}

// Folds every frame up to `first`, which becomes the oldest unless it's already gone.
pub fn Timeline.forget_before(edit self, first: Size) {
  proved require first <= @oldest.number or @has_frame(first)

  claim @game() == (old self).game() and @oldest.number == max((old @oldest).number, first)
  claim if first <= (old @oldest).number { identical(self, old self) }

  while @oldest.number < first {
    decreases @history.frame_count

    @fold()
  }
}

// Folds as few frames as it can. If even all of them aren't enough, the open frame starts over.
fn Timeline.make_room(edit self, size: Size) {
  claim @game() == (old self).game() and @oldest.number >= (old @oldest).number
  claim @is_starting_over or @history.used() + size <= @history.capacity()
  claim @is_starting_over or @history.open == (old @history).open
  claim if old (@is_starting_over or @history.used() + size <= @history.capacity()) {
    identical(self, old self)
  }

  claim every first: Size {
    if (old self).could_fit(size, first) { @could_fit(size, first) }
  }

  while not @is_starting_over and not @history.has_room(size) {
    invariant every first: Size {
      if (old self).could_fit(size, first) { @could_fit(size, first) }
    }

    decreases @history.frame_count + Int(not @is_starting_over)

    if @history.is_empty() {
      @history.drop_open_frame()
      @is_starting_over = true
    } else {
      @fold()
    }
  }
}

inline fn Timeline.add_change(edit self, change: Record, bytes: [u8]) {
  proved require record.decode(bytes) == change, change is not :end_frame(_)
  proved require @live.world.accepts(@limits(), change), not @is_free(change)
  proved require @is_starting_over or @history.used() + bytes.size <= @history.capacity()

  claim @game() == (old self).game().after(change)

  proof if not @is_starting_over {
    one_more_change(@past[@past.size - 1].world, @limits(), @history.open, bytes)
  }

  spec was = self
  @set_places = proof_only(@game().after(change).set_places)
  if @keep is :only_changes and change is :set(object, field, value) {
    slot = @live.apply_set(object, field, value)
    @last_sets[slot] = LastSet { frame: open_frame(@newest), at: @history.open_size }
  } else {
    @live.apply(change)
  }

  proof if @keep is :only_changes { was.last_sets_stay_true(change, bytes, @live, @last_sets) }
  if not @is_starting_over { @history.add(bytes) }
}

fn Timeline.end_frame(edit self, time: Time) {
  proved require @game().accepts(@limits(), :end_frame(time))
  proved require @is_starting_over or @history.used() <= @history.capacity()

  claim @game() == (old self).game().after(:end_frame(time))
  claim @oldest == if old @is_starting_over { @newest } else { old @oldest }

  frame = Frame { number: if @newest is some(last) { count_up(last.number) } else { 0 }, time }
  @live.apply(:end_frame(time))
  @newest = frame
  @past = proof_only(@past + [Shot { world: @live.world, time }])
  @set_places = proof_only(SpecSet())
  if @is_starting_over {
    @base.copy_from(@live)
    @oldest = frame
    @is_starting_over = false
  } else {
    @history.end_frame(time)
  }
}

fn Timeline.fold(edit self) {
  proved require @history.frame_count > 0

  claim @game() == (old self).game()
  claim @oldest.number == (old @oldest).number + 1 and @oldest.time == (old @history).frames[0].time
  claim every first: Size {
    if @has_frame(first) { @room_from(first) == (old self).room_from(first) }
  }

  frame = @history.oldest_frame() else never
  @history.unwrap(frame)
  spec changes = @history.frames[0].changes
  spec limits = @base.limits
  spec last = changed(@base.world, limits, changes)
  var at: Size = 0
  while at < frame.end - frame.start {
    invariant changed(@base.world, limits, changes[at..]) == last

    proof if first_record(changes[at..]) is some(next) {
      accepted_record_is_short(@base.world, limits, next)
    }

    bytes = @history.change_at(frame, at)
    @base.apply(record.decode(bytes) else never)
    at += bytes.size
  }

  proof @base.stays_within_limits()
  @base.apply(:end_frame(frame.time))
  @history.drop_oldest(frame)
  @oldest = Frame { number: @oldest.number + 1, time: frame.time }
}
