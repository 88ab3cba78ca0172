// What a run of encoded records means, for claims. None of this is built.

import ./record { Record, announced_size, decode, header_size }
import ./scene { SceneLimits }
import ./world { World, place_of }

// A frame, as it was when it ended.
pub spec data Shot { world: World, time: Int }

// All that a game has recorded: every frame since it began, and the one that's still open.
pub spec data Game {
  frames: List<Shot>,
  world: World,
  // The places of the fields that a set has changed or added in the open frame.
  set_places: SpecSet<Int>,
}

pub spec fn Game.new() -> Game {
  Game { frames: [], world: World.empty(), set_places: SpecSet() }
}

pub spec fn Game.accepts(self, limits: SceneLimits, change: Record) -> Bool {
  @world.accepts(limits, change) and not @goes_back(change)
}

pub spec fn Game.goes_back(self, change: Record) -> Bool {
  change is :end_frame(time) and @frames.last() is some(last) and time < last.time
}

pub spec fn Game.after(self, change: Record) -> Game {
  world = @world.after(change)
  frames = if change is :end_frame(time) { @frames + [Shot { world, time }] } else { @frames }
  set_places = match change {
    :set(object, field, _) if not @world.repeats(change) =>
      @set_places.with_key(place_of(object, field))
    :end_frame(_) => SpecSet<Int>()
    else => @set_places
  }

  Game { frames, world, set_places }
}

// Whether a record is a set that replaces a value of the same length, in a field that another set
// has changed or added in the open frame.
pub spec fn Game.rewrites(self, change: Record) -> Bool {
  change is :set(object, field, _)
    and @world.keeps_size(change)
    and @set_places.has(place_of(object, field))
}

// The record that `bytes` begins with, if it's whole and valid.
pub spec fn first_record(bytes: [u8]) -> Record? {
  claim if result is some(change) {
    header_size <= change.size() <= min(bytes.size, record.max_size)
  }

  if bytes.size < header_size { return none }
  size = header_size + Int(bytes.load_le32(1))
  if size <= bytes.size { decode(bytes[..size]) } else { none }
}

// The world after some changes within a frame, or none unless each is whole and accepted.
pub spec fn changed(world: World, limits: SceneLimits, bytes: [u8]) -> World? {
  decreases bytes.size

  if bytes.is_empty() { return world }
  change = try first_record(bytes)
  if change is :end_frame(_) or not world.accepts(limits, change) { return none }
  changed(world.after(change), limits, bytes[change.size()..])
}

proof fn changes_join(world: World, limits: SceneLimits, bytes: [u8], rest: [u8]) {
  decreases bytes.size

  claim if changed(world, limits, bytes) is some(next) {
    changed(world, limits, bytes + rest) == changed(next, limits, rest)
  }

  if first_record(bytes) is some(change) {
    changes_join(world.after(change), limits, bytes[change.size()..], rest)
  }
}

// `bytes` is one change, which follows the others in `earlier`.
pub proof fn one_more_change(start: World, limits: SceneLimits, earlier: [u8], bytes: [u8]) {
  require bytes.size <= record.max_size

  claim if changed(start, limits, earlier) is some(world)
      and decode(bytes) is some(change)
      and change is not :end_frame(_)
      and world.accepts(limits, change) {
    changed(start, limits, earlier + bytes) == world.after(change)
  }

  changes_join(start, limits, earlier, bytes)
}

// A frame, and how many bytes its records took.
pub spec data Step { shot: Shot, size: Int }

// Plays `bytes` up to the first end of a frame. It's none if there isn't one, or if any record on
// the way is bad.
pub spec fn next_frame(world: World, limits: SceneLimits, bytes: [u8]) -> Step? {
  decreases bytes.size

  claim if result is some(step) { 0 < step.size <= bytes.size }

  change = try first_record(bytes)
  if not world.accepts(limits, change) { return none }
  next = world.after(change)
  if change is :end_frame(time) {
    return Step { shot: Shot { world: next, time }, size: change.size() }
  }

  rest = try next_frame(next, limits, bytes[change.size()..])
  Step { shot: rest.shot, size: change.size() + rest.size }
}

// All the frames that `bytes` plays, or none unless it's nothing but whole, good frames.
pub spec fn frames_in(world: World, limits: SceneLimits, bytes: [u8]) -> List<Shot>? {
  decreases bytes.size

  if bytes.is_empty() { return some([]) }
  step = try next_frame(world, limits, bytes)
  [step.shot] + try frames_in(step.shot.world, limits, bytes[step.size..])
}

// Some changes and the record that ends their frame play as that frame, whatever follows them.
pub proof fn frame_plays(
  world: World,
  limits: SceneLimits,
  changes: [u8],
  ending: [u8],
  rest: [u8],
) {
  require ending.size == record.end_frame_size
  decreases changes.size

  claim if changed(world, limits, changes) is some(last)
      and last.without_unlinked_resources().fits(limits)
      and decode(ending) is some(:end_frame(time)) {
    next_frame(world, limits, changes + ending + rest) == Step {
      shot: Shot { world: last.without_unlinked_resources(), time },
      size: changes.size + ending.size,
    }
  }

  if first_record(changes) is some(change) {
    frame_plays(world.after(change), limits, changes[change.size()..], ending, rest)
  }
}

proof fn frame_ignores_the_rest(world: World, limits: SceneLimits, bytes: [u8], rest: [u8]) {
  decreases bytes.size

  claim if next_frame(world, limits, bytes) is some(step) {
    next_frame(world, limits, bytes + rest) == step
  }

  if first_record(bytes) is some(change) {
    frame_ignores_the_rest(world.after(change), limits, bytes[change.size()..], rest)
  }
}

// `bytes` is one frame, which follows the others in `earlier`.
pub proof fn one_more_frame(start: World, limits: SceneLimits, earlier: [u8], bytes: [u8]) {
  decreases earlier.size

  claim if frames_in(start, limits, earlier) is some(frames)
      and next_frame(frames.last()?.world else start, limits, bytes) is some(step)
      and step.size == bytes.size {
    frames_in(start, limits, earlier + bytes) == frames + [step.shot]
  }

  if next_frame(start, limits, earlier) is some(first) {
    frame_ignores_the_rest(start, limits, earlier, bytes)
    one_more_frame(first.shot.world, limits, earlier[first.size..], bytes)
  }
}
