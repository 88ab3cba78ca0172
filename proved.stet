// Rules about several calls, which are proved by making those calls. No game uses these functions.

must only panic explicitly

import ./core/record { Record }
import ./core/world { World }
import ./player { Player }
import ./replay { Recorder }

// The loop of Recorder::push in hosts/cpp/replay.hpp, which has to be kept in step with this.
pub fn push_all(edit recorder: Recorder, bytes: [u8]) {
  // Draining always lets the push go on, until every byte has been used.
  claim terminates
  claim recorder.stream == old recorder.stream + bytes and recorder.clip_state() is not :ready

  var used: Size = 0
  loop {
    invariant used <= bytes.size and recorder.stream == old recorder.stream + bytes[..used]
    decreases (bytes.size - used, recorder.recording.pending().size)

    used += recorder.push(bytes[used..]).used
    drain_ready_clips(edit recorder)
    if used == bytes.size { return }
  }
}

fn drain_ready_clips(edit recorder: Recorder) {
  spec waiting = old recorder.recording.pending().size
  claim recorder.stream == old recorder.stream and recorder.clip_state() is not :ready
  claim recorder.recording.pending().size + Int(old recorder.clip_state() is :ready) <= waiting

  while recorder.clip_state() is :ready {
    invariant identical(recorder, old recorder) or recorder.recording.pending().size < waiting
    decreases recorder.recording.pending().size

    var out = List.filled(recorder.clip_size() else never, u8(0))
    _ = recorder.drain_early(edit out) catch _ { never }
  }
}

// Drains the next clip into a buffer of the largest size, and opens it.
pub fn play_next_clip(edit recorder: Recorder) -> Player {
  proved require not recorder.recording.pending().is_empty()

  // Rule 1: it opens, and shows a run of the frames in the game's stream, with the oldest mark.
  spec first = result.summary().first
  spec last = result.summary().last
  spec frames = old recorder.heard().game.frames
  claim first.number <= last.number < frames.size
    and result.replay.frames == frames[first.number..=last.number]
  claim result.marks().first() == old recorder.recording.pending()[0]
  claim first.number <= result.marks()[0].frame.number <= last.number
  claim first == old recorder.reach()?.oldest and last.time == frames[last.number].time

  // It begins no earlier than where the game had last cleared, and if it begins there, it's whole.
  spec floor = (old recorder.recording).floors()[0]
  claim first.number >= floor and if first.number == floor { result.summary().lead_in is :whole }

  // Rule 3.
  claim every shot in result.replay.frames { shot.world.has_just_its_resources() }

  var out = List.filled(replay.max_clip_size(recorder.recording.limits), u8(0))
  size = recorder.drain_early(edit out) catch _ { never }
  Player.open(out[..size]) catch _ { never }
}

// Asks how far back the recorder reaches, and then marks and drains early at once.
pub fn play_all_in_reach(edit recorder: Recorder) -> Player {
  proved require recorder.recording.pending().is_empty()

  // Rule 12: unless the mark is refused, the clip has just the frames that the game was told.
  claim if succeeds {
    (old recorder).reach() is some(told)
      and result.summary().first == told.oldest
      and result.summary().last == told.newest
  }

  recorder.mark(0)
  play_next_clip(edit recorder)
}

// Clears the history, pushes some more, and then marks and drains early.
pub fn play_after_clearing(edit recorder: Recorder, bytes: [u8]) -> Player {
  proved require recorder.recording.pending().is_empty()

  // Unless the mark is refused, the clip has no frame from before the clear. By rule 13, if it
  // begins there, it doesn't say that its lead-in is short of memory.
  spec cleared = max(old recorder.heard().game.frames.size - 1, 0)
  claim if succeeds {
    result.summary().first.number >= cleared
      and if result.summary().first.number == cleared { result.summary().lead_in is :whole }
  }

  recorder.clear_history()
  _ = recorder.push(bytes)
  recorder.mark(0)
  play_next_clip(edit recorder)
}

// Rule 2: whatever an object had, and whatever happens to the others, it has a field after it's
// created only if it has been given that field since.
pub proof fn a_reused_number_inherits_nothing(
  world: World,
  object: u32,
  field: u16,
  later: [Record],
) {
  require every change in later { not gives(change, object, field) }
  decreases later.size

  claim after_all(world.after(:create(object)), later).field(object, field) is none

  if not later.is_empty() {
    a_reused_number_inherits_nothing(world, object, field, later[..later.size - 1])
  }
}

spec fn gives(change: Record, object: u32, field: u16) -> Bool {
  change is :set(to, number, _) | :link(to, number, _) and to == object and number == field
}

spec fn after_all(world: World, changes: [Record]) -> World {
  last = changes.last() else return world
  after_all(world, changes[..changes.size - 1]).after(last)
}

// Rule 1: a field keeps the value that it was given until a record names it, or its object.
pub proof fn a_field_keeps_its_value(world: World, object: u32, field: u16, change: Record) {
  spec content = world.after(change).field(object, field)
  claim match change {
    :set(to, number, value) if to == object and number == field => content == :bytes(value)
    :link(to, number, resource) if to == object and number == field => content == :link(resource)
    :create(to) | :remove(to) if to == object => content is none
    else => content == world.field(object, field)
  }
}
