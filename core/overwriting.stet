// Why a set can be overwritten where it lies among a frame's changes. None of this is built.

import ./playback { changed, first_record }
import ./record { Record, decode }
import ./scene { SceneLimits }
import ./world { World, place_of }

// Where a record is among a frame's changes.
pub spec data Extent { at: Int, size: Int }

pub spec fn place_set_by(change: Record) -> Int? {
  if change is :set(object, field, _) { place_of(object, field) } else { none }
}

// The last of some changes that's a set of the field at `place`.
pub spec fn last_set(changes: [u8], place: Int) -> Extent? {
  decreases changes.size

  claim if result is some(found) {
    0 <= found.at and 0 < found.size and found.at + found.size <= changes.size
  }

  change = try first_record(changes)
  if last_set(changes[change.size()..], place) is some(later) {
    return Extent { at: change.size() + later.at, size: later.size }
  }

  if place_set_by(change) == place { Extent { at: 0, size: change.size() } } else { none }
}

pub spec fn overwritten(changes: [u8], at: Int, bytes: [u8]) -> [u8] {
  require 0 <= at and at + bytes.size <= changes.size

  changes[..at] + bytes + changes[at + bytes.size..]
}

// A change that's added to a frame becomes its field's last set, if it's a set, and moves no other.
pub proof fn last_set_after_one_more(
  start: World,
  limits: SceneLimits,
  changes: [u8],
  bytes: [u8],
  place: Int,
) {
  require bytes.size <= record.max_size, changed(start, limits, changes) is not none
  decreases changes.size

  claim if decode(bytes) is some(change) {
    last_set(changes + bytes, place)
      == if place_set_by(change) == place {
        Extent { at: changes.size, size: bytes.size }
      } else {
        last_set(changes, place)
      }
  }

  if first_record(changes) is some(first) {
    last_set_after_one_more(start.after(first), limits, changes[first.size()..], bytes, place)
  }
}

// Whether `bytes` is a set of the field at `place`, as long as that field's last set, which is
// `at`.
pub spec fn can_overwrite(changes: [u8], at: Int, bytes: [u8], place: Int) -> Bool {
  bytes.size <= record.max_size
    and decode(bytes) is some(change)
    and place_set_by(change) == place
    and last_set(changes, place) == Extent { at, size: bytes.size }
}

// Overwriting one field's last set moves no field's.
pub proof fn overwriting_moves_nothing(
  changes: [u8],
  at: Int,
  bytes: [u8],
  place: Int,
  other: Int,
) {
  require can_overwrite(changes, at, bytes, place)
  decreases changes.size

  claim last_set(overwritten(changes, at, bytes), other) == last_set(changes, other)

  first = first_record(changes) else never
  rest = changes[first.size()..]
  after = overwritten(changes, at, bytes)
  if at > 0 {
    overwriting_moves_nothing(rest, at - first.size(), bytes, place, other)
  } else {
    // The new set ends just where the old one did.
    prove after[..bytes.size] == bytes and after[bytes.size..] == rest
  }
}

// If a field still has the value from its last set, then overwriting that set does just what adding
// the new one would.
pub proof fn overwriting_sets_the_field(
  start: World,
  limits: SceneLimits,
  changes: [u8],
  at: Int,
  bytes: [u8],
  place: Int,
) {
  require can_overwrite(changes, at, bytes, place)
  decreases changes.size

  claim if changed(start, limits, changes) is some(last)
      and last.fields[place] is some(:bytes(_))
      and decode(bytes) is some(change) {
    changed(start, limits, overwritten(changes, at, bytes)) == last.after(change)
  }

  first = first_record(changes) else never
  rest = changes[first.size()..]
  after = overwritten(changes, at, bytes)
  if at > 0 {
    overwriting_sets_the_field(start.after(first), limits, rest, at - first.size(), bytes, place)
    prove first_record(after) == first
  } else if decode(bytes) is some(change) and change is :set(_, _, value) {
    prove after[..bytes.size] == bytes and after[bytes.size..] == rest
    prove first_record(after) == change

    // The two sets leave worlds that differ only in this value, which no later change touches.
    prove start.after(change) == start.after(first).with_field(place, :bytes(value))
    same_size_fits_the_same(start.after(first), limits, place, value)
    a_value_is_carried_through(start.after(first), limits, rest, place, value)
  }
}

// If a field has a value after changes that don't set it, it had that value before them, and any
// other of the same length would have come through too.
proof fn a_value_is_carried_through(
  start: World,
  limits: SceneLimits,
  changes: [u8],
  place: Int,
  value: [u8],
) {
  require 0 <= place < world.place_count, last_set(changes, place) is none
  decreases changes.size

  claim if changed(start, limits, changes) is some(last)
      and last.fields[place] is some(:bytes(held)) {
    start.fields[place] == last.fields[place]
      and if held.size == value.size {
        changed(start.with_field(place, :bytes(value)), limits, changes)
          == last.with_field(place, :bytes(value))
      }
  }

  if first_record(changes) is some(first) {
    next = start.after(first)
    a_value_is_carried_through(next, limits, changes[first.size()..], place, value)
    a_change_passes_a_value_by(start, first, place, value)
    same_size_fits_the_same(next, limits, place, value)
  }
}

proof fn a_change_passes_a_value_by(start: World, change: Record, place: Int, value: [u8]) {
  require 0 <= place < world.place_count

  spec next = start.after(change)
  claim if next.fields[place] is some(:bytes(_))
      and place_set_by(change) != place
      and change is not :end_frame(_) {
    start.fields[place] == next.fields[place]
      and start.with_field(place, :bytes(value)).after(change)
        == next.with_field(place, :bytes(value))
  }
}

proof fn same_size_fits_the_same(start: World, limits: SceneLimits, place: Int, value: [u8]) {
  require 0 <= place < world.place_count

  claim if start.fields[place] is some(:bytes(held)) and held.size == value.size {
    start.with_field(place, :bytes(value)).fits(limits) == start.fits(limits)
  }
}
