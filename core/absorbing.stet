// Takes in repeats and rewrites without spending any history on them.
//
// A repeat is left out. A rewrite is put in the history in place of the field's last set.

part of timeline

// The last set that a field was given, which means nothing unless the field still has its value.
// It's `at` bytes into its frame's changes, if that frame is in the history.
type LastSet { frame: Int = 0, at: Size = 0 }

// The number that the open frame will have when it ends.
fn open_frame(newest: Frame?) -> Int {
  if newest is some(last) { last.number + 1 } else { 0 }
}

// Each field that has a value says whether a set has changed or added it in the frame `open`.
spec fn know_their_frames(
  sets: [LastSet],
  live: Scene,
  set_places: SpecSet<Int>,
  open: Int,
) -> Bool {
  opaque

  every place, content in live.world.fields {
    if content is some(:bytes(_)) {
      live.slot_of(place) is some(slot)
        and slot < sets.size
        and sets[slot].frame <= open
        and (sets[slot].frame == open) == set_places.has(place)
    }
  }
}

// Each of those that has been set knows where its last set is among the open frame's changes.
spec fn know_their_offsets(
  sets: [LastSet],
  live: Scene,
  set_places: SpecSet<Int>,
  changes: [u8],
) -> Bool {
  opaque

  every place, content in live.world.fields {
    if content is some(:bytes(value)) and set_places.has(place) {
      live.slot_of(place) is some(slot)
        and slot < sets.size
        and last_set(changes, place)
          == Extent { at: sets[slot].at, size: record.set_size + value.size }
    }
  }
}

// Whether a good record takes no history.
pub spec fn Timeline.is_free(self, change: Record) -> Bool {
  @keep is :only_changes and (@live.world.repeats(change) or @game().rewrites(change))
}

// Whether the same frames are held as in an earlier state, and the open one takes no more or less.
pub spec fn Timeline.holds_as_much_as(self, earlier: Timeline) -> Bool {
  @reach() == earlier.reach()
    and @history.frames == earlier.history.frames
    and @history.used() == earlier.history.used()
    and @is_overflowing() == earlier.is_overflowing()
}

// Takes in a record that has no refusal, whose encoding is `bytes`, if it needs no room. Returns
// false, and changes nothing, if it has to be added instead.
pub fn Timeline.absorb(edit self, change: Record, bytes: [u8]) -> Bool {
  proved require record.decode(bytes) == change, @game().accepts(@limits(), change)

  claim result == (old self).is_free(change)
  claim if result { @game() == (old self).game().after(change) } else { identical(self, old self) }
  claim @holds_as_much_as(old self)

  if @keep is :every_record { return false }
  match @live.compare(change) {
    :same => true
    :same_size(slot) if @last_sets[slot].frame == open_frame(@newest) => {
      @rewrite(change, bytes, slot)
      true
    }
    :same_size(_) | :different => false
  }
}

fn Timeline.rewrite(edit self, change: Record, bytes: [u8], slot: Slot) {
  proved require record.decode(bytes) == change, @live.world.accepts(@limits(), change)
  proved require @keep is :only_changes, @game().rewrites(change)
  proved require change is :set(object, field, _) and @live.slot_of(place_of(object, field)) == slot

  claim @game() == (old self).game().after(change) and @holds_as_much_as(old self)

  :set(object, field, value) = change else never
  at = @last_sets[slot].at
  proof if not @is_starting_over {
    place = place_of(object, field)
    prove last_set(@history.open, place) == Extent { at, size: bytes.size }
    overwriting_sets_the_field(
      @past[@past.size - 1].world,
      @limits(),
      @history.open,
      at,
      bytes,
      place,
    )
    prove every other in 0..place_count {
      last_set(overwritten(@history.open, at, bytes), other) == last_set(@history.open, other)
    } by {
      overwriting_moves_nothing(@history.open, at, bytes, place, other)
    }
  }

  @live.set(slot, value)
  if not @is_starting_over { @history.overwrite(at, bytes) }
}

// `last_sets` stays true if a set updates the one in its field's slot, and any other change leaves
// them all alone.
proof fn Timeline.last_sets_stay_true(
  self,
  change: Record,
  bytes: [u8],
  live: Scene,
  sets: [LastSet],
) {
  require @keep is :only_changes, record.decode(bytes) == change, change is not :end_frame(_)
  require not @live.world.repeats(change), live.world == @live.world.after(change)
  require live.keeps_slots(@live), bytes.size <= record.max_size
  require if change is :set(object, field, _) {
    live.slot_of(place_of(object, field)) is some(slot)
      and slot < @last_sets.size
      and sets.size == @last_sets.size
      and sets[slot].frame == open_frame(@newest)
      and sets[slot].at == @history.open_size
      and every other in 0..sets.size { other == slot or sets[other] == @last_sets[other] }
  } else {
    sets == @last_sets
  }

  spec set_places = @game().after(change).set_places
  claim know_their_frames(sets, live, set_places, open_frame(@newest))
  claim @is_starting_over or know_their_offsets(sets, live, set_places, @history.open + bytes)

  prove every place, content in live.world.fields {
    if content is some(:bytes(_)) and place_set_by(change) != place {
      @live.world.fields[place] == content
        and live.slot_of(place) is some(slot)
        and @live.slot_of(place) == slot
        and slot < sets.size
        and sets[slot] == @last_sets[slot]
        and set_places.has(place) == @set_places.has(place)
    }
  }

  if not @is_starting_over {
    prove every place in 0..place_count {
      last_set(@history.open + bytes, place)
        == if place_set_by(change) == place {
          Extent { at: @history.open.size, size: bytes.size }
        } else {
          last_set(@history.open, place)
        }
    } by {
      last_set_after_one_more(@past[@past.size - 1].world, @limits(), @history.open, bytes, place)
    }
  }
}
