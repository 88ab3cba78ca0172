// Takes in repeats and rewrites without spending any history on them.
//
// A repeat is left out. A rewrite is put in the history in place of the field's last set.

part of timeline

// The last set that a field was given, which means nothing unless the field still has its value.
// It's `at` bytes into its frame's changes, if that frame is in the history.
type LastSet { frame: Int = 0, at: Size = 0 }

// The number that the open frame will have when it ends.
fn open_frame(newest: Frame?) -> Int {
  if newest is some(last) { last.number + 1 } else { 0 }
}

// Whether a good record takes no history.
pub spec fn Timeline.is_free(self, change: Record) -> Bool {
  @keep is :only_changes and (@live.world.repeats(change) or @game().rewrites(change))
}

// Whether the same frames are held as in an earlier state, and the open one takes no more or less.
pub spec fn Timeline.holds_as_much_as(self, earlier: Timeline) -> Bool {
  @reach() == earlier.reach()
    and @history.frames == earlier.history.frames
    and @history.used() == earlier.history.used()
    and @is_overflowing() == earlier.is_overflowing()
}

// Takes in a record that has no refusal, whose encoding is `bytes`, if it needs no room. Returns
// false, and changes nothing, if it has to be added instead.
pub fn Timeline.absorb(edit self, change: Record, bytes: [u8]) -> Bool {
  proved require record.decode(bytes) == change, @game().accepts(@limits(), change)

  claim result == (old self).is_free(change)
  claim if result { @game() == (old self).game().after(change) } else { identical(self, old self) }
  claim @holds_as_much_as(old self)

  if @keep is :every_record { return false }
  match @live.compare(change) {
    :same => true
    :same_size(slot) if @last_sets[slot].frame == open_frame(@newest) => {
      :set(_, _, value) = change else never
      @live.set(slot, value)
      if not @is_starting_over { @history.overwrite(@last_sets[slot].at, bytes) }
      true
    }
    :same_size(_) | :different => false
  }
}
