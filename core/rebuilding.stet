// Turns a scene back into the records that build it, to copy it or to begin a clip.

part of scene

// A scene's parts are the slots of its resources, then of its objects, and then of its fields.
fn Scene.part_count(self) -> Size {
  Int(@resources.capacity()) + @objects.capacity() + @fields.capacity()
}

// The world that the first `count` parts make.
spec fn Scene.built(self, count: Int) -> World {
  opaque

  object_count = count - @limits.resources
  field_count = object_count - @limits.objects
  places = range_list(0, @world.fields.size)
  World {
    resources: places.map(
      number => if number < number_count
          and @resources.slot_of(u32(number)) is some(slot)
          and slot < count {
        @world.resources[number]
      } else {
        none
      }
    ),
    objects: places.map(
      number => @objects.slots.get(u64(number)) is some(slot) and slot < object_count
    ),
    fields: places.map(
      place => if @fields.slots.get(u64(place)) is some(slot) and slot < field_count {
        @world.fields[place]
      } else {
        none
      }
    ),
  }
}

proof fn Scene.is_built_from_its_parts(self) {
  claim @built(0) == World.empty() and @built(@part_count()) == @world
  claim World.empty().encoded_size() == 0
}

proof fn Scene.has_room_for_its_parts(self, count: Int) {
  claim @built(count).fits(@limits) and @built(count).encoded_size() <= @world.encoded_size()

  part_is_smaller(@built(count), @world)
}

// Whether a record takes the building from one part to the next, by adding something new.
spec fn Scene.is_part(self, index: Int, change: Record) -> Bool {
  @built(index).gains(change)
    and @built(index).after(change) == @built(index + 1)
    and change.size() <= record.max_size
}

// Returns the record that adds a part, unless its slot is free.
fn Scene.part(self, index: Size) -> Record? {
  proved require index < @part_count()

  claim if result is some(change) {
    @built(index).accepts(@limits, change)
      and change is not :end_frame(_)
      and change.size() <= record.max_size
      and @built(index + 1) == @built(index).after(change)
      and @built(index + 1).encoded_size() == @built(index).encoded_size() + change.size()
  } else {
    @built(index + 1) == @built(index)
  }

  object_slot = index - @resources.capacity()
  field_slot = object_slot - @objects.capacity()
  part = if object_slot < 0 {
    @resource_part(Slot(index))
  } else if field_slot < 0 {
    @object_part(Slot(object_slot))
  } else {
    @field_part(Slot(field_slot))
  }

  proof @has_room_for_its_parts(index + 1)
  proof if part is some(change) { gain_adds_its_size(@built(index), change) }
  part
}

fn Scene.resource_part(self, slot: Slot) -> Record? {
  proved require slot < @limits.resources
  claim if result is some(change) {
    @is_part(slot, change)
  } else {
    @built(slot + 1) == @built(slot)
  }

  proof {
    unfold @built(slot)
    unfold @built(slot + 1)
  }

  if not @resources.is_used(slot) { return none }
  :resource(@resources.number(slot), @resources.get(slot))
}

fn Scene.object_part(self, slot: Slot) -> Record? {
  spec index = @limits.resources + slot
  proved require slot < @limits.objects
  claim if result is some(change) {
    @is_part(index, change)
  } else {
    @built(index + 1) == @built(index)
  }

  proof {
    unfold @built(index)
    unfold @built(index + 1)
  }

  if not @objects.is_used(slot) { return none }
  prove @built(index).without_fields_of(u32(@objects.key_of(slot))) == @built(index)
  :create(u32(@objects.key(slot)))
}

fn Scene.field_part(self, slot: Slot) -> Record? {
  spec index = @limits.resources + @limits.objects + slot
  proved require slot < @limits.fields
  claim if result is some(change) {
    @is_part(index, change)
  } else {
    @built(index + 1) == @built(index)
  }

  proof {
    unfold @built(index)
    unfold @built(index + 1)
  }

  if not @fields.is_used(slot) { return none }
  key = @fields.key(slot)
  (object, field) = (u32.wrap(key), field_number(key))
  prove place_of(object, field) == key and owner_of(key) == object
  prove @built(index).objects[object]
  prove @built(index + 1) == @built(index).with_field(key, @world.fields[key])
  match @value_in(slot) {
    :bytes(bytes) => :set(object, field, bytes)
    :link(resource) => :link(object, field, resource)
  }
}

// Takes on the contents of a scene that has the same limits.
pub fn Scene.copy_from(edit self, other: Scene) {
  proved require @limits == other.limits
  claim @world == other.world

  proof other.is_built_from_its_parts()
  @clear()
  for index in 0..other.part_count() {
    invariant @limits == other.limits and @world == other.built(index)

    if other.part(index) is some(change) { @apply(change) }
  }
}

// The size of the records that `encode` writes.
pub fn Scene.encoded_size(self) -> Size {
  claim result == @world.encoded_size()
    and result + record.end_frame_size <= @limits.largest_scene()

  proof @is_built_from_its_parts()
  proof @stays_within_limits()
  proof size_is_limited(@world, @limits)
  var size: Size = 0
  for index in 0..@part_count() {
    invariant size == @built(index).encoded_size()

    proof @has_room_for_its_parts(index + 1)
    if @part(index) is some(change) { size += change.size() }
  }

  size
}

// Writes the records that would build this scene from an empty one, apart from the frame's end, at
// the start of `out`, and returns their size.
pub fn Scene.encode(self, edit out: [u8]) -> Size {
  proved require out.size >= @world.encoded_size()

  claim result == @world.encoded_size()
  claim changed(World.empty(), @limits, out[..result]) == @world

  proof @is_built_from_its_parts()
  var at: Size = 0
  for index in 0..@part_count() {
    invariant at == @built(index).encoded_size() and at <= out.size
    invariant changed(World.empty(), @limits, out[..at]) == @built(index)

    proof @has_room_for_its_parts(index + 1)
    change = @part(index) else continue
    end = at + change.size()
    spec earlier = out[..at]
    change.encode(edit out[at..end])
    prove out[..end] == earlier + out[at..end]
    proof one_more_change(World.empty(), @limits, earlier, out[at..end])
    at = end
  }

  at
}
