// What a stream of records means. The claims measure scenes and clips against this, and none of it
// is built, so it can have a place for every possible number.

import ./record { Record }
import ./scene { SceneLimits }

pub const number_count = 1 << 32
pub const place_count = 1 << 48

pub spec type Content = bytes(List<u8>) | link(u32)

// `objects` and `resources` go by their numbers, and `fields` by `place_of`. The first two are
// longer than they need to be, because the prover runs out of memory trying to build a list of 2^32
// items.
pub spec data World { objects: List<Bool>, fields: List<Content?>, resources: List<List<u8>?> }
  where objects.size == place_count and fields.size == place_count and resources.size == place_count

pub spec fn place_of(object: u32, field: u16) -> Int { Int(field) * number_count + object }

pub spec fn owner_of(place: Int) -> Int { place.floor_mod(number_count) }

pub spec fn World.empty() -> World {
  World {
    fields: range_list(0, place_count).map(_ => none),
    objects: range_list(0, place_count).map(_ => false),
    resources: range_list(0, place_count).map(_ => none),
  }
}

pub spec fn World.field(self, object: u32, field: u16) -> Content? {
  @fields[place_of(object, field)]
}

pub spec fn World.after(self, change: Record) -> World {
  match change {
    :create(object) => @without_fields_of(object).with_object(object, true)
    :set(object, field, value) => @with_field(place_of(object, field), :bytes(value))
    :link(object, field, resource) => @with_field(place_of(object, field), :link(resource))
    :remove(object) => @without_fields_of(object).with_object(object, false)
    :resource(number, contents) => World {
      ..self,
      resources: @resources.with_item_at(number, contents),
    }
    :end_frame(_) => @without_unlinked_resources()
  }
}

pub spec fn World.with_object(self, object: u32, is_there: Bool) -> World {
  World { ..self, objects: @objects.with_item_at(object, is_there) }
}

pub spec fn World.with_field(self, place: Int, content: Content?) -> World {
  require 0 <= place < place_count

  World { ..self, fields: @fields.with_item_at(place, content) }
}

pub spec fn World.without_fields_of(self, object: u32) -> World {
  fields = range_list(0, @fields.size)
    .map(place => if owner_of(place) == object { none } else { @fields[place] })
  World { ..self, fields }
}

pub spec fn World.without_unlinked_resources(self) -> World {
  resources = range_list(0, @resources.size)
    .map(number => if @links_to(number) > 0 { @resources[number] } else { none })
  World { ..self, resources }
}

pub spec fn World.links_to(self, resource: Int) -> Int {
  @fields.count(content => content is some(:link(number)) and number == resource)
}

// Rule 3: there's every resource that a field links to, and no other.
pub spec fn World.has_just_its_resources(self) -> Bool {
  every number, contents in @resources { (contents is not none) == (@links_to(number) > 0) }
}

// A record is good if all that it names is there, and its result is within the limits.
pub spec fn World.accepts(self, limits: SceneLimits, change: Record) -> Bool {
  names_what_is_there = match change {
    :set(object, _, _) | :remove(object) => @objects[object]
    :link(object, _, resource) => @objects[object] and @resources[resource] is not none
    :create(_) | :resource(_, _) | :end_frame(_) => true
  }

  names_what_is_there and @after(change).fits(limits)
}

// Whether a record gives a field or a resource just what it has now.
pub spec fn World.repeats(self, change: Record) -> Bool {
  match change {
    :set(object, field, value) => @field(object, field) == :bytes(value)
    :link(object, field, resource) => @field(object, field) == :link(resource)
    :resource(number, contents) => @resources[number] == contents
    :create(_) | :remove(_) | :end_frame(_) => false
  }
}

// Whether a record is a set that replaces a value of the same length.
pub spec fn World.keeps_size(self, change: Record) -> Bool {
  change is :set(object, field, value)
    and @field(object, field) is some(:bytes(held))
    and held.size == value.size
}

pub spec fn World.fits(self, limits: SceneLimits) -> Bool {
  @objects.count(is_there => is_there) <= limits.objects
    and field_count(@fields) <= limits.fields
    and field_bytes(@fields) <= limits.field_bytes
    and resource_count(@resources) <= limits.resources
    and resource_bytes(@resources) <= limits.resource_bytes
}

pub spec fn field_count(fields: [Content?]) -> Int { fields.count(content => content is not none) }

pub spec fn field_bytes(fields: [Content?]) -> Int {
  fields.sum(content => if content is some(:bytes(bytes)) { bytes.size } else { 0 })
}

pub spec fn resource_count(resources: [List<u8>?]) -> Int {
  resources.count(contents => contents is not none)
}

pub spec fn resource_bytes(resources: [List<u8>?]) -> Int {
  resources.sum(contents => contents?.size else 0)
}

// Whether each value and resource is short enough to be written as a record.
pub spec fn World.can_be_encoded(self) -> Bool {
  (every content in @fields { field_size(content) <= record.max_size })
    and every contents in @resources { resource_size(contents) <= record.max_size }
}

// The size of the records that build this world from an empty one.
pub spec fn World.encoded_size(self) -> Int {
  record.create_size * @objects.count(is_there => is_there)
    + @fields.sum(content => field_size(content))
    + @resources.sum(contents => resource_size(contents))
}

spec fn field_size(content: Content?) -> Int {
  match content {
    some(:bytes(bytes)) => record.set_size + bytes.size
    some(:link(_)) => record.link_size
    none => 0
  }
}

spec fn resource_size(contents: List<u8>?) -> Int {
  if contents is some(bytes) { record.resource_size + bytes.size } else { 0 }
}

// Whether a record names only what's there, and adds something without replacing anything.
pub spec fn World.gains(self, change: Record) -> Bool {
  match change {
    :create(object) => not @objects[object] and @without_fields_of(object) == self
    :set(object, field, _) => @objects[object] and @field(object, field) is none
    :link(object, field, resource) =>
      @objects[object] and @field(object, field) is none and @resources[resource] is not none
    :resource(number, _) => @resources[number] is none
    :remove(_) | :end_frame(_) => false
  }
}

pub proof fn accepted_record_is_short(world: World, limits: SceneLimits, change: Record) {
  require world.accepts(limits, change)

  claim change.size() <= limits.longest_record()

  if change is :set(object, field, value) {
    prove value.size <= field_bytes(world.after(change).fields)
  }
}

pub proof fn gain_adds_its_size(world: World, change: Record) {
  require world.gains(change)

  claim world.after(change).encoded_size() == world.encoded_size() + change.size()
}

pub proof fn part_is_smaller(part: World, whole: World) {
  require every i in 0..place_count { not part.objects[i] or whole.objects[i] }
  require every i in 0..place_count { part.fields[i] is none or part.fields[i] == whole.fields[i] }
  require every i in 0..place_count {
    part.resources[i] is none or part.resources[i] == whole.resources[i]
  }

  claim every limits: SceneLimits { not whole.fits(limits) or part.fits(limits) }
  claim part.encoded_size() <= whole.encoded_size()
}

pub proof fn size_is_limited(world: World, limits: SceneLimits) {
  require world.fits(limits)

  claim 0 <= world.encoded_size()
    and world.encoded_size() + record.end_frame_size <= limits.largest_scene()
}

pub proof fn change_adds_at_most_its_size(world: World, change: Record) {
  claim world.after(change).encoded_size() <= world.encoded_size() + change.size()

  if change is :create(object) | :remove(object) {
    part_is_smaller(world.without_fields_of(object), world)
  }

  part_is_smaller(world.without_unlinked_resources(), world)
}

pub proof fn size_limits_contents(world: World) {
  claim record.create_size * world.objects.count(is_there => is_there)
      + record.set_size * field_count(world.fields)
      + field_bytes(world.fields)
      + record.resource_size * resource_count(world.resources)
      + resource_bytes(world.resources)
    <= world.encoded_size()
  claim field_bytes(world.fields) >= 0 and resource_bytes(world.resources) >= 0
}
