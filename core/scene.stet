// The objects, fields and resources of one moment, in fixed memory.

must only panic explicitly

part rebuilding

import ./arena { Arena }
import ./chains { Chains, Slot }
import ./playback { changed, one_more_change }
import ./record { Record }
import ./refusal { Refusal }
import ./resources { Resources }
import ./slots { Table }
import ./world {
  Content, World, field_bytes, field_count, gain_adds_its_size, number_count, owner_of,
  part_is_smaller, place_count, place_of, size_is_limited,
}

// The most that a scene can hold at once.
pub data SceneLimits {
  objects: u32,
  // The fields of all objects together.
  fields: u32,
  // The total size of those fields' values. A link to a resource takes none of it.
  field_bytes: u32,
  resources: u32,
  // The total size of those resources' contents.
  resource_bytes: u32,
}

// No record that's longer than this could be applied.
pub fn SceneLimits.longest_record(self) -> Size {
  longest_set = record.set_size + Int(@field_bytes)
  max(record.link_size, max(longest_set, record.resource_size + Int(@resource_bytes)))
}

// The records that build a scene never add up to more than this.
pub fn SceneLimits.largest_scene(self) -> Size {
  objects = Int(@objects) * record.create_size
  fields = Int(@fields) * record.link_size + @field_bytes
  resources = Int(@resources) * record.resource_size + @resource_bytes
  objects + fields + resources + record.end_frame_size
}

// What a field holds, which is either the game's own bytes or the number of a resource.
pub type Value = bytes([u8]) | link(u32)

pub spec fn Value.content(self) -> Content {
  match self {
    :bytes(bytes) => :bytes(bytes)
    :link(resource) => :link(resource)
  }
}

// How a record compares with what it would replace.
pub type Likeness =
  // It gives a field or a resource just what it has now.
  | same
  // It's a set, and the field in this slot has other bytes of the same length.
  | same_size(Slot)
  | different

type Object { first_field: Slot? = none }

// `next` chains the fields of one object. A field that links to a resource has no bytes.
type Field { next: Slot? = none, link: Slot? = none }

pub type Scene {
  objects: Table<Object>,
  fields: Table<Field>,
  field_bytes: Arena,
  resources: Resources,
  // What the scene holds, which its methods' claims are about.
  pub readonly world: ProofOnly<World>,
  pub readonly limits: ProofOnly<SceneLimits>,
  // There's a chain of fields for each of the objects' slots.
  owners: ProofOnly<Chains>,
}
  claim @objects.capacity() == @limits.objects and @fields.capacity() == @limits.fields
  claim @field_bytes.values.size == @limits.fields and @field_bytes.limit == @limits.field_bytes
  claim @resources.has_limits(@limits.resources, @limits.resource_bytes)
  claim @objects.slots.size() == @world.objects.count(is_there => is_there)
  claim @fields.slots.size() == field_count(@world.fields)
    and @field_bytes.held == field_bytes(@world.fields)
  claim every key: u64 {
    @objects.slots.has(key) == (key < place_count and @world.objects[key])
  }
  claim every key: u64 {
    @fields.slots.has(key) == (key < place_count and @world.fields[key] is not none)
  }
  claim every number in number_count..place_count { not @world.objects[number] }
  claim @resources.contents == @world.resources
  claim every number in 0..place_count { @resources.links[number] == @world.links_to(number) }
  claim hold_contents(@fields, @field_bytes, @resources, @world.fields)
  claim are_owned(@fields, @objects, @owners)
  claim @world.can_be_encoded()
  claim every method { @limits == old @limits }

// Each field has the bytes or the link that `contents` says, and a free slot has no bytes.
spec fn hold_contents(
  fields: Table<Field>,
  bytes: Arena,
  resources: Resources,
  contents: [Content?],
) -> Bool {
  opaque

  bytes.values.size == fields.capacity() and every slot, value in bytes.values {
    link = fields.value_in(slot).link
    if fields.key_in(slot) is some(place) {
      place < contents.size and match contents[place] {
        some(:bytes(held)) => link is none and value == held
        some(:link(number)) =>
          link is not none and link == resources.slot_of(number) and value.is_empty()
        none => false
      }
    } else {
      value.is_empty()
    }
  }
}

// Each field belongs to an object that's there, and is in that object's chain.
spec fn are_owned(fields: Table<Field>, objects: Table<Object>, owners: Chains) -> Bool {
  opaque

  owners.is_valid()
    and owners.firsts.size == objects.capacity()
    and owners.links.size == fields.capacity()
    and (every slot, first in owners.firsts {
      first == if objects.key_in(slot) is none { none } else { objects.value_in(slot).first_field }
    })
    and every slot, link in owners.links {
      if fields.key_in(slot) is some(place) {
        objects.slots.get(u64(owner_of(place))) is some(owner)
          and link.chain == Int(owner)
          and link.next == fields.value_in(slot).next
      } else {
        link.chain is none
      }
    }
}

pub fn Scene.new(limits: SceneLimits) -> Scene {
  claim result.world == World.empty() and result.limits == limits

  Scene {
    objects: Table.new(limits.objects, Object {}),
    fields: Table.new(limits.fields, Field {}),
    field_bytes: Arena.new(limits.fields, limits.field_bytes),
    resources: Resources.new(limits.resources, limits.resource_bytes),
    world: proof_only(World.empty()),
    limits: proof_only(limits),
    owners: proof_only(Chains.empty(limits.objects, limits.fields)),
  }
}

// The object is in the low bits, since a table is fastest on keys that follow one another.
fn field_key(object: u32, field: u16) -> u64 {
  claim result == place_of(object, field)

  (u64(field) << 32) | u64(object)
}

fn field_number(key: u64) -> u16 {
  proved require key < place_count

  u16(key >> 32)
}

pub spec fn Scene.slot_of(self, place: Int) -> Slot? {
  if 0 <= place < place_count { @fields.slots.get(u64(place)) } else { none }
}

// Whether each field that's in both scenes is in the same slot.
pub spec fn Scene.keeps_slots(self, earlier: Scene) -> Bool {
  every key: u64 {
    if @fields.slots.get(key) is some(slot) and earlier.fields.slots.get(key) is some(was) {
      slot == was
    }
  }
}

pub fn Scene.has_object(self, object: u32) -> Bool {
  claim result == @world.objects[object]

  @objects.find(object) is not none
}

pub fn Scene.value(self, object: u32, field: u16) -> Value? {
  claim @world.field(object, field) == if result is some(value) { value.content() } else { none }

  @value_in(try @fields.find(field_key(object, field)))
}

pub fn Scene.resource(self, number: u32) -> [u8]? {
  claim result == @world.resources[number]

  @resources.get(try @resources.find(number))
}

fn Scene.value_in(self, slot: Slot) -> Value {
  proved require @fields.key_in(slot) is not none
  claim @world.fields[@fields.key_of(slot)] == result.content()

  if @fields.get(slot).link is some(resource) {
    :link(@resources.number(resource))
  } else {
    :bytes(@field_bytes.get(slot))
  }
}

// Compares a record with what it would replace.
pub fn Scene.compare(self, change: Record) -> Likeness {
  claim (result is :same) == @world.repeats(change)
  claim if result is :same { @world.after(change) == @world }
  claim if result is not :same { (result is :same_size(_)) == @world.keeps_size(change) }
  claim if result is :same_size(slot) {
    change is :set(object, field, _) and @slot_of(place_of(object, field)) == slot
  }

  is_same = match change {
    :set(object, field, value) => {
      slot = @fields.find(field_key(object, field)) else return :different
      :bytes(held) = @value_in(slot) else return :different
      if held.size != value.size { return :different }
      return if held == value { :same } else { :same_size(slot) }
    }
    :link(object, field, resource) => @value(object, field) == :link(resource)
    :resource(resource, contents) => @resource(resource) == contents
    :create(_) | :remove(_) | :end_frame(_) => false
  }

  if is_same { :same } else { :different }
}

// Returns the reason that a record can't be applied, if there is one.
pub fn Scene.refusal(self, change: Record) -> Refusal? {
  claim (result is none) == @world.accepts(@limits, change)

  proof @stays_within_limits()
  match change {
    :create(object) => if @objects.is_full() and not @has_object(object) {
      :too_many_objects
    } else {
      none
    }
    :set(object, field, value) => @field_refusal(object, field, value.size)
    :link(object, field, resource) => @field_refusal(object, field, 0)
      else if @resources.find(resource) is none { :unknown_resource } else { none }
    :remove(object) => if @has_object(object) { none } else { :unknown_object }
    :resource(resource, contents) => @resources.refusal(resource, contents)
    :end_frame(_) => none
  }
}

pub proof fn Scene.stays_within_limits(self) {
  claim @world.fits(@limits)
  claim every object: u32 { @world.without_fields_of(object).fits(@limits) }
  claim @world.without_unlinked_resources().fits(@limits)
}

fn Scene.field_refusal(self, object: u32, field: u16, size: Size) -> Refusal? {
  slot = @fields.find(field_key(object, field))
  if slot is none {
    if not @has_object(object) { return :unknown_object }
    if @fields.is_full() { return :too_many_fields }
  }

  if @field_bytes.has_room(size, slot) { none } else { :too_many_field_bytes }
}

// Applies a record that has no refusal.
pub fn Scene.apply(edit self, change: Record) {
  proved require @world.accepts(@limits, change), change.size() <= record.max_size
  claim @world == (old @world).after(change) and @keeps_slots(old self)
  claim if change is :end_frame(_) { @world.has_just_its_resources() }

  match change {
    :create(object) => @create(object)
    :set(object, field, value) => _ = @apply_set(object, field, value)
    :link(object, field, resource) => @link(@blank_field(object, field), resource)
    :remove(object) => @remove(object)
    :resource(resource, contents) => {
      @resources.put(resource, contents)
      @world = proof_only(@world.after(change))
    }
    :end_frame(_) => @forget_unlinked_resources()
  }
}

// Applies a set that has no refusal, and returns its field's slot.
pub inline fn Scene.apply_set(edit self, object: u32, field: u16, value: [u8]) -> Slot {
  proved require @world.accepts(@limits, :set(object, field, value))
  proved require record.set_size + value.size <= record.max_size
  claim @world == (old @world).after(:set(object, field, value))
  claim @slot_of(place_of(object, field)) == result and result < @limits.fields
  claim @keeps_slots(old self)

  slot = @blank_field(object, field)
  @set(slot, value)
  slot
}

fn Scene.forget_unlinked_resources(edit self) {
  claim @world == (old @world).without_unlinked_resources() and @world.has_just_its_resources()

  prove every content in @world.fields {
    if content is some(:link(number)) { @world.links_to(number) > 0 }
  }

  @resources.forget_unlinked()
  @world = proof_only(@world.without_unlinked_resources())
}

fn Scene.create(edit self, object: u32) {
  proved require @world.objects[object] or @objects.slots.size() < @limits.objects
  claim @world == (old @world).without_fields_of(object).with_object(object, true)
  claim @keeps_slots(old self)

  if @objects.find(object) is some(earlier) {
    @remove_fields(earlier, object)
  } else {
    prove @world.without_fields_of(object) == @world
    _ = @objects.insert(object, Object {})
  }

  @world = proof_only(@world.with_object(object, true))
}

fn Scene.remove(edit self, object: u32) {
  proved require @world.objects[object]
  claim @world == (old @world).without_fields_of(object).with_object(object, false)
  claim @keeps_slots(old self)

  slot = @objects.find(object) else never
  @remove_fields(slot, object)
  @objects.remove(slot)
  @world = proof_only(@world.with_object(object, false))
}

// Returns a field's slot, which is added if it's new, and has no link. Left to itself, the compiler
// makes this a call, which slows every set.
inline fn Scene.blank_field(edit self, object: u32, field: u16) -> Slot {
  spec place = place_of(object, field)
  proved require @world.objects[object]
  proved require @world.fields[place] is not none or @fields.slots.size() < @limits.fields

  claim @fields.key_in(result) == place and @keeps_slots(old self)
  claim @world == (old @world).with_field(
    place,
    if (old @world).fields[place] is some(:bytes(bytes)) { :bytes(bytes) } else { :bytes([]) },
  )

  key = field_key(object, field)
  if @fields.find(key) is some(slot) {
    @unlink(slot)
    return slot
  }

  owner = @objects.find(object) else never
  slot = @fields.insert(key, Field { next: @objects.get(owner).first_field })
  @objects.set(owner, Object { first_field: slot })
  @owners = proof_only(@owners.pushed(owner, slot))
  @world = proof_only(@world.with_field(place, :bytes([])))
  slot
}

// Gives new bytes to a field that has some.
pub fn Scene.set(edit self, slot: Slot, value: [u8]) {
  proved require record.set_size + value.size <= record.max_size
  proved require @fields.key_in(slot) is some(place)
    and @world.fields[place] is some(:bytes(bytes))
    and @field_bytes.held - bytes.size + value.size <= @limits.field_bytes
  claim @world == (old @world).with_field((old @fields).key_of(slot), :bytes(value))

  @field_bytes.put(slot, value)
  @world = proof_only(@world.with_field(@fields.key_of(slot), :bytes(value)))
}

fn Scene.link(edit self, slot: Slot, resource: u32) {
  proved require @fields.key_in(slot) is some(place) and @world.fields[place] is some(:bytes(_))
  proved require @world.resources[resource] is not none
  claim @world == (old @world).with_field((old @fields).key_of(slot), :link(resource))

  target = @resources.find(resource) else never
  @world = proof_only(@world.with_field(@fields.key_of(slot), :link(resource)))
  prove @world.links_to(resource) <= field_count(@world.fields)
  @field_bytes.erase(slot)
  @fields.set(slot, Field { ..@fields.get(slot), link: target })
  @resources.link(target)
}

// If a field is a link, this gives it an empty value instead.
fn Scene.unlink(edit self, slot: Slot) {
  proved require @fields.key_in(slot) is not none

  spec place = (old @fields).key_of(slot)
  claim @world == (old @world).with_field(
    place,
    if (old @world).fields[place] is some(:bytes(bytes)) { :bytes(bytes) } else { :bytes([]) },
  )
  claim identical(@fields.slots, old @fields.slots)
    and identical(@objects, old @objects)
    and @owners == old @owners

  field = @fields.get(slot)
  resource = field.link else return
  @fields.set(slot, Field { next: field.next })
  @resources.unlink(resource)
  @world = proof_only(@world.with_field(place, :bytes([])))
}

fn Scene.remove_fields(edit self, owner: Slot, object: u32) {
  proved require @objects.slots.get(object) == owner
  claim @world == (old @world).without_fields_of(object)
    and identical(@objects.slots, old @objects.slots)
  claim @owners.firsts[owner] is none and @keeps_slots(old self)
  claim terminates

  while @objects.get(owner).first_field is some(slot) {
    invariant @world.objects == (old @world).objects and @world.resources == (old @world).resources
    invariant every place, content in @world.fields {
      owner_of(place) == object or content == (old @world).fields[place]
    }

    decreases @fields.slots.size()

    proof @owns(owner, object)
    @remove_first_field(owner, slot)
  }

  proof @owns(owner, object)
}

// An object's chain has its fields, and no others.
proof fn Scene.owns(self, owner: Slot, object: u32) {
  require @objects.slots.get(object) == owner

  claim @owners.is_valid()
    and owner < @owners.firsts.size
    and @owners.firsts[owner] == @objects.value_in(owner).first_field
  claim @owners.links.size == @fields.capacity()
  claim every slot in 0..@fields.capacity() {
    @owners.has(owner, slot) == (@fields.key_in(slot) is some(place) and owner_of(place) == object)
  }

  claim if @owners.firsts[owner] is none {
    every place, content in @world.fields { owner_of(place) != object or content is none }
  }
}

fn Scene.remove_first_field(edit self, owner: Slot, slot: Slot) {
  proved require owner < @owners.firsts.size, @owners.firsts[owner] == slot

  claim @world == (old @world).with_field((old @fields).key_of(slot), none)
  claim identical(@objects.slots, old @objects.slots)
  claim @keeps_slots(old self)
  claim 0 <= @fields.slots.size() < old @fields.slots.size()

  @unlink(slot)
  @objects.set(owner, Object { first_field: @fields.get(slot).next })
  @world = proof_only(@world.with_field(@fields.key_of(slot), none))
  @owners = proof_only(@owners.without_first(owner, slot))
  @field_bytes.erase(slot)
  @fields.remove(slot)
}

// These three list the numbers that are in use, in no particular order.
pub fn Scene.resource_numbers(self) -> List<u32> {
  claim every number: u32 { result.has(number) == (@world.resources[number] is not none) }

  var numbers = List<u32>()
  for slot in 0..@resources.capacity() {
    invariant every number: u32 {
      numbers.has(number) == (@resources.slot_of(number) is some(at) and at < slot)
    }

    if @resources.is_used(slot) { numbers.push(@resources.number(slot)) }
  }

  numbers
}

pub fn Scene.object_numbers(self) -> List<u32> {
  claim every number: u32 { result.has(number) == @world.objects[number] }

  var numbers = List<u32>()
  for slot in 0..@objects.capacity() {
    invariant every number: u32 {
      numbers.has(number) == (@objects.slots.get(number) is some(at) and at < slot)
    }

    if @objects.is_used(slot) { numbers.push(u32(@objects.key(slot))) }
  }

  numbers
}

pub fn Scene.field_numbers(self, object: u32) -> List<u16> {
  claim every number: u16 {
    result.has(number) == (@world.field(object, number) is not none)
  }

  var numbers = List<u16>()
  owner = @objects.find(object) else return numbers
  proof @owns(owner, object)
  var next = @objects.get(owner).first_field
  while next is some(slot) {
    invariant if next is some(at) { @owners.has(owner, at) }
    invariant every number: u16 {
      numbers.has(number)
        == (@fields.slots.get(u64(place_of(object, number))) is some(at)
          and not @owners.reaches(next, at))
    }

    decreases @owners.left(next)

    number = field_number(@fields.key(slot))
    prove place_of(object, number) == @fields.key_of(slot)
    prove every other: u16 {
      if @fields.slots.get(u64(place_of(object, other))) is some(at) { @owners.has(owner, at) }
    }

    numbers.push(number)
    next = @fields.get(slot).next
  }

  numbers
}

pub fn Scene.clear(edit self) {
  claim @world == World.empty()

  @objects.clear()
  @fields.clear()
  @field_bytes.clear()
  @resources.clear()
  @world = proof_only(World.empty())
  @owners = proof_only(Chains.empty(@limits.objects, @limits.fields))
}
