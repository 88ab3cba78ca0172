// The objects, fields and resources of one moment, in fixed memory.

import ./arena { Arena }
import ./chains { Slot }
import ./record { Record }
import ./refusal { Refusal }
import ./slots { Table }

// The most that a scene can hold at once.
pub data SceneLimits {
  objects: u32,
  // The fields of all objects together.
  fields: u32,
  // The total size of those fields' values. A link to a resource takes none of it.
  field_bytes: u32,
  resources: u32,
  // The total size of those resources' contents.
  resource_bytes: u32,
}

// No record that's longer than this could be applied.
pub fn SceneLimits.longest_record(self) -> Size {
  longest_set = record.set_size + Int(@field_bytes)
  max(record.link_size, max(longest_set, record.resource_size + Int(@resource_bytes)))
}

// The records that build a scene never add up to more than this.
pub fn SceneLimits.largest_scene(self) -> Size {
  objects = Int(@objects) * record.create_size
  fields = Int(@fields) * record.link_size + @field_bytes
  resources = Int(@resources) * record.resource_size + @resource_bytes
  objects + fields + resources + record.end_frame_size
}

// What a field holds, which is either the game's own bytes or the number of a resource.
pub type Value = bytes([u8]) | link(u32)

type Object { first_field: Slot? = none }

// `next` chains the fields of one object. A field that links to a resource has no bytes.
type Field { next: Slot? = none, link: Slot? = none }

// A resource is a suspect if it has been without links during this frame. Suspects are chained by
// `next_suspect`, so that the end of a frame needn't look at the other resources.
type Resource { links: Size = 0, is_suspect: Bool = false, next_suspect: Slot? = none }

pub type Scene {
  objects: Table<Object>,
  fields: Table<Field>,
  field_bytes: Arena,
  resources: Table<Resource>,
  resource_bytes: Arena,
  first_suspect: Slot? = none,
}

pub fn Scene.new(limits: SceneLimits) -> Scene {
  Scene {
    objects: Table.new(limits.objects, Object {}),
    fields: Table.new(limits.fields, Field {}),
    field_bytes: Arena.new(limits.fields, limits.field_bytes),
    resources: Table.new(limits.resources, Resource {}),
    resource_bytes: Arena.new(limits.resources, limits.resource_bytes),
  }
}

// The object is in the low bits, since a table is fastest on keys that follow one another.
fn field_key(object: u32, field: u16) -> u64 { (u64(field) << 32) | u64(object) }

fn field_number(key: u64) -> u16 { u16(key >> 32) }

pub fn Scene.has_object(self, object: u32) -> Bool { @objects.find(object) is not none }

pub fn Scene.value(self, object: u32, field: u16) -> Value? {
  @value_in(try @fields.find(field_key(object, field)))
}

pub fn Scene.resource(self, number: u32) -> [u8]? {
  @resource_bytes.get(try @resources.find(number))
}

fn Scene.value_in(self, slot: Slot) -> Value {
  if @fields.get(slot).link is some(resource) {
    :link(u32(@resources.key(resource)))
  } else {
    :bytes(@field_bytes.get(slot))
  }
}

// Returns the reason that a record can't be applied, if there is one. It depends only on what the
// scene holds, so a scene with the same limits and contents gives the same answer.
pub fn Scene.refusal(self, change: Record) -> Refusal? {
  match change {
    :create(object) => if @objects.is_full() and not @has_object(object) {
      :too_many_objects
    } else {
      none
    }
    :set(object, field, value) => @field_refusal(object, field, value.size)
    :link(object, field, resource) => @field_refusal(object, field, 0)
      else if @resources.find(resource) is none { :unknown_resource } else { none }
    :remove(object) => if @has_object(object) { none } else { :unknown_object }
    :resource(resource, contents) => @resource_refusal(resource, contents.size)
    :end_frame(_) => none
  }
}

fn Scene.field_refusal(self, object: u32, field: u16, size: Size) -> Refusal? {
  slot = @fields.find(field_key(object, field))
  if slot is none {
    if not @has_object(object) { return :unknown_object }
    if @fields.is_full() { return :too_many_fields }
  }

  if @field_bytes.has_room(size, slot) { none } else { :too_many_field_bytes }
}

fn Scene.resource_refusal(self, resource: u32, size: Size) -> Refusal? {
  slot = @resources.find(resource)
  if slot is none and @resources.is_full() { return :too_many_resources }
  if @resource_bytes.has_room(size, slot) { none } else { :too_many_resource_bytes }
}

// Applies a record that has no refusal.
pub fn Scene.apply(edit self, change: Record) {
  match change {
    :create(object) => {
      if @objects.find(object) is some(earlier) { @remove_object(earlier) }
      _ = @objects.insert(object, Object {})
    }
    :set(object, field, value) => {
      slot = @find_or_add_field(object, field)
      @unlink(slot)
      @field_bytes.put(slot, value)
    }
    :link(object, field, resource) => {
      target = @resources.find(resource) else panic("a link to an unknown resource is refused")
      slot = @find_or_add_field(object, field)
      @unlink(slot)
      @field_bytes.erase(slot)
      @fields.set(slot, Field { ..@fields.get(slot), link: target })
      linked = @resources.get(target)
      @resources.set(target, Resource { ..linked, links: linked.links + 1 })
    }
    :remove(object) =>
      @remove_object(@objects.find(object) else panic("removing an unknown object is refused"))
    :resource(resource, contents) => {
      slot = @resources.find(resource) else @resources.insert(resource, Resource {})
      @resource_bytes.put(slot, contents)
      @suspect_if_unlinked(slot)
    }
    :end_frame(_) => @forget_unlinked_resources()
  }
}

fn Scene.find_or_add_field(edit self, object: u32, field: u16) -> Slot {
  key = field_key(object, field)
  if @fields.find(key) is some(slot) { return slot }

  owner = @objects.find(object) else panic("a change to an unknown object is refused")
  slot = @fields.insert(key, Field { next: @objects.get(owner).first_field })
  @objects.set(owner, Object { first_field: slot })
  slot
}

fn Scene.remove_object(edit self, object: Slot) {
  var next = @objects.get(object).first_field
  while next is some(field) {
    next = @fields.get(field).next
    @unlink(field)
    @field_bytes.erase(field)
    @fields.remove(field)
  }

  @objects.remove(object)
}

fn Scene.unlink(edit self, field: Slot) {
  resource = @fields.get(field).link else return
  @fields.set(field, Field { ..@fields.get(field), link: none })
  linked = @resources.get(resource)
  @resources.set(resource, Resource { ..linked, links: linked.links - 1 })
  @suspect_if_unlinked(resource)
}

fn Scene.suspect_if_unlinked(edit self, slot: Slot) {
  resource = @resources.get(slot)
  if resource.links > 0 or resource.is_suspect { return }
  @resources.set(slot, Resource { is_suspect: true, next_suspect: @first_suspect })
  @first_suspect = slot
}

fn Scene.forget_unlinked_resources(edit self) {
  while @first_suspect is some(slot) {
    @first_suspect = @resources.get(slot).next_suspect
    @resources.set(slot, Resource { links: @resources.get(slot).links })
    if @resources.get(slot).links == 0 {
      @resource_bytes.erase(slot)
      @resources.remove(slot)
    }
  }
}

// Visits the records that would build this scene from an empty one, apart from the frame's end.
pub fn Scene.each_record(self, visit: fn(Record)) {
  @each_resource((resource, contents) => visit(:resource(resource, contents)))
  @each_object(object => {
    visit(:create(object))
    @each_field(object, (field, value) => visit(match value {
      :bytes(bytes) => :set(object, field, bytes)
      :link(resource) => :link(object, field, resource)
    }))
  })
}

pub fn Scene.each_resource(self, visit: fn(u32, [u8])) {
  @resources.each(slot => visit(u32(@resources.key(slot)), @resource_bytes.get(slot)))
}

pub fn Scene.each_object(self, visit: fn(u32)) {
  @objects.each(slot => visit(u32(@objects.key(slot))))
}

pub fn Scene.each_field(self, object: u32, visit: fn(u16, Value)) {
  owner = @objects.find(object) else return
  var next = @objects.get(owner).first_field
  while next is some(slot) {
    visit(field_number(@fields.key(slot)), @value_in(slot))
    next = @fields.get(slot).next
  }
}

pub fn Scene.clear(edit self) {
  @objects.clear()
  @fields.clear()
  @field_bytes.clear()
  @resources.clear()
  @resource_bytes.clear()
  @first_suspect = none
}

// Takes on the contents of a scene that has the same limits.
pub fn Scene.copy_from(edit self, other: Scene) {
  @clear()
  other.each_record(change => @apply(change))
}
