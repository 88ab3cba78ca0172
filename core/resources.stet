// A scene's resources, and how many fields link to each.

must only panic explicitly

import ./arena { Arena }
import ./chains { Chains, Slot }
import ./refusal { Refusal }
import ./slots { Table }
import ./world { World, number_count, place_count, resource_bytes, resource_count }

// A resource is a suspect if it has been without links during this frame. Suspects are chained by
// `next_suspect`, so that the end of a frame needn't look at the other resources.
type Resource { links: u32 = 0, is_suspect: Bool = false, next_suspect: Slot? = none }

pub type Resources {
  table: Table<Resource>,
  bytes: Arena,
  first_suspect: Slot? = none,
  // What each number holds and how many links it has, which the methods' claims are about.
  pub readonly contents: ProofOnly<List<List<u8>?>>,
  pub readonly links: ProofOnly<List<u32>>,
  suspects: ProofOnly<Chains>,
}
  claim @contents.size == place_count and @links.size == place_count
  claim @bytes.values.size == @table.capacity()
  claim @table.slots.size() == resource_count(@contents)
    and @bytes.held == resource_bytes(@contents)
  claim every number in 0..place_count {
    if @table.slots.get(u64(number)) is some(slot) {
      @contents[number] == @bytes.values[slot] and @links[number] == @table.value_in(slot).links
    } else {
      @contents[number] is none and @links[number] == 0
    }
  }
  claim every slot in 0..@table.capacity() {
    if @table.key_in(slot) is some(key) {
      key < number_count
    } else {
      @bytes.values[slot].is_empty()
    }
  }
  claim @suspects.is_valid()
    and @suspects.firsts == [@first_suspect]
    and @suspects.links.size == @table.capacity()
  claim every slot, link in @suspects.links {
    resource = @table.value_in(slot)
    if @table.key_in(slot) is not none and resource.is_suspect {
      link.chain == 0 and link.next == resource.next_suspect
    } else {
      link.chain is none and (@table.key_in(slot) is none or resource.links > 0)
    }
  }
  claim every method { @has_limits((old self).capacity(), (old @bytes).limit) }

pub fn Resources.new(capacity: u32, byte_limit: u32) -> Resources {
  claim result.has_limits(capacity, byte_limit) and result.is_empty()

  Resources {
    table: Table.new(capacity, Resource {}),
    bytes: Arena.new(capacity, byte_limit),
    contents: proof_only(World.empty().resources),
    links: proof_only(range_list(0, place_count).map(_ => 0)),
    suspects: proof_only(Chains.empty(1, capacity)),
  }
}

pub spec fn Resources.has_limits(self, capacity: u32, byte_limit: u32) -> Bool {
  @capacity() == capacity and @bytes.limit == byte_limit
}

pub spec fn Resources.fit(self, contents: [List<u8>?]) -> Bool {
  resource_count(contents) <= @capacity() and resource_bytes(contents) <= @bytes.limit
}

pub spec fn Resources.is_empty(self) -> Bool {
  every number in 0..place_count { @contents[number] is none and @links[number] == 0 }
}

pub spec fn Resources.slot_of(self, number: u32) -> Slot? { @table.slots.get(number) }

pub spec fn Resources.has_slot(self, slot: Int) -> Bool { @table.key_in(slot) is not none }

pub spec fn Resources.number_in(self, slot: Int) -> Int { @table.key_of(slot) }

// Whether each resource that's in both is in the same slot.
pub spec fn Resources.keeps_slots(self, earlier: Resources) -> Bool {
  every number: u32 {
    @contents[number] is none
      or earlier.contents[number] is none
      or @slot_of(number) == earlier.slot_of(number)
  }
}

pub fn Resources.capacity(self) -> u32 { @table.capacity() }

pub fn Resources.find(self, number: u32) -> Slot? {
  claim result == @slot_of(number) and (result is none) == (@contents[number] is none)

  @table.find(number)
}

pub fn Resources.is_used(self, slot: Slot) -> Bool {
  proved require slot < @capacity()
  claim result == @has_slot(slot)

  @table.is_used(slot)
}

pub fn Resources.number(self, slot: Slot) -> u32 {
  proved require @has_slot(slot)
  claim result == @number_in(slot) and @slot_of(result) == slot

  u32(@table.key(slot))
}

pub fn Resources.get(self, slot: Slot) -> [u8] {
  proved require @has_slot(slot)
  claim @contents[@number_in(slot)] == result

  @bytes.get(slot)
}

pub fn Resources.refusal(self, number: u32, contents: [u8]) -> Refusal? {
  claim (result is none) == @fit(@contents.with_item_at(number, contents))

  slot = @table.find(number)
  if slot is none and @table.is_full() { return :too_many_resources }
  if @bytes.has_room(contents.size, slot) { none } else { :too_many_resource_bytes }
}

pub fn Resources.put(edit self, number: u32, contents: [u8]) {
  proved require @fit(@contents.with_item_at(number, contents))

  claim @contents == (old @contents).with_item_at(number, contents) and @links == old @links
  claim @keeps_slots(old self)

  slot = @table.find(number) else @add(number)
  @bytes.put(slot, contents)
  @contents = proof_only(@contents.with_item_at(number, contents))
}

// Adds a resource that's empty, and has no links yet.
fn Resources.add(edit self, number: u32) -> Slot {
  proved require @contents[number] is none, resource_count(@contents) < @capacity()

  claim @contents == (old @contents).with_item_at(number, some([])) and @links == old @links
  claim @slot_of(number) == result and @keeps_slots(old self)

  slot = @table.insert(number, Resource { is_suspect: true, next_suspect: @first_suspect })
  @first_suspect = slot
  @suspects = proof_only(@suspects.pushed(0, slot))
  @contents = proof_only(@contents.with_item_at(number, some([])))
  slot
}

pub fn Resources.link(edit self, slot: Slot) {
  proved require @has_slot(slot), @links[@number_in(slot)] < u32.max_value()

  spec number = (old self).number_in(slot)
  claim @links == (old @links).with_item_at(number, (old @links)[number] + 1)
  claim @contents == old @contents and @keeps_slots(old self)

  resource = @table.get(slot)
  @table.set(slot, Resource { ..resource, links: resource.links + 1 })
  @links = proof_only(@links.with_item_at(number, resource.links + 1))
}

pub fn Resources.unlink(edit self, slot: Slot) {
  proved require @has_slot(slot), @links[@number_in(slot)] > 0

  spec number = (old self).number_in(slot)
  claim @links == (old @links).with_item_at(number, (old @links)[number] - 1)
  claim @contents == old @contents and @keeps_slots(old self)

  resource = @table.get(slot)
  @links = proof_only(@links.with_item_at(number, resource.links - 1))
  if resource.links > 1 or resource.is_suspect {
    @table.set(slot, Resource { ..resource, links: resource.links - 1 })
  } else {
    @table.set(slot, Resource { is_suspect: true, next_suspect: @first_suspect })
    @first_suspect = slot
    @suspects = proof_only(@suspects.pushed(0, slot))
  }
}

pub fn Resources.forget_unlinked(edit self) {
  claim @links == old @links and @keeps_slots(old self)
  claim every number in 0..place_count {
    @contents[number] == if @links[number] > 0 { (old @contents)[number] } else { none }
  }

  claim terminates

  while @first_suspect is some(slot) {
    invariant every number in 0..place_count {
      @contents[number] == (old @contents)[number]
        or (@links[number] == 0 and @contents[number] is none)
    }

    decreases @suspects.left(@first_suspect)

    @try_suspect(slot)
  }
}

// Takes the first suspect off the chain, and forgets it unless it has gained a link.
fn Resources.try_suspect(edit self, slot: Slot) {
  proved require @first_suspect == slot

  claim @links == old @links and @keeps_slots(old self)
  claim every number in 0..place_count {
    @contents[number] == (old @contents)[number]
      or (@links[number] == 0 and @contents[number] is none)
  }

  claim 0 <= @suspects.left(@first_suspect) < (old @suspects).left(slot)

  resource = @table.get(slot)
  @first_suspect = resource.next_suspect
  @suspects = proof_only(@suspects.without_first(0, slot))
  if resource.links > 0 {
    @table.set(slot, Resource { links: resource.links })
  } else {
    @contents = proof_only(@contents.with_item_at(@table.key_of(slot), none))
    @bytes.erase(slot)
    @table.remove(slot)
  }
}

pub fn Resources.clear(edit self) {
  claim @is_empty()

  @table.clear()
  @bytes.clear()
  @first_suspect = none
  @contents = proof_only(@contents.map(_ => none))
  @links = proof_only(@links.map(_ => 0))
  @suspects = proof_only(Chains.empty(1, @table.capacity()))
}
