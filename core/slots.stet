// A hash table of a fixed capacity. An entry keeps its slot until it's removed, so others can refer
// to it by that.

import splitmix
import ./memory

pub type Slot = u32

const run_size = 32

// `next` chains the entries of a bucket, or else the free ones.
type Entry<T: Plain> { key: u64, next: Slot?, value: T }

pub type Table<T: Plain> { buckets: List<Slot?>, entries: List<Entry<T>>, first_free: Slot? }

// Makes a table whose free slots hold `blank`.
pub fn Table.new(capacity: u32, blank: T) -> Table<T> {
  Table {
    buckets: memory.resident(2 * Int(capacity) + run_size, none),
    entries: List.filled_by(capacity, slot => Entry {
      key: 0,
      next: if slot + 1 < capacity { Slot(slot + 1) } else { none },
      value: blank,
    }),
    first_free: if capacity > 0 { 0 } else { none },
  }
}

pub fn Table.is_full(self) -> Bool { @first_free is none }

pub fn Table.key(self, slot: Slot) -> u64 { @entries[slot].key }

pub fn Table.at(self, slot: Slot) -> edit T { @entries[slot].value }

pub fn Table.find(self, key: u64) -> Slot? {
  claim if result is some(slot) { @key(slot) == key }

  var next = @buckets[@bucket_of(key)]
  while next is some(slot) {
    if @entries[slot].key == key { return slot }
    next = @entries[slot].next
  }

  none
}

// Adds a key that isn't in the table yet.
pub fn Table.insert(edit self, key: u64, value: T) -> Slot {
  require not @is_full()

  slot = @first_free else never
  bucket = @bucket_of(key)
  @first_free = @entries[slot].next
  @entries[slot] = Entry { key, next: @buckets[bucket], value }
  @buckets[bucket] = slot
  slot
}

// Removes the entry in a slot that's in use.
pub fn Table.remove(edit self, slot: Slot) {
  bucket = @bucket_of(@entries[slot].key)
  var before = @buckets[bucket] else panic("a slot in use is in its bucket")
  if before == slot {
    @buckets[bucket] = @entries[slot].next
  } else {
    while @entries[before].next != slot {
      before = @entries[before].next else panic("a slot in use is in its bucket")
    }

    @entries[before].next = @entries[slot].next
  }

  @entries[slot].next = @first_free
  @first_free = slot
}

pub fn Table.clear(edit self) {
  for bucket in 0..@buckets.size {
    while @buckets[bucket] is some(slot) { @remove(slot) }
  }
}

// Visits each slot that's in use, in no particular order.
pub fn Table.each(self, visit: fn(Slot)) {
  for first in @buckets {
    var next = first
    while next is some(slot) {
      visit(slot)
      next = @entries[slot].next
    }
  }
}

// Games mostly go through their objects in order, so each run of neighboring keys gets neighboring
// buckets, which share cache lines. The runs themselves are scattered.
fn Table.bucket_of(self, key: u64) -> Int {
  run_start = splitmix.mix(key / run_size).mul_high(u64(@buckets.size - run_size))
  Int(run_start + key % run_size)
}
