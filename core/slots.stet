// A hash table of a fixed capacity. An entry keeps its slot until it's removed, so others can refer
// to it by that.

must only panic explicitly

import splitmix
import ./chains { Chains, Slot }
import ./memory

const run_size = 32

// This is the key of a free slot, so no entry can have it.
const no_key = u64.max_value()

// `next` chains the entries of a bucket, or else the free ones.
type Entry<T: Plain> { key: u64, next: Slot?, value: T }

pub type Table<T: Plain> {
  buckets: List<Slot?>,
  entries: List<Entry<T>>,
  first_free: Slot?,
  // What the table holds, which its methods' claims are about.
  pub readonly slots: ProofOnly<SpecMap<u64, Slot>>,
  chains: ProofOnly<Chains>,
  free: ProofOnly<List<Slot>>,
}
  claim @entries.size <= u32.max_value() and @buckets.size >= run_size
  claim every key: u64 {
    if @slots.get(key) is some(slot) { slot < @entries.size and @key_in(slot) == key }
  }
  claim every slot in 0..@entries.size {
    if @key_in(slot) is some(key) { @slots.get(key) == slot }
  }
  claim are_chained(@buckets, @entries, @chains)
  claim are_free(@first_free, @entries, @free) and @free.size == @entries.size - @slots.size()

// Each entry that's in use is in the chain of its key's bucket.
spec fn are_chained<T: Plain>(buckets: [Slot?], entries: [Entry<T>], chains: Chains) -> Bool {
  opaque

  chains.is_valid()
    and chains.firsts == buckets
    and chains.links.size == entries.size
    and run_size <= buckets.size <= 1 << 48
    and every slot, entry in entries {
      link = chains.links[slot]
      if entry.key == no_key {
        link.chain is none
      } else {
        link.chain == bucket_of(entry.key, buckets.size) and link.next == entry.next
      }
    }
}

// The free chain goes through these slots, from the last.
spec fn are_free<T: Plain>(first: Slot?, entries: [Entry<T>], free: [Slot]) -> Bool {
  opaque

  first == free.last()
    and (every i, slot in free {
      slot < entries.size and entries[slot].key == no_key and entries[slot].next == free.get(i - 1)
    })
    and every i, slot in free {
      every k in 0..i { free[k] != slot }
    }
}

// Makes a table whose free slots hold `blank`.
pub fn Table.new(capacity: u32, blank: T) -> Table<T> {
  claim result.capacity() == capacity and result.slots.is_empty()

  buckets: List<Slot?> = memory.resident(2 * Int(capacity) + run_size, none)
  Table {
    chains: proof_only(Chains.empty(buckets.size, capacity)),
    buckets,
    entries: List.filled_by(capacity, slot => Entry {
      key: no_key,
      next: if slot + 1 < capacity { Slot(slot + 1) } else { none },
      value: blank,
    }),
    first_free: if capacity > 0 { 0 } else { none },
    slots: proof_only(SpecMap<u64, Slot>()),
    free: proof_only(range_list(0, capacity).map(i => Slot(capacity - 1 - i))),
  }
}

pub fn Table.capacity(self) -> u32 { u32(@entries.size) }

pub fn Table.is_full(self) -> Bool {
  claim @slots.size() <= @capacity() and result == (@slots.size() == @capacity())

  @first_free is none
}

pub spec fn Table.key_in(self, slot: Int) -> u64? {
  if 0 <= slot < @entries.size and @entries[slot].key != no_key { @entries[slot].key } else { none }
}

// The key of a slot that's known to be in use.
pub spec fn Table.key_of(self, slot: Int) -> u64 { @key_in(slot) else 0 }

pub spec fn Table.value_in(self, slot: Int) -> T {
  require 0 <= slot < @entries.size

  @entries[slot].value
}

pub fn Table.key(self, slot: Slot) -> u64 {
  proved require slot < @capacity()

  @entries[slot].key
}

pub fn Table.get(self, slot: Slot) -> T {
  proved require slot < @capacity()

  @entries[slot].value
}

pub fn Table.set(edit self, slot: Slot, value: T) {
  proved require slot < @capacity()

  claim @capacity() == old @capacity() and identical(@slots, old @slots)
  claim identical(@value_in(slot), value)
  claim every other in 0..@capacity() {
    other == slot or identical(@value_in(other), (old self).value_in(other))
  }

  @entries[slot].value = value
}

pub fn Table.find(self, key: u64) -> Slot? {
  claim result == @slots.get(key)
  claim terminates

  bucket = bucket_of(key, @buckets.size)
  var next = @buckets[bucket]
  while next is some(slot) {
    invariant if next is some(at) { @chains.has(bucket, at) }
    invariant if @slots.get(key) is some(wanted) { @chains.reaches(next, wanted) }
    decreases @chains.left(next)

    if @entries[slot].key == key { return slot }
    next = @entries[slot].next
  }

  none
}

// Adds a key that isn't in the table yet.
pub fn Table.insert(edit self, key: u64, value: T) -> Slot {
  proved require key != no_key, not @slots.has(key), @slots.size() < @capacity()

  claim @capacity() == old @capacity() and identical(@slots, (old @slots).with_entry(key, result))
  claim result < @capacity() and (old self).key_in(result) is none
  claim identical(@value_in(result), value)
  claim every slot in 0..@capacity() {
    slot == result or identical(@value_in(slot), (old self).value_in(slot))
  }

  slot = @first_free else never
  bucket = bucket_of(key, @buckets.size)
  @first_free = @entries[slot].next
  @entries[slot] = Entry { key, next: @buckets[bucket], value }
  @buckets[bucket] = slot

  @slots = proof_only(@slots.with_entry(key, slot))
  @chains = proof_only(@chains.pushed(bucket, slot))
  @free = proof_only(@free[..@free.size - 1])
  slot
}

// Removes the entry in a slot that's in use.
pub fn Table.remove(edit self, slot: Slot) {
  proved require @key_in(slot) is not none

  claim @capacity() == old @capacity()
  claim (old self).key_in(slot) is some(key) and identical(@slots, (old @slots).without(key))
  claim every other in 0..@capacity() { identical(@value_in(other), (old self).value_in(other)) }
  claim terminates

  bucket = bucket_of(@entries[slot].key, @buckets.size)
  var before = @buckets[bucket] else never
  if before == slot {
    @buckets[bucket] = @entries[slot].next
    @chains = proof_only(@chains.without_first(bucket, slot))
  } else {
    while @entries[before].next != slot {
      invariant @chains.has(bucket, before) and @chains.reaches(before, slot) and before != slot
      decreases @chains.left(before)

      before = @entries[before].next else never
    }

    @entries[before].next = @entries[slot].next
    @chains = proof_only(@chains.without_next(before, slot))
  }

  @slots = proof_only(@slots.without(@entries[slot].key))
  @free = proof_only(@free + [slot])
  @entries[slot].key = no_key
  @entries[slot].next = @first_free
  @first_free = slot
}

pub fn Table.is_used(self, slot: Slot) -> Bool {
  proved require slot < @capacity()
  claim result == (@key_in(slot) is not none)

  @entries[slot].key != no_key
}

pub fn Table.clear(edit self) {
  claim @capacity() == old @capacity() and @slots.is_empty()

  for slot in 0..@capacity() {
    invariant @capacity() == old @capacity()
    invariant every done in 0..slot { @key_in(done) is none }

    if @is_used(slot) { @remove(slot) }
  }
}

// Games mostly go through their objects in order, so each run of neighboring keys gets neighboring
// buckets, which share cache lines. The runs themselves are scattered.
fn bucket_of(key: u64, bucket_count: Size) -> Int {
  require bucket_count >= run_size

  claim 0 <= result < bucket_count

  run_start = splitmix.mix(key / run_size).mul_high(u64(bucket_count - run_size))
  Int(run_start + key % run_size)
}
