type Pick = u64 where it < 8
type Step = put(Pick, u8) | remove(Pick) | clear

test "a table agrees with a Map, and is full exactly at its capacity" (steps: List<Step>) {
  capacity = each(u32(0), 1, 5)

  // Keys in one run never share a bucket, but those in different runs often do.
  stride = each(u64(1), run_size)
  var table = Table<u8>.new(capacity, 0), model = Map<u64, u8>()
  for step in steps {
    match step {
      :put(pick, value) => if table.find(pick * stride) is some(slot) {
        table.set(slot, value)
        model[pick * stride] = value
      } else if not table.is_full() {
        _ = table.insert(pick * stride, value)
        model[pick * stride] = value
      }
      :remove(pick) => {
        key = pick * stride
        if table.find(key) is some(slot) { table.remove(slot) }
        _ = model.swap_remove(key)
      }
      :clear => {
        table.clear()
        model.clear()
      }
    }

    expect table.is_full() == (model.size == capacity)
    for pick in 0..8 {
      key = u64(pick) * stride
      expect table.find(key).map(slot => table.get(slot)) == model.get(key)
    }

    var visited = List<u64>()
    for slot in 0..capacity {
      if table.is_used(slot) { visited.push(table.key(slot)) }
    }

    expect visited.sorted() == model.keys().sorted()
  }
}

test "keys that are far apart don't crowd into a few buckets" {
  var table = Table<u8>.new(1024, 0)
  shift = each(0, 16, 32, 48)
  for n in 0..1024 { _ = table.insert(u64(n) << shift, 0) }
  expect table.buckets.count(first => first is not none) > 600
}

test "an entry can be removed from anywhere in a bucket's chain" {
  var table = Table<u8>.new(4, 0)
  keys = List
    .filled_by(200, n => u64(n) * run_size)
    .filter(key => bucket_of(key, table.buckets.size) == 0)[..4]
  slots = keys.map(key => table.insert(key, 0))
  gone = each(0..4)
  table.remove(slots[gone])
  for i, key in keys {
    expect table.find(key) == if i == gone { none } else { slots[i] }
  }
}
