type SmallKey = u64 where it < 8
type Step = put(SmallKey, u8) | remove(SmallKey) | clear

test "a table agrees with a Map, and is full exactly at its capacity" (steps: List<Step>) {
  capacity = each(u32(0), 1, 5)
  var table = Table<u8>.new(capacity, 0), model = Map<u64, u8>()
  for step in steps {
    match step {
      :put(key, value) => if table.find(key) is some(slot) {
        table.at(slot) = value
        model[key] = value
      } else if not table.is_full() {
        _ = table.insert(key, value)
        model[key] = value
      }
      :remove(key) => {
        if table.find(key) is some(slot) { table.remove(slot) }
        _ = model.swap_remove(key)
      }
      :clear => {
        table.clear()
        model.clear()
      }
    }

    expect table.is_full() == (model.size == capacity)
    for key in 0..8 {
      expect table.find(u64(key)).map(slot => table.at(slot)) == model.get(u64(key))
    }

    var visited = List<u64>()
    table.each(slot => visited.push(table.key(slot)))
    expect visited.sorted() == model.keys().sorted()
  }
}

test "keys that are far apart don't crowd into a few buckets" {
  var table = Table<u8>.new(1024, 0)
  shift = each(0, 16, 32, 48)
  for n in 0..1024 { _ = table.insert(u64(n) << shift, 0) }
  expect table.buckets.count(first => first is not none) > 600
}
