type SmallSlot = u32 where it < 4
type Value = List<u8> where it.size <= 12
type Step = put(SmallSlot, Value) | erase(SmallSlot) | clear

test "an arena agrees with a list of lists" (steps: List<Step>) {
  limit = each(u32(0), 3, 20)
  var arena = Arena.new(4, limit), model = List.filled(4, List<u8>())
  for step in steps {
    match step {
      :put(slot, value) => {
        fits = model.sum(held => held.size) - model[slot].size + value.size <= limit
        expect arena.has_room(value.size, slot) == fits
        if fits {
          arena.put(slot, value)
          model[slot] = value
        }
      }
      :erase(slot) => {
        arena.erase(slot)
        model[slot] = []
      }
      :clear => {
        arena.clear()
        model.fill([])
      }
    }

    for slot, value in model { expect arena.get(u32(slot)) == value }
  }
}

test "a full arena keeps its values through many compactions" {
  var arena = Arena.new(3, 12)
  arena.put(1, "keep")
  for n in 0..200 {
    (left, right) = ("abcdefgh"[..n % 9], "ABCDEFGH"[n % 9..])
    arena.erase(2)
    arena.put(0, left)
    arena.put(2, right)
    expect arena.get(0) == left.bytes and arena.get(1) == "keep".bytes
    expect arena.get(2) == right.bytes and not arena.has_room(1, none)
  }
}
