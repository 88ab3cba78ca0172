import ./core/record { Record }

pub fn encoded(changes: [Record]) -> List<u8> {
  changes.flat_map(change => {
    var bytes = List.filled(change.size(), u8(0))
    change.encode(edit bytes)
    bytes
  })
}
