// Adds one to a count of frames or of refusals. This is the only place where the library can panic,
// which at a billion a second would take two years.
pub fn count_up(count: Size) -> Size {
  claim result == count + 1

  Size.of(count + 1) else panic("a count has reached 2^56")
}
