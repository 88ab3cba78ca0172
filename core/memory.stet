// Takes memory from the system now, and not when it's first used.

// Returns a list of `size` blanks, all of whose pages have been written to.
//
// `List.filled` asks the system for zeros, which it only supplies a page at a time as they're
// written. The game would then seem to leak for as long as it took to go round the ring.
// hosts/cpp/memory.cpp checks that the compiler doesn't turn this into the same thing.
pub fn resident<T: Plain>(size: Size, blank: T) -> List<T> {
  claim result.size == size
  claim every item in result { identical(item, blank) }

  List.filled_by(size, _ => blank)
}
