// The marks that are waiting for their clips, and which of them share the next one.

must only panic explicitly

import ./memory
import ./timeline { Frame }

// How much of the game a clip shows on each side of a mark.
pub data Window { before_ms: u32, after_ms: u32 }

// `tag` is whatever the game passed, such as the tester's key or the assertion that failed.
pub data Mark { frame: Frame, tag: u32 }

// The time at which a clip around this frame should begin. It may be before the game began.
pub fn Window.start(self, frame: Frame) -> Int { frame.time - Int(@before_ms) * 1000 }

pub fn Window.end(self, frame: Frame) -> Int { frame.time + Int(@after_ms) * 1000 }

fn Window.joins(self, earlier: Mark, later: Mark) -> Bool {
  // Two windows overlap if they have any time in common.
  claim result == (later.frame.time - earlier.frame.time <= 1000 * (@before_ms + @after_ms))

  @start(later.frame) <= @end(earlier.frame)
}

// The marks are `slots[..count]`, oldest first, and the first `merged` of them are the next clip's.
pub type Marks { pub readonly window: Window, slots: List<Mark>, count: Size = 0, merged: Size = 0 }
  where merged <= count <= slots.size
  // The next clip has the oldest mark, and each later one up to the first that doesn't overlap.
  claim (@merged == 0) == (@count == 0)
  claim every i in 1..@merged { @window.joins(@slots[i - 1], @slots[i]) }
  claim if 0 < @merged < @count { not @window.joins(@slots[@merged - 1], @slots[@merged]) }

pub fn Marks.new(window: Window, capacity: u32) -> Marks {
  blank = Mark { frame: Frame { number: 0, time: 0 }, tag: 0 }
  Marks { window, slots: memory.resident(capacity, blank) }
}

pub spec fn Marks.capacity(self) -> Int { @slots.size }

pub fn Marks.is_full(self) -> Bool { @count == @slots.size }

pub fn Marks.all(self) -> [Mark] { @slots[..@count] }

pub fn Marks.of_next_clip(self) -> [Mark] { @slots[..@merged] }

pub fn Marks.add(edit self, mark: Mark) {
  require not @is_full()

  claim @all() == (old self).all() + [mark]

  is_merged = @count == 0 or (@merged == @count and @window.joins(@slots[@count - 1], mark))
  @slots[@count] = mark
  @count += 1
  if is_merged { @merged = @count }
}

pub fn Marks.remove_next_clip(edit self) {
  claim (old self).all() == (old self).of_next_clip() + @all()

  left = @count - @merged
  @slots.copy_items(@merged, 0, left)
  (@merged, @count) = (count_merged(@window, @slots[..left]), left)
}

fn count_merged(window: Window, marks: [Mark]) -> Size {
  for i in 1..marks.size {
    if not window.joins(marks[i - 1], marks[i]) { return i }
  }

  marks.size
}
