// The marks that are waiting for their clips, and which of them share the next one.

must only panic explicitly

import ./memory
import ./timeline { Frame }

// How much of the game a clip shows on each side of a mark.
pub data Window { before_ms: u32, after_ms: u32 }

// `tag` is whatever the game passed, such as the tester's key or the assertion that failed.
pub data Mark { frame: Frame, tag: u32 }

// The time at which a clip around this frame should begin. It may be before the game began.
pub fn Window.start(self, frame: Frame) -> Int { frame.time - Int(@before_ms) * 1000 }

pub fn Window.end(self, frame: Frame) -> Int { frame.time + Int(@after_ms) * 1000 }

fn Window.joins(self, earlier: Mark, later: Mark) -> Bool {
  // Two windows overlap if they have any time in common.
  claim result == (later.frame.time - earlier.frame.time <= 1000 * (@before_ms + @after_ms))

  @start(later.frame) <= @end(earlier.frame)
}

// The marks are `slots[..count]`, oldest first, and the first `merged` of them are the next clip's.
pub type Marks {
  pub readonly window: Window,
  slots: List<Mark>,
  // The frame at which the game last cleared its history, or else its first.
  pub readonly cleared_at: Size = 0,
  // Each mark's floor, which is what `cleared_at` was when it was made. Each has its own, since the
  // game may clear any number of times before it drains.
  floor_slots: List<Size>,
  count: Size = 0,
  merged: Size = 0,
} where merged <= count <= slots.size == floor_slots.size
  // The next clip has the oldest mark, and each later one up to the first that doesn't overlap.
  claim (@merged == 0) == (@count == 0)
  claim every i in 1..@merged { @window.joins(@slots[i - 1], @slots[i]) }
  claim if 0 < @merged < @count { not @window.joins(@slots[@merged - 1], @slots[@merged]) }
  // A floor is no later than its mark, and no earlier than the one before it.
  claim every i, floor in @floors() {
    floor <= min(@slots[i].frame.number, @cleared_at) and every k in 0..i { @floors()[k] <= floor }
  }

pub fn Marks.new(window: Window, capacity: u32) -> Marks {
  blank = Mark { frame: Frame { number: 0, time: 0 }, tag: 0 }
  Marks {
    window,
    slots: memory.resident(capacity, blank),
    floor_slots: memory.resident<Size>(capacity, 0),
  }
}

pub spec fn Marks.capacity(self) -> Int { @slots.size }

pub spec fn Marks.floors(self) -> [Size] { @floor_slots[..@count] }

pub fn Marks.is_full(self) -> Bool { @count == @slots.size }

pub fn Marks.all(self) -> [Mark] { @slots[..@count] }

pub fn Marks.of_next_clip(self) -> [Mark] { @slots[..@merged] }

// The earliest frame that the next clip may begin with, or if nothing is marked, that of a new
// mark.
pub fn Marks.floor(self) -> Size {
  if @count > 0 { @floor_slots[0] } else { @cleared_at }
}

// Gives later marks a new floor. Those that have been made keep theirs.
pub fn Marks.raise_floor(edit self, frame: Size) {
  proved require frame >= @cleared_at

  @cleared_at = frame
}

pub fn Marks.add(edit self, mark: Mark) {
  require not @is_full()
  proved require mark.frame.number >= @cleared_at

  claim @all() == (old self).all() + [mark] and @floors() == (old self).floors() + [@cleared_at]

  is_merged = @count == 0 or (@merged == @count and @window.joins(@slots[@count - 1], mark))
  @slots[@count] = mark
  @floor_slots[@count] = @cleared_at
  @count += 1
  if is_merged { @merged = @count }
}

pub fn Marks.remove_next_clip(edit self) {
  claim (old self).all() == (old self).of_next_clip() + @all()
  claim @floors() == (old self).floors()[old @merged..]

  left = @count - @merged
  @slots.copy_items(@merged, 0, left)
  @floor_slots.copy_items(@merged, 0, left)
  (@merged, @count) = (count_merged(@window, @slots[..left]), left)
}

fn count_merged(window: Window, marks: [Mark]) -> Size {
  for i in 1..marks.size {
    if not window.joins(marks[i - 1], marks[i]) { return i }
  }

  marks.size
}
