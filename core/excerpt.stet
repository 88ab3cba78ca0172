// Writes the frames from the oldest on as a stream, which plays by itself.

part of timeline

// The frames from the oldest to `last`, and the size of their stream.
pub data Excerpt { last: Frame, size: Size }

pub spec fn Timeline.has_excerpt(self, excerpt: Excerpt) -> Bool {
  @has_frame(excerpt.last.number)
    and @had(excerpt.last)
    and excerpt.size == @size_with(excerpt.last.number - @oldest.number)
}

// The size of a stream that has the oldest frame, and `count` more.
spec fn Timeline.size_with(self, count: Int) -> Int {
  require 0 <= count <= @history.frames.size

  @base.world.encoded_size() + record.end_frame_size + @history.offset_of(count)
}

// Returns the excerpt that ends with the first frame which reaches both a number and a time, or
// else with the newest.
pub fn Timeline.excerpt_until(self, number: Size, time: Int) -> Excerpt {
  proved require @newest is not none

  claim @has_excerpt(result)
  claim result.size <= @limits().largest_scene() + @history.capacity()
  claim result.last == @newest or (result.last.number >= number and result.last.time >= time)
  claim every passed in max(number, @oldest.number)..result.last.number {
    @past[passed].time < time
  }

  var last = @oldest, next = @history.oldest_frame(), history_size: Size = 0
  while (last.number < number or last.time < time) and next is some(stored) {
    invariant @has_frame(last.number) and @had(last)
    invariant @history.finds(next, last.number - @oldest.number)
    invariant history_size
      == @history.offset_of(last.number - @oldest.number)
      <= @history.capacity()
    invariant every passed in max(number, @oldest.number)..last.number { @past[passed].time < time }
    decreases @oldest.number + @history.frame_count - last.number

    (last, history_size) = (Frame { number: last.number + 1, time: stored.time }, stored.end)
    next = @history.frame_after(stored)
  }

  Excerpt { last, size: @base.encoded_size() + record.end_frame_size + history_size }
}

pub fn Timeline.encode(self, excerpt: Excerpt, edit out: [u8]) {
  proved require @has_excerpt(excerpt), out.size == excerpt.size

  // Rule 1: from nothing, the stream plays as just the frames that the game recorded.
  claim frames_in(World.empty(), @limits(), out) == @past[@oldest.number..=excerpt.last.number]

  var at = @encode_oldest(edit out), next = @history.oldest_frame()
  for index in 0..excerpt.last.number - @oldest.number {
    invariant @history.finds(next, index) and at == @size_with(index) and at <= out.size
    invariant frames_in(World.empty(), @limits(), out[..at])
      == @past[@oldest.number..=@oldest.number + index]

    stored = next else never
    end = at + stored.end - stored.start + record.end_frame_size
    spec earlier = out[..at]
    @encode_frame(stored, edit out[at..end])

    // The stream so far is the earlier frames, untouched, and then this one.
    prove out[..end] == earlier + out[at..end]
    proof one_more_frame(World.empty(), @limits(), earlier, out[at..end])
    (at, next) = (end, @history.frame_after(stored))
  }
}

// Writes the oldest frame as a whole scene at the start of `out`, and returns its size.
fn Timeline.encode_oldest(self, edit out: [u8]) -> Size {
  proved require @newest is not none, out.size >= @size_with(0)

  claim result == @size_with(0)
  claim frames_in(World.empty(), @limits(), out[..result]) == [@past[@oldest.number]]

  at = @base.encode(edit out)
  end = at + record.end_frame_size
  spec changes = out[..at]
  Record.end_frame(@oldest.time).encode(edit out[at..end])
  proof {
    prove @base.world.without_unlinked_resources() == @base.world
    frame_plays(World.empty(), @limits(), changes, out[at..end], [])
  }

  end
}

fn Timeline.encode_frame(self, frame: StoredFrame, edit out: [u8]) {
  proved require @history.stores(frame), out.size == frame.end - frame.start + record.end_frame_size

  spec number = @oldest.number + frame.index
  claim next_frame(@past[number].world, @limits(), out)
    == Step { shot: @past[number + 1], size: out.size }

  (before_wrap, after_wrap) = @history.changes(frame)
  at = before_wrap.size + after_wrap.size
  out[..before_wrap.size].copy_from(before_wrap)
  out[before_wrap.size..at].copy_from(after_wrap)
  Record.end_frame(frame.time).encode(edit out[at..])
  proof {
    changes = @history.frames[frame.index].changes
    prove out == changes + out[at..] + []
    frame_plays(@past[number].world, @limits(), changes, out[at..], [])
  }
}
