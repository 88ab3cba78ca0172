type Contents = List<u8> where it.size <= 6
type Step = add(Contents) | overwrite(index: u8, byte: u8) | end_frame | pop_frame | drop_open_frame
data ModelFrame { changes: List<List<u8>>, time: Int }

fn resource_record(contents: [u8]) -> List<u8> {
  concat([[5, u8(4 + contents.size), 0, 0, 0, 1, 0, 0, 0], contents])
}

fn expect_frames(history: History, frames: [ModelFrame]) {
  var next = history.oldest_frame()
  for frame in frames {
    stored = next else panic("a frame is missing")
    (first, second) = history.changes(stored)
    expect concat([first, second]) == frame.changes.flatten() and stored.time == frame.time
    next = history.frame_after(stored)
  }

  expect next is none and history.is_empty() == frames.is_empty()
}

fn History.pop_frame(edit self) -> ModelFrame {
  frame = @oldest_frame() else panic("a frame is missing")
  @unwrap(frame)
  var changes = List<List<u8>>(), at = 0
  while at < frame.end - frame.start {
    changes.push(copy @change_at(frame, at))
    at += changes[changes.size - 1].size
  }

  @drop_oldest(frame)
  ModelFrame { changes, time: frame.time }
}

test "a history agrees with a list of frames, wherever the ring wraps" (steps: List<Step>) {
  capacity = each(u32(0), 13, 41, 70)
  var history = History.new(capacity, 15), frames = List<ModelFrame>(), open = List<List<u8>>()

  // Repeating the steps takes even a short list of them round the ring.
  for time, step in steps.repeat(4) {
    used = frames.sum(frame => frame.changes.flatten().size + 13) + open.flatten().size + 13
    match step {
      :add(contents) => {
        change = resource_record(contents)
        expect history.has_room(change.size) == (used + change.size <= capacity)
        if history.has_room(change.size) {
          history.add(change)
          open.push(change)
        }
      }
      :overwrite(index, byte) => if not open.is_empty() {
        chosen = Int(index) % open.size
        open[chosen] = resource_record(List.filled(open[chosen].size - 9, byte))
        history.overwrite(open[..chosen].flatten().size, open[chosen])
      }
      :end_frame => {
        expect history.has_room(0) == (used <= capacity)
        if history.has_room(0) {
          history.end_frame(time)
          frames.push(ModelFrame { changes: open.take(), time })
        }
      }
      :pop_frame => if not frames.is_empty() { expect history.pop_frame() == frames.remove(0) }
      :drop_open_frame => {
        history.drop_open_frame()
        open.clear()
      }
    }

    expect_frames(history, frames)
  }
}
