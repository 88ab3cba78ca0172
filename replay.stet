// Keeps the last moments of a game's object changes in fixed memory, and saves them as clips.

import ./core/marks { Window }
import ./core/recording { ClipState, DrainProblem, Limits, MarkProblem, Recording }
import ./core/refusal { Refusal }
import ./core/splitter { Progress, Splitter }
import ./player

// Records one game's stream. Use it from one thread at a time.
pub type Recorder { splitter: Splitter, recording: Recording }

export fn Recorder.new(limits: Limits, window: Window) -> Recorder {
  Recorder {
    splitter: Splitter.new(limits.scene.longest_record()),
    recording: Recording.new(limits, window),
  }
}

// Takes the next bytes of the stream, which may begin or end in the middle of a record. Unless the
// outcome is `accepted`, the bytes from `used` on still have to be pushed.
export fn Recorder.push(edit self, bytes: [u8]) -> Progress {
  claim never allocates

  progress = @splitter.feed(bytes, encoded => @recording.offer(encoded))
  if progress.outcome is :refused(_) { @recording.count_refusal() }
  progress
}

// Whether a link to this resource would be accepted now. If so, that holds until the frame ends.
export fn Recorder.has_resource(self, number: u32) -> Bool {
  claim never allocates

  @recording.has_resource(number)
}

// Asks for a clip around the last frame that has ended. The clip gives the tag back.
export fn Recorder.mark(edit self, tag: u32) fails MarkProblem {
  claim never allocates

  @recording.mark(tag)
}

export fn Recorder.clip_state(self) -> ClipState {
  claim never allocates

  @recording.clip_state()
}

// The size that the next clip has until the next push or mark, or none if nothing is marked.
export fn Recorder.clip_size(self) -> Size? {
  claim never allocates

  @recording.clip_size()
}

// Writes the next clip at the start of `out`, if it's ready, and returns its size. After a failure
// the clip is still there.
export fn Recorder.drain(edit self, edit out: [u8]) -> Size fails DrainProblem {
  claim never allocates

  if @clip_state() is :waiting { fail :waiting }
  @recording.drain(edit out)
}

// Drains the next clip without waiting for the rest of its aftermath, as when the game is quitting.
export fn Recorder.drain_early(edit self, edit out: [u8]) -> Size fails DrainProblem {
  claim never allocates

  @recording.drain(edit out)
}

// A buffer of this size holds any clip of a recorder that has these limits.
export fn max_clip_size(limits: Limits) -> Size { limits.largest_clip() }

// Explains a refusal, for a log.
export fn describe_refusal(reason: Refusal) -> Str { reason.reason }
