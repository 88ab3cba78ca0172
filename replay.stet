// Keeps the last moments of a game's object changes in fixed memory, and saves them as clips.

import ./core/record
import ./core/refusal { Refusal }
import ./core/scene { SceneLimits }
import ./core/splitter { Outcome, Progress, Splitter }
import ./core/timeline { Timeline }
import ./player

// These decide how much memory a recorder takes, all of it when it's made.
pub data Limits {
  scene: SceneLimits,
  // The room for recent frames. Each takes as many bytes as it did in the stream.
  history_bytes: u32,
}

// Records one game's stream. Use it from one thread at a time.
pub type Recorder { splitter: Splitter, timeline: Timeline }

export fn Recorder.new(limits: Limits) -> Recorder {
  Recorder {
    splitter: Splitter.new(limits.scene.longest_record()),
    timeline: Timeline.new(limits.scene, limits.history_bytes),
  }
}

// Takes the next bytes of the stream, which may begin or end in the middle of a record. Unless the
// outcome is `accepted`, the bytes from `used` on still have to be pushed.
export fn Recorder.push(edit self, bytes: [u8]) -> Progress {
  claim never allocates

  @splitter.feed(bytes, encoded => offer(edit @timeline, encoded))
}

fn offer(edit timeline: Timeline, encoded: [u8]) -> Outcome {
  change = record.decode(encoded) else return :refused(:malformed)
  if timeline.refusal(change) is some(reason) { return :refused(reason) }
  if timeline.add(change, encoded, none) { :accepted } else { :drain_first }
}

// Whether a link to this resource would be accepted now. If so, that holds until the frame ends.
export fn Recorder.has_resource(self, number: u32) -> Bool {
  claim never allocates

  @timeline.live.resource(number) is not none
}

// Explains a refusal, for a log.
export fn describe_refusal(reason: Refusal) -> Str { reason.reason }
