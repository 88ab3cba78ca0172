// Keeps the last moments of a game's object changes in fixed memory, and saves them as clips.

must only panic explicitly

import ./core/clip { replay_in }
import ./core/counter { count_up }
import ./core/marks { Window }
import ./core/record
import ./core/recording { ClipState, DrainProblem, Limits, MarkProblem, Recording }
import ./core/refusal { Refusal }
import ./core/splitter { Progress, Splitter }
import ./core/stream { Heard, are_whole_records, hear, hear_a_little_more, size_needed }
import ./core/timeline { Keep, Reach }
import ./core/world { accepted_record_is_short }
import ./player

// Records one game's stream. Use it from one thread at a time.
pub type Recorder {
  splitter: Splitter,
  pub readonly recording: Recording,
  // Every byte that a push has used.
  pub readonly stream: ProofOnly<List<u8>> = proof_only([]),
}
  // What's recorded is the stream's good records, however it was divided among the pushes.
  claim @recording.game() == @heard().game and @splitter.unfinished == @heard().unfinished
  // The others are all counted, and one that's too long is counted as soon as its header has come.
  claim @recording.refused_records
    == @heard().bad_count + Int(size_needed(@heard().unfinished) > @splitter.longest_record())
  claim @recording.is_clock_bad == @heard().is_clock_bad
  claim @splitter.longest_record() == @recording.limits.scene.longest_record()
  claim every method {
    @recording.limits == old @recording.limits and @recording.keep() == (old @recording).keep()
  }
  // From a mark until its clip is drained, nothing takes the share of history that its lead-in has.
  claim every method except [drain, drain_early] { @recording.keeps_lead_in_of(old @recording) }
  claim every method except [push, step] { @stream == old @stream }
  claim every method except [clear_history] {
    @recording.cleared_at() == (old @recording).cleared_at()
  }
  // A mark keeps the floor that it was given until it's drained.
  claim every method except [mark, drain, drain_early] {
    @recording.floors() == (old @recording).floors()
  }

pub spec fn Recorder.heard(self) -> Heard { hear(@recording.limits.scene, @stream) }

// Makes a recorder in which every good record takes history.
export fn Recorder.new(limits: Limits, window: Window) -> Recorder {
  claim never panics
  claim terminates
  claim result.stream.is_empty() and result.recording.pending().is_empty()
  claim result.recording.cleared_at() == 0
  claim result.recording.limits == limits and result.recording.window() == window
  claim result.recording.keep() is :every_record

  Recorder.keeping(limits, window, :every_record)
}

// Makes a recorder, with a choice of which records take history.
export fn Recorder.keeping(limits: Limits, window: Window, keep: Keep) -> Recorder {
  claim never panics
  claim terminates
  claim result.stream.is_empty() and result.recording.pending().is_empty()
  claim result.recording.cleared_at() == 0
  claim result.recording.limits == limits and result.recording.window() == window
  claim result.recording.keep() == keep

  Recorder {
    splitter: Splitter.new(limits.scene.longest_record()),
    recording: Recording.new(limits, window, keep),
  }
}

// Takes the next bytes of the stream, which may begin or end in the middle of a record. Unless the
// outcome is `accepted`, the bytes from `used` on still have to be pushed. If they were all whole
// records, other records may be pushed first.
export fn Recorder.push(edit self, bytes: [u8]) -> Progress {
  claim never allocates
  claim never panics except [count_up]
  claim terminates
  claim result.used <= bytes.size and @stream == old @stream + bytes[..result.used]
  claim @recording.pending() == (old @recording).pending()

  // It stops early just for a bad record, which it passes, or for a clip that can be drained.
  claim @recording.refused_records
    == old @recording.refused_records + Int(result.outcome is :refused(_))
  claim match result.outcome {
    :accepted => result.used == bytes.size
    :refused(_) => result.used > 0
    :drain_first => @clip_state() is :ready
  }

  // Rule 7: a push of whole records never stops inside one, so any other stream can come next.
  spec is_whole = old @heard().unfinished.is_empty() and are_whole_records(bytes)
  claim if is_whole {
    @heard().unfinished.is_empty() and are_whole_records(bytes[result.used..])
  }

  var used: Size = 0
  while used < bytes.size {
    // A record that's held up adds nothing, so its bytes can be pushed again.
    invariant used <= bytes.size and @stream == old @stream + bytes[..used]
    invariant if is_whole {
      @heard().unfinished.is_empty() and are_whole_records(bytes[used..])
    }

    decreases bytes.size - used

    step = @step(bytes[used..])
    used += step.used
    if step.outcome is not :accepted { return Progress { used, outcome: step.outcome } }
  }

  Progress { used, outcome: :accepted }
}

// Takes the bytes up to the end of one record, or fewer.
fn Recorder.step(edit self, bytes: [u8]) -> Progress {
  require not bytes.is_empty()

  claim result.used <= bytes.size and @stream == old @stream + bytes[..result.used]
  claim @recording.pending() == (old @recording).pending()
  claim @recording.refused_records
    == old @recording.refused_records + Int(result.outcome is :refused(_))
  claim if result.outcome is :drain_first {
    @recording.clip_state() is :ready
  } else {
    result.used > 0
  }

  // A record that's all there is either passed whole or held up whole.
  claim if old @heard().unfinished.is_empty() and size_needed(bytes) <= bytes.size {
    @heard().unfinished.is_empty() and (result.used == 0 or result.used == size_needed(bytes))
  }

  spec limits = @recording.limits.scene
  spec was = @heard()
  progress = @splitter.step(bytes, encoded => @recording.offer(encoded))
  if progress.outcome is :refused(_) { @recording.count_refusal() }
  proof {
    hear_a_little_more(limits, @stream, bytes[..progress.used])
    begun = was.unfinished + bytes[..progress.used]
    if record.decode(begun) is some(change) and was.game.accepts(limits, change) {
      accepted_record_is_short(was.game.world, limits, change)
    }
  }

  @stream = proof_only(@stream + bytes[..progress.used])
  progress
}

// Whether a link to this resource would be accepted now. If so, that holds until the frame ends.
export fn Recorder.has_resource(self, number: u32) -> Bool {
  claim never allocates
  claim never panics
  claim terminates
  claim result == (@heard().game.world.resources[number] is not none)

  @recording.has_resource(number)
}

// How far back the recorder reaches, or none if no frame has ended. It's cheap enough to ask in
// every frame.
export fn Recorder.reach(self) -> Reach? {
  claim never allocates
  claim never panics
  claim terminates
  claim (result is none) == @heard().game.frames.is_empty()

  @recording.reach()
}

// Asks for a clip around the last frame that has ended. The clip gives the tag back.
export fn Recorder.mark(edit self, tag: u32) fails MarkProblem {
  claim never allocates
  claim never panics
  claim terminates

  spec frames = old @heard().game.frames
  spec waiting = old @recording.pending()
  claim if frames.is_empty() {
    fails :no_frame_yet
  } else if waiting.size == @recording.limits.marks {
    fails :too_many_marks
  } else if old @heard().is_clock_bad {
    fails :clock_went_back
  } else {
    succeeds
  }

  claim if fails { identical(self, old self) }
  claim if succeeds {
    @recording.pending().last() is some(mark)
      and @recording.pending() == waiting + [mark]
      and mark.tag == tag
      and mark.frame.number == frames.size - 1
      and @recording.floors() == (old @recording).floors() + [@recording.cleared_at()]
  }

  @recording.mark(tag)
}

// Makes the last frame that has ended the oldest that later marks reach, as a game does once a
// level has loaded. Earlier frames are forgotten at once, unless something is marked. Those marks
// keep their clips, and the frames are forgotten as the clips are drained.
export fn Recorder.clear_history(edit self) {
  claim never allocates
  claim never panics
  claim terminates

  // Rule 10: all that has been heard stays as it was, so later records mean what they would have.
  claim @heard() == (old self).heard()
  claim @recording.refused_records == old @recording.refused_records
  claim @recording.cleared_at() == max(@heard().game.frames.size - 1, 0)
  claim @recording.pending() == (old @recording).pending()

  // It does nothing before a frame has ended, or if none has since the last time.
  claim if @recording.cleared_at() == (old @recording).cleared_at() { identical(self, old self) }

  // Rule 13: a new mark would have a whole lead-in, and a waiting clip isn't touched.
  claim if @recording.pending().is_empty() {
    @recording.has_lead_in()
      and if @reach() is some(reach) { reach.oldest == reach.newest and reach.history_bytes == 0 }
  } else {
    @recording.has_same_clip_as(old @recording)
  }

  @recording.clear_history()
}

export fn Recorder.clip_state(self) -> ClipState {
  claim never allocates
  claim never panics
  claim terminates
  claim result == @recording.clip_state()

  @recording.clip_state()
}

// The size that the next clip has until the next push or mark, or none if nothing is marked.
export fn Recorder.clip_size(self) -> Size? {
  claim never allocates
  claim never panics
  claim terminates
  claim (result is none) == @recording.pending().is_empty()
  claim if result is some(size) { size <= max_clip_size(@recording.limits) }

  @recording.clip_size()
}

// Writes the next clip at the start of `out`, if it's ready, and returns its size. After a failure
// the clip is still there.
export fn Recorder.drain(edit self, edit out: [u8]) -> Size fails DrainProblem {
  claim never allocates
  claim never panics
  claim terminates
  claim succeeds
    == old (@clip_state() is :ready and @clip_size() is some(size) and size <= out.size)
  claim if fails { identical(self, old self) } else { @has_drained(old self, out[..result]) }
  claim if succeeds {
    replay_in(out[..result])?.header.summary.aftermath != :drained_early
  }

  if @clip_state() is :waiting { fail :waiting }
  @recording.drain(edit out)
}

// Drains the next clip without waiting for the rest of its aftermath, as when the game is quitting.
export fn Recorder.drain_early(edit self, edit out: [u8]) -> Size fails DrainProblem {
  claim never allocates
  claim never panics
  claim terminates
  claim succeeds == old (@clip_size() is some(size) and size <= out.size)
  claim if fails { identical(self, old self) } else { @has_drained(old self, out[..result]) }

  @recording.drain(edit out)
}

// Whether `bytes` is the clip that was next, and just that clip's marks have left the queue.
pub spec fn Recorder.has_drained(self, earlier: Recorder, bytes: [u8]) -> Bool {
  earlier.clip_size() == bytes.size
    and replay_in(bytes) is some(clip)
    and earlier.recording.is_next_clip(clip)
    and earlier.recording.pending() == clip.marks + @recording.pending()
    and earlier.recording.floors()[clip.marks.size..] == @recording.floors()
}

// A buffer of this size holds any clip of a recorder that has these limits.
export fn max_clip_size(limits: Limits) -> Size { limits.largest_clip() }

// Explains a refusal, for a log.
export fn describe_refusal(reason: Refusal) -> Str { reason.reason }
