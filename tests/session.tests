// The game that the recorder's examples are played in. Frame n ends at n × 100 ms, and sets field 0
// of object 1 to n. Unless a test says otherwise, the window is 1 s before and 0.5 s after.

import ../core/marks { Window }
import ../core/record { Record }
import ../core/recording { Limits }
import ../core/refusal { Refusal }
import ../core/scene { SceneLimits }
import ../core/timeline { Keep }
import ../helpers { encoded }
import ../player { Player }
import ../replay { Recorder }

// The history that such a frame takes.
pub const frame_size = 28

pub const ample = SceneLimits {
  objects: 4,
  fields: 8,
  field_bytes: 1000,
  resources: 4,
  resource_bytes: 4000,
}

pub fn numbered(n: Int) -> List<u8> { copy u32(n).le_bytes()[..] }

pub fn time_of(frame: Int) -> Int { frame * 100_000 }

// A frame's records, for a test that pushes them itself.
pub fn encoded_frame(n: Int) -> List<u8> {
  encoded([:set(1, 0, numbered(n)), :end_frame(time_of(n))])
}

// A recorder, and the clips that have come out of it.
pub data Session {
  recorder: Recorder,
  // Whether each clip is drained as soon as it's ready, as replay.hpp does.
  is_prompt: Bool,
  // The number of the frame that's open.
  frame: Int = 0,
  clips: List<List<u8>> = [],
}

// Returns a session that has created object 1, and played to the end of frame `last`. If that's -1,
// no frame has ended.
pub fn played_to(
  last: Int,
  history_bytes: u32 = 2000,
  before_ms: u32 = 1000,
  after_ms: u32 = 500,
  marks: u32 = 4,
  scene: SceneLimits = ample,
  keep: Keep = :every_record,
  is_prompt: Bool = true,
) -> Session {
  limits = Limits { scene, history_bytes, marks }
  recorder = Recorder.keeping(limits, Window { before_ms, after_ms }, keep)
  var game = Session { recorder, is_prompt }
  game.send([:create(1)])
  game.play_to(last)
  game
}

// Pushes bytes that mustn't be refused. They may only be held up in a prompt session, and by
// cutting an aftermath, so that a test sees it in `clips`.
pub fn Session.push(edit self, bytes: [u8]) {
  var used = 0
  while used < bytes.size {
    progress = @recorder.push(bytes[used..])
    used += progress.used
    if progress.outcome != :accepted {
      expect progress.outcome == :drain_first and @is_prompt
      @drain_early()
      expect Player.open(@last_clip()).summary().aftermath == :short_of_memory
    }

    while @is_prompt and @recorder.clip_state() == :ready { @drain_early() }
  }
}

pub fn Session.send(edit self, changes: [Record]) { @push(encoded(changes)) }

pub fn Session.send_bad(edit self, change: Record, reason: Refusal) {
  expect @recorder.push(encoded([change])).outcome == :refused(reason)
}

// Sends the rest of the open frame's changes, and ends it.
pub fn Session.end_frame(edit self, changes: [Record] = []) {
  @send(changes)
  @send([:end_frame(time_of(@frame))])
  @frame += 1
}

// Each frame sends `extra` after its own set.
pub fn Session.play_to(edit self, last: Int, extra: [Record] = []) {
  while @frame <= last {
    @send([:set(1, 0, numbered(@frame))])
    @end_frame(extra)
  }
}

pub fn Session.mark_at(edit self, frame: Int) {
  @play_to(frame)
  @recorder.mark(0)
}

// Drains the next clip, which has to be ready.
pub fn Session.drain(edit self) {
  var out = @room_for_clip()
  expect @recorder.drain(edit out) == out.size
  @clips.push(out)
}

// Drains the next clip, whether or not it's ready.
pub fn Session.drain_early(edit self) {
  var out = @room_for_clip()
  expect @recorder.drain_early(edit out) == out.size
  @clips.push(out)
}

fn Session.room_for_clip(self) -> List<u8> {
  List.filled(@recorder.clip_size() else panic("no clip"), u8(0))
}

pub fn Session.last_clip(self) -> [u8] { @clips.last() else panic("no clip") }

// Returns a player that's showing a frame of the last clip.
pub fn Session.showing(self, frame: Int) -> Player {
  var shown = Player.open(@last_clip())
  while shown.frame().number != frame { expect shown.next_frame() }
  shown
}

// Checks the times that the recorder says it reaches, and describes the rest.
pub fn Session.reach(self) -> Text {
  told = @recorder.reach() else return "no frame"
  for frame in [told.oldest, told.newest] { expect frame.time == time_of(frame.number) }
  "{told.oldest.number} to {told.newest.number} in {told.history_bytes}"
}

// A clip's lead-in, first frame, marked frames, last frame and aftermath.
pub fn summary_of(clip: [u8]) -> Text {
  shown = Player.open(clip)
  about = shown.summary()
  marks = shown.marks().map(mark => mark.frame.number)
  "{about.lead_in.name} {about.first.number} {marks} {about.last.number} {about.aftermath.name}"
}

// Checks that each frame of each clip shows its own number, and describes the clips.
pub fn Session.summaries(self) -> List<Text> {
  @clips.map(clip => {
    var shown = Player.open(clip)
    loop {
      expect shown.value(1, 0) == :bytes(numbered(shown.frame().number))
      if not shown.next_frame() { break }
    }

    summary_of(clip)
  })
}
