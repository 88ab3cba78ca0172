// What a recorder that keeps only changes spends its history on. Frame n ends at n × 100 ms, and
// the window is 1 s before and 0.5 s after.

import ../core/marks { Window }
import ../core/record { Record }
import ../core/recording { Limits }
import ../core/refusal { Refusal }
import ../core/scene { SceneLimits }
import ../core/timeline { Keep }
import ../helpers { encoded }
import ../player { Player }
import ../replay { Recorder }

// `spent` is the history that each frame after the first has taken, while none has been given up.
data Session {
  recorder: Recorder,
  frame: Int = 0,
  spent: List<Int> = [],
  clips: List<List<u8>> = [],
}

// Returns a session whose frame 0 has created object 1 and set its fields 0 to 3, but hasn't ended.
fn unended(
  keep: Keep = :only_changes,
  history_bytes: u32 = 2000,
  field_bytes: u32 = 1000,
) -> Session {
  scene = SceneLimits { objects: 4, fields: 8, field_bytes, resources: 2, resource_bytes: 1000 }
  limits = Limits { scene, history_bytes, marks: 2 }
  window = Window { before_ms: 1000, after_ms: 500 }
  var game = Session { recorder: Recorder.keeping(limits, window, keep) }
  game.send([:create(1), :set(1, 0, "zero")] + the_other_fields())
  game
}

// Returns the same session, once frame 0 has ended.
fn session(
  keep: Keep = :only_changes,
  history_bytes: u32 = 2000,
  field_bytes: u32 = 1000,
) -> Session {
  var game = unended(keep, history_bytes, field_bytes)
  game.end_frame()
  game
}

fn the_other_fields() -> List<Record> {
  [:set(1, 1, "1111"), :set(1, 2, "2222"), :set(1, 3, "3333")]
}

fn numbered(n: Int) -> List<u8> { copy u32(n).le_bytes()[..] }

// Pushes good records, and drains each clip as soon as it's ready.
fn Session.send(edit self, changes: [Record]) {
  bytes = encoded(changes)
  var used = 0
  while used < bytes.size {
    progress = @recorder.push(bytes[used..])
    expect progress.outcome is not :refused(_)
    used += progress.used
    while @recorder.clip_state() == :ready { @drain() }
  }
}

fn Session.send_bad(edit self, change: Record, reason: Refusal) {
  expect @recorder.push(encoded([change])).outcome == :refused(reason)
}

// Sends the rest of the open frame's changes, and ends it.
fn Session.end_frame(edit self, changes: [Record] = []) {
  @send(changes)
  @send([:end_frame(@frame * 100_000)])
  if @frame > 0 {
    @spent.push((@recorder.reach()?.history_bytes else never) - @spent.sum())
  }

  @frame += 1
}

// Each frame sets field 0 to its own number, and then the others to what they hold.
fn Session.play_to(edit self, last: Int) {
  while @frame <= last {
    @send([:set(1, 0, numbered(@frame))])
    @end_frame(the_other_fields())
  }
}

fn Session.drain(edit self) {
  var out = List.filled(@recorder.clip_size() else panic("no clip"), u8(0))
  _ = @recorder.drain_early(edit out)
  @clips.push(out)
}

fn Session.reach(self) -> Text {
  told = @recorder.reach() else return "no frame"
  (oldest, newest) = (told.oldest, told.newest)
  "{oldest.number} at {oldest.time} to {newest.number} at {newest.time} in {told.history_bytes}"
}

fn Session.summaries(self) -> List<Text> {
  @clips.map(clip => {
    about = Player.open(clip).summary()
    "{about.lead_in.name} {about.first.number} {about.last.number} {about.aftermath.name}"
  })
}

// Returns a player that's showing a frame of the last clip.
fn Session.showing(self, frame: Int) -> Player {
  var shown = Player.open(@clips.last() else panic("no clip"))
  while shown.frame().number != frame { expect shown.next_frame() }
  shown
}

// Makes a clip of all that's in reach.
fn Session.save(edit self) {
  @recorder.mark(0)
  @drain()
}

test "fields that are sent again take no history" {
  (keep, size) = each((Keep.only_changes, 280), (Keep.every_record, 730))
  var game = unended(keep)
  expect game.reach() == "no frame"
  game.end_frame()
  expect game.reach() == "0 at 0 to 0 at 0 in 0"
  game.play_to(50)
  expect game.reach() == "40 at 4000000 to 50 at 5000000 in {size}"
  game.send([:set(1, 0, numbered(51)), :set(1, 1, "1111")])
  expect game.reach() == "40 at 4000000 to 50 at 5000000 in {size}"
}

test "a history that just holds a window's changes gives a whole clip" {
  (keep, clip) = each(
    (Keep.only_changes, "whole 40 55 whole"),
    (Keep.every_record, "short_of_memory 45 50 short_of_memory"),
  )

  var game = session(keep, history_bytes: 420)
  game.play_to(50)
  game.recorder.mark(0)
  game.play_to(60)
  expect game.summaries() == [clip]
}

test "a resource or a link is only a repeat while it's there, and a value never equals a link" {
  var game = session()
  mesh = List.filled(100, u8(7))
  with_mesh: List<Record> = [:resource(5, mesh), :link(1, 4, 5)]
  game.end_frame(with_mesh)
  game.end_frame(with_mesh)
  game.end_frame([:set(1, 4, [5, 0, 0, 0])])
  game.end_frame(with_mesh)
  game.end_frame([:set(1, 5, ""), :set(1, 5, "")])
  expect game.spent == [137, 13, 28, 137, 24]

  game.save()
  expect game.showing(2).resource(5) == mesh and game.showing(3).resources().is_empty()
  expect game.showing(3).value(1, 4) == :bytes([5, 0, 0, 0])
  expect game.showing(4).resource(5) == mesh and game.showing(4).value(1, 4) == :link(5)
  expect game.showing(5).value(1, 5) == :bytes("")
}

test "a resource with new contents takes history, however often it changes in a frame" {
  var game = session()
  game.end_frame([:resource(5, "a"), :resource(5, "a"), :resource(5, "b"), :link(1, 4, 5)])
  expect game.spent == [10 + 10 + 15 + 13]
}

test "a refused record doesn't change what counts as a repeat" {
  var game = session(field_bytes: 16)
  game.send_bad(:set(1, 0, "too long"), :too_many_field_bytes)
  game.send_bad(:set(1, 0, "too long"), :too_many_field_bytes)
  game.end_frame([:set(1, 0, "zero")])
  expect game.spent == [13]

  game.save()
  expect game.showing(1).summary().refused_records == 2
}

test "a repeat costs no frame and holds up nothing, even with no room to end its frame" {
  var game = session(history_bytes: 2 * 28)
  game.play_to(2)
  if each(true, false) { game.recorder.mark(0) }
  game.send(the_other_fields())
  expect game.reach() == "0 at 0 to 2 at 200000 in 56" and game.clips.is_empty()
}

test "a field can be set again and again in a frame that has filled the history" {
  var game = session(history_bytes: 420)
  game.play_to(50)
  game.recorder.mark(0)
  game.play_to(54)
  game.send([:set(1, 0, numbered(55))] + the_other_fields())
  for n in 1001..=2000 { game.send([:set(1, 0, numbered(n))]) }
  game.end_frame()
  expect game.summaries() == ["whole 40 55 whole"]
  expect game.showing(55).value(1, 0) == :bytes(numbered(2000))
}

test "a rewrite replaces a value of the same length, from a set that changed something" {
  var game = session()
  game.end_frame([:set(1, 0, "aaaa"), :set(1, 0, "bbbb"), :set(1, 0, "zero")])
  game.end_frame(["cccc", "dddddddd", "eeeeeeee", "ffff"].map(value => Record.set(1, 0, value)))
  game.end_frame([:set(1, 0, "ffff"), :set(1, 0, "gggg")])
  expect game.spent == [28, 62, 28]

  game.save()
  expect game.showing(1).value(1, 0) == :bytes("zero")
  expect game.showing(2).value(1, 0) == :bytes("ffff")
  expect game.showing(3).value(1, 0) == :bytes("gggg")
}

test "nothing that an earlier object was sent makes a set a repeat or a rewrite" {
  (is_removed, size) = each((true, 76), (false, 67))
  var game = session()
  game.send([:set(1, 0, "aaaa")])
  if is_removed { game.send([:remove(1)]) }
  game.end_frame([:create(1), :set(1, 0, "aaaa"), :set(1, 1, "1111")])
  expect game.spent == [size]

  game.save()
  shown = game.showing(1)
  expect shown.fields(1) == [0, 1]
  expect shown.value(1, 0) == :bytes("aaaa") and shown.value(1, 1) == :bytes("1111")
}

test "a link is never a rewrite, and nor is the set that replaces it" {
  var game = session()
  game.send([:resource(5, ""), :resource(6, ""), :set(1, 0, "")])
  game.end_frame([:link(1, 0, 5), :link(1, 0, 6), :set(1, 0, "")])
  expect game.spent == [2 * 9 + 2 * 11 + 2 * 15 + 13]

  game.save()
  expect game.showing(1).value(1, 0) == :bytes("")
}

test "a set can be rewritten after a drain, and after an end of frame that's refused" {
  var game = session()
  game.play_to(50)
  game.recorder.mark(0)
  game.send([:set(1, 0, "aaaa")])
  game.drain()
  expect game.summaries() == ["whole 40 50 drained_early"]
  expect game.showing(50).value(1, 0) == :bytes(numbered(50))

  game.send_bad(:end_frame(0), :time_went_back)
  game.end_frame([:set(1, 0, "bbbb")])
  expect game.reach() == "41 at 4100000 to 51 at 5100000 in {10 * 28}"
  game.save()
  expect game.showing(51).value(1, 0) == :bytes("bbbb")
}

test "a frame is only larger than the history if its changes are" {
  var game = session(history_bytes: 28)
  for n in 1..=100 { game.send([:set(1, 0, numbered(n))] + the_other_fields()) }
  game.end_frame()
  expect game.reach() == "0 at 0 to 1 at 100000 in 28"
}

test "a repeat or a rewrite doesn't hold up a push in a frame that has outgrown the history" {
  var game = session(history_bytes: 30)
  game.send([:set(1, 0, "aaaa"), :set(1, 4, "bbbb"), :set(1, 5, "cccc")])
  game.recorder.mark(0)
  game.send([:set(1, 0, "AAAA"), :set(1, 4, "BBBB"), :set(1, 5, "CCCC")] + the_other_fields())
  expect game.clips.is_empty()

  game.end_frame()
  expect game.summaries() == ["whole 0 0 short_of_memory"]
  game.save()
  shown = game.showing(1)
  expect shown.value(1, 0) == :bytes("AAAA") and shown.value(1, 5) == :bytes("CCCC")
}
