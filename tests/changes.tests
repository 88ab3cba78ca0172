// What a recorder that keeps only changes spends its history on, in the game of session.tests.

import ../core/record { Record }
import ../core/scene { SceneLimits }
import ../core/timeline { Keep }
import ./session { Session, ample, numbered, played_to, summary_of }

// Returns a session whose frame 0 has set fields 0 to 3, but hasn't ended.
fn unended(
  keep: Keep = :only_changes,
  history_bytes: u32 = 2000,
  field_bytes: u32 = 1000,
) -> Session {
  var game = played_to(-1, history_bytes, scene: SceneLimits { ..ample, field_bytes }, keep: keep)
  game.send([:set(1, 0, "zero")] + the_other_fields())
  game
}

// Returns the same session, once frame 0 has ended.
fn begun(
  keep: Keep = :only_changes,
  history_bytes: u32 = 2000,
  field_bytes: u32 = 1000,
) -> Session {
  var game = unended(keep, history_bytes, field_bytes)
  game.end_frame()
  game
}

fn the_other_fields() -> List<Record> {
  [:set(1, 1, "1111"), :set(1, 2, "2222"), :set(1, 3, "3333")]
}

// Each frame also sets the other fields to what they hold.
fn Session.repeat_to(edit self, last: Int) { @play_to(last, extra: the_other_fields()) }

// Ends a frame as `end_frame` does, and returns the history that it took, if none was given up.
fn Session.cost_of_frame(edit self, changes: [Record]) -> Int {
  before = @recorder.reach()?.history_bytes else never
  @end_frame(changes)
  (@recorder.reach()?.history_bytes else never) - before
}

// Makes a clip of all that's in reach.
fn Session.save(edit self) {
  @recorder.mark(0)
  @drain_early()
}

test "fields that are sent again take no history" {
  (keep, size) = each((Keep.only_changes, 280), (Keep.every_record, 730))
  var game = unended(keep)
  expect game.reach() == "no frame"
  game.end_frame()
  expect game.reach() == "0 to 0 in 0"
  game.repeat_to(50)
  expect game.reach() == "40 to 50 in {size}"
  game.send([:set(1, 0, numbered(51)), :set(1, 1, "1111")])
  expect game.reach() == "40 to 50 in {size}"
}

test "a history that just holds a window's changes gives a whole clip" {
  (keep, clip) = each(
    (Keep.only_changes, "whole 40 [50] 55 whole"),
    (Keep.every_record, "short_of_memory 45 [50] 50 short_of_memory"),
  )

  var game = begun(keep, history_bytes: 420)
  game.repeat_to(50)
  game.recorder.mark(0)
  game.repeat_to(60)
  expect game.clips.map(summary_of) == [clip]
}

test "a resource or a link is only a repeat while it's there, and a value never equals a link" {
  var game = begun()
  mesh = List.filled(100, u8(7))
  with_mesh: List<Record> = [:resource(5, mesh), :link(1, 4, 5)]
  expect game.cost_of_frame(with_mesh) == 137
  expect game.cost_of_frame(with_mesh) == 13
  expect game.cost_of_frame([:set(1, 4, [5, 0, 0, 0])]) == 28
  expect game.cost_of_frame(with_mesh) == 137
  expect game.cost_of_frame([:set(1, 5, ""), :set(1, 5, "")]) == 24

  game.save()
  expect game.showing(2).resource(5) == mesh and game.showing(3).resources().is_empty()
  expect game.showing(3).value(1, 4) == :bytes([5, 0, 0, 0])
  expect game.showing(4).resource(5) == mesh and game.showing(4).value(1, 4) == :link(5)
  expect game.showing(5).value(1, 5) == :bytes("")
}

test "a resource with new contents takes history, however often it changes in a frame" {
  var game = begun()
  game.send([:resource(5, "a"), :resource(5, "a"), :resource(5, "b")])
  expect game.cost_of_frame([:link(1, 4, 5)]) == 10 + 10 + 15 + 13
}

test "a refused record doesn't change what counts as a repeat" {
  var game = begun(field_bytes: 16)
  game.send_bad(:set(1, 0, "too long"), :too_many_field_bytes)
  game.send_bad(:set(1, 0, "too long"), :too_many_field_bytes)
  expect game.cost_of_frame([:set(1, 0, "zero")]) == 13

  game.save()
  expect game.showing(1).summary().refused_records == 2
}

test "a repeat costs no frame and holds up nothing, even with no room to end its frame" {
  var game = begun(history_bytes: 2 * 28)
  game.repeat_to(2)
  if each(true, false) { game.recorder.mark(0) }
  game.send(the_other_fields())
  expect game.reach() == "0 to 2 in 56" and game.clips.is_empty()
}

test "a field can be set again and again in a frame that has filled the history" {
  var game = begun(history_bytes: 420)
  game.repeat_to(50)
  game.recorder.mark(0)
  game.repeat_to(54)
  game.send([:set(1, 0, numbered(55))] + the_other_fields())
  for n in 1001..=2000 { game.send([:set(1, 0, numbered(n))]) }
  game.end_frame()
  expect game.clips.map(summary_of) == ["whole 40 [50] 55 whole"]
  expect game.showing(55).value(1, 0) == :bytes(numbered(2000))
}

test "a rewrite replaces a value of the same length, from a set that changed something" {
  var game = begun()
  expect game.cost_of_frame([:set(1, 0, "aaaa"), :set(1, 0, "bbbb"), :set(1, 0, "zero")]) == 28
  for value in ["cccc", "dddddddd", "eeeeeeee"] { game.send([:set(1, 0, value)]) }
  expect game.cost_of_frame([:set(1, 0, "ffff")]) == 62
  expect game.cost_of_frame([:set(1, 0, "ffff"), :set(1, 0, "gggg")]) == 28

  game.save()
  expect game.showing(1).value(1, 0) == :bytes("zero")
  expect game.showing(2).value(1, 0) == :bytes("ffff")
  expect game.showing(3).value(1, 0) == :bytes("gggg")
}

test "nothing that an earlier object was sent makes a set a repeat or a rewrite" {
  (is_removed, size) = each((true, 76), (false, 67))
  var game = begun()
  game.send([:set(1, 0, "aaaa")])
  if is_removed { game.send([:remove(1)]) }
  expect game.cost_of_frame([:create(1), :set(1, 0, "aaaa"), :set(1, 1, "1111")]) == size

  game.save()
  shown = game.showing(1)
  expect shown.fields(1) == [0, 1]
  expect shown.value(1, 0) == :bytes("aaaa") and shown.value(1, 1) == :bytes("1111")
}

test "a link is never a rewrite, and nor is the set that replaces it" {
  var game = begun()
  game.send([:resource(5, ""), :resource(6, ""), :set(1, 0, "")])
  expect game.cost_of_frame([:link(1, 0, 5), :link(1, 0, 6), :set(1, 0, "")])
    == 2 * 9 + 2 * 11 + 2 * 15 + 13

  game.save()
  expect game.showing(1).value(1, 0) == :bytes("")
}

test "a set can be rewritten after a drain, and after an end of frame that's refused" {
  var game = begun()
  game.repeat_to(50)
  game.recorder.mark(0)
  game.send([:set(1, 0, "aaaa")])
  game.drain_early()
  expect game.clips.map(summary_of) == ["whole 40 [50] 50 drained_early"]
  expect game.showing(50).value(1, 0) == :bytes(numbered(50))

  game.send_bad(:end_frame(0), :time_went_back)
  game.end_frame([:set(1, 0, "bbbb")])
  expect game.reach() == "41 to 51 in {10 * 28}"
  game.save()
  expect game.showing(51).value(1, 0) == :bytes("bbbb")
}

test "a frame is only larger than the history if its changes are" {
  var game = begun(history_bytes: 28)
  for n in 1..=100 { game.send([:set(1, 0, numbered(n))] + the_other_fields()) }
  game.end_frame()
  expect game.reach() == "0 to 1 in 28"
}

test "a repeat or a rewrite doesn't hold up a push in a frame that has outgrown the history" {
  var game = begun(history_bytes: 30)
  game.send([:set(1, 0, "aaaa"), :set(1, 4, "bbbb"), :set(1, 5, "cccc")])
  game.recorder.mark(0)
  game.send([:set(1, 0, "AAAA"), :set(1, 4, "BBBB"), :set(1, 5, "CCCC")] + the_other_fields())
  expect game.clips.is_empty()

  game.end_frame()
  expect game.clips.map(summary_of) == ["whole 0 [0] 0 short_of_memory"]
  game.save()
  shown = game.showing(1)
  expect shown.value(1, 0) == :bytes("AAAA") and shown.value(1, 5) == :bytes("CCCC")
}
