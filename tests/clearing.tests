// What clearing the history does, in the game of session.tests.

import ../helpers { encoded }
import ../player { Player }
import ./session { Session, numbered, played_to }

fn Session.clear_at(edit self, frame: Int) {
  @play_to(frame)
  @recorder.clear_history()
}

test "clearing frees the history, which then fills as it did" {
  var game = played_to(50)
  expect game.reach() == "40 to 50 in 280"
  game.recorder.clear_history()
  expect game.reach() == "50 to 50 in 0"
  game.recorder.clear_history()
  expect game.reach() == "50 to 50 in 0"
  game.play_to(53)
  expect game.reach() == "50 to 53 in 84"
  game.play_to(61)
  expect game.reach() == "51 to 61 in 280"
}

test "a lead-in that reaches the frame at which the game cleared is whole" {
  (marked, first, last) = each((50, 50, 55), (53, 50, 58), (70, 60, 75))
  var game = played_to(50)
  game.recorder.clear_history()
  game.mark_at(marked)
  game.play_to(80)
  expect game.summaries() == ["whole {first} [{marked}] {last} whole"]
}

test "clearing does nothing before a frame has ended" {
  var game = played_to(-1)
  game.recorder.clear_history()
  expect game.reach() == "no frame"
  game.mark_at(3)
  game.play_to(10)
  expect game.summaries() == ["whole 0 [3] 8 whole"]
}

test "a clip carries nothing that only the forgotten frames had" {
  (gone, kept) = (List.filled(100, u8(0xa5)), List.filled(100, u8(0xb6)))
  var game = played_to(44)
  game.send([:create(2), :resource(5, gone), :link(2, 0, 5)])
  game.play_to(47)
  game.send([:resource(6, kept), :link(1, 1, 6)])
  game.play_to(49)
  game.send([:remove(2)])
  game.clear_at(50)
  game.mark_at(53)
  game.play_to(60)
  expect game.summaries() == ["whole 50 [53] 58 whole"]
  expect not game.clips[0].contains(gone)

  var shown = Player.open(game.clips[0])
  loop {
    expect shown.objects() == [1] and shown.fields(1) == [0, 1] and shown.resources() == [6]
    expect shown.value(1, 1) == :link(6) and shown.resource(6) == kept
    if not shown.next_frame() { break }
  }
}

test "a rewrite that's half pushed when the game clears is still a rewrite" {
  var game = played_to(50, keep: :only_changes)
  game.send([:set(1, 0, "open")])
  rewrite = encoded([:set(1, 0, numbered(51))])
  game.push(rewrite[..7])
  game.recorder.clear_history()
  game.push(rewrite[7..])
  game.end_frame()
  expect game.reach() == "50 to 51 in 28"
  game.recorder.mark(0)
  game.play_to(60)
  expect game.summaries() == ["whole 50 [51] 56 whole"]
}

test "a lead-in is short of memory once it loses the frame at which the game cleared" {
  (marked, lead_in) = each((55, "whole 50"), (56, "short_of_memory 51"))
  var game = played_to(50, history_bytes: 140)
  game.recorder.clear_history()
  game.mark_at(marked)
  game.drain_early()
  expect game.summaries() == ["{lead_in} [{marked}] {marked} drained_early"]
}

test "a level that outgrows the history has a whole lead-in if the game clears after its frame" {
  (when, lead_in) =
    each(("after", "whole"), ("before", "short_of_memory"), ("never", "short_of_memory"))

  var game = played_to(49)
  game.send([:set(1, 0, numbered(50)), :resource(1, List.filled(3000, u8(7))), :link(1, 1, 1)])
  if when == "before" { game.recorder.clear_history() }
  game.end_frame()
  if when == "after" { game.recorder.clear_history() }
  game.mark_at(53)
  game.play_to(60)
  expect game.summaries() == ["{lead_in} 50 [53] 58 whole"]
}

test "a mark from before the game cleared gets the clip that it would have" {
  marked = each(46, 48, 50)
  var game = played_to(40)
  game.mark_at(marked)
  var uncleared = copy game
  game.clear_at(50)
  expect game.reach() == "{marked - 10} to 50 in {(60 - marked) * 28}"
  game.play_to(56)
  uncleared.play_to(56)
  expect game.clips == uncleared.clips

  // Once that clip is drained, the earlier frames are gone.
  expect game.reach() == "50 to 56 in 168"
  game.mark_at(57)
  game.play_to(70)
  expect game.summaries()
    == ["whole {marked - 10} [{marked}] {marked + 5} whole", "whole 50 [57] 62 whole"]
}

test "a mark from after the game cleared shares an earlier clip that it overlaps" {
  var game = played_to(40)
  game.mark_at(48)
  game.clear_at(50)
  game.mark_at(52)
  game.play_to(57)
  expect game.summaries() == ["whole 38 [48, 52] 57 whole"]
  expect game.reach() == "50 to 57 in 196"
}

test "each clip that's queued begins where the game last cleared before its mark" {
  var game = played_to(0, history_bytes: 4000, is_prompt: false)
  game.mark_at(20)
  game.clear_at(35)
  game.mark_at(40)
  game.clear_at(40)
  game.clear_at(58)
  game.mark_at(60)
  game.clear_at(66)
  for _ in 0..3 { game.drain_early() }
  expect game.summaries()
    == ["whole 10 [20] 25 whole", "whole 35 [40] 45 whole", "whole 58 [60] 65 whole"]
  expect game.reach() == "66 to 66 in 0"
}

test "clearing doesn't hide that an earlier mark's lead-in was short of memory" {
  var game = played_to(50, history_bytes: 0)
  game.recorder.mark(0)
  game.recorder.clear_history()
  game.drain_early()
  expect game.summaries() == ["short_of_memory 50 [50] 50 drained_early"]
}
