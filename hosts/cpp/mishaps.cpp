// What a tester gets when a game's clock or its records go wrong.
#include <string>

#include "session.hpp"

namespace {

void marks_stop_while_the_clock_is_negative() {
  Sample game;
  game.play_through(50);
  game.time_of = [](uint64_t) { return static_cast<uint64_t>(-20'000); };
  while (game.frame <= 150) {
    game.play_through(game.frame);
    CHECK(game.recorder.try_mark(1) == replay::MarkResult::clock_went_back);
  }

  game.time_of = Sample::usual_time;
  game.play_through(151);
  CHECK(game.refusals == std::vector<replay_Refusal>(100, replay_Refusal_malformed) && game.recorder.mark(1));
  game.play_through(251);

  replay::Player player(replay::bytes_of(game.clips.at(0)));
  game.check_summary(player, 0, 151, 100);
  CHECK(player.marks().size() == 1 && player.marks()[0].frame.number == 51);
  while (player.frame().number < 51) CHECK(player.next_frame());
  CHECK(player.frame().time == 3'020'000 && player.get<float>(7, 0) == 75.5f);
}

void an_end_of_frame_of_the_wrong_size_doesnt_stop_marks() {
  Sample game;
  game.play_through(50);
  game.stream.append(replay::bytes_of(std::vector<uint8_t>{6, 7, 0, 0, 0, 255, 255, 255, 255, 255, 255, 255}));
  game.push();
  CHECK(game.refusals == std::vector<replay_Refusal>{replay_Refusal_malformed} && game.recorder.mark(1));
  game.play_through(150);
  CHECK(replay::Player(replay::bytes_of(game.clips.at(0))).marks()[0].frame.number == 50);
}

void a_gap_longer_than_the_window_leaves_one_frame_of_lead_in() {
  Sample game;
  game.time_of = [](uint64_t frame) { return Sample::usual_time(frame) + (frame >= 2000 ? 15'000'000 : 0); };
  game.play_through(2000);
  CHECK(game.recorder.mark(1));
  game.play_through(2999);
  CHECK(game.clips.size() == 1);

  replay::Player player(replay::bytes_of(game.clips[0]));
  game.check_summary(player, 1999, 2100, 0);
  Sample::check_values(player);
}

void a_paused_clock_holds_a_clip_back() {
  Sample game;
  game.time_of = [](uint64_t frame) { return frame > 2000 ? 40'000'000 : Sample::usual_time(frame); };
  game.play_through(2000);
  CHECK(game.recorder.mark(1));
  game.play_through(2999);
  CHECK(game.clips.empty() && game.refusals.empty());
  game.finish();
  CHECK(game.clips.size() == 1);

  replay::Player player(replay::bytes_of(game.clips[0]));
  replay_Summary summary = player.summary();
  CHECK(summary.first.number == 1500 && summary.lead_in == replay_Coverage_whole);
  CHECK(summary.last.number == 2999 && summary.aftermath == replay_Coverage_drained_early);
  Sample::check_values(player);
}

void a_time_far_in_the_future_stops_frames_and_marks_even_after_a_clear() {
  Sample game;
  game.time_of = [](uint64_t frame) { return frame == 50 ? uint64_t{1} << 50 : Sample::usual_time(frame); };
  game.play_through(1000);
  game.recorder.clear_history();
  game.play_through(2000);
  CHECK(game.recorder.try_mark(1) == replay::MarkResult::clock_went_back);
  game.play_through(2999);
  CHECK(game.refusals == std::vector<replay_Refusal>(2949, replay_Refusal_time_went_back));

  replay_Reach reach = game.recorder.reach().value();
  CHECK(reach.oldest.number == 50 && reach.newest.number == 50);
  game.finish();
  CHECK(game.clips.empty());
}

// Frame 1,000 removes the old level, and the new one comes in that frame or the next.
void a_level_that_replaces_another_in_one_frame_needs_room_for_both(bool is_same_frame) {
  const std::string old_level(768 << 10, 'o'), new_level(768 << 10, 'n');
  Sample game;
  game.stream.create(8);
  game.link(game.stream, 8, 1, replay::bytes_of(old_level));
  game.play_through(999);
  game.stream.remove(8);
  if (!is_same_frame) game.play_through(1000);
  game.stream.create(9);
  game.link(game.stream, 9, 2, replay::bytes_of(new_level));

  std::vector<replay_Refusal> due;
  if (is_same_frame) due = {replay_Refusal_too_many_resource_bytes, replay_Refusal_unknown_resource};
  replay::Player player(replay::bytes_of(game.usual_clip(std::ssize(due))));
  CHECK(game.refusals == due);
  do {
    CHECK(player.objects() == (std::vector<uint32_t>{7, 9}));
    if (is_same_frame) CHECK(player.fields(9).empty());
    else CHECK(player.link(9, 1) == 2u && replay::text_of(player.bytes(9, 1).value()) == new_level);
  } while (player.next_frame());
}

void a_refused_resource_leaves_its_old_contents_showing() {
  Sample game;
  game.stream.create(8);
  game.link(game.stream, 8, 1, replay::bytes_of("aaa"));
  game.play_through(49);
  game.stream.resource(1, replay::bytes_of(std::string(2 << 20, 'b')));
  game.stream.create(9);
  game.link(game.stream, 9, 1, replay::bytes_of("ccccc"));

  replay::Player player(replay::bytes_of(game.usual_clip(1)));
  CHECK(game.refusals[0] == replay_Refusal_too_long);
  do {
    for (uint32_t object : {8, 9}) CHECK(replay::text_of(player.bytes(object, 1).value()) == "aaa");
  } while (player.next_frame());
}

}  // namespace

int main() {
  marks_stop_while_the_clock_is_negative();
  an_end_of_frame_of_the_wrong_size_doesnt_stop_marks();
  a_gap_longer_than_the_window_leaves_one_frame_of_lead_in();
  a_paused_clock_holds_a_clip_back();
  a_time_far_in_the_future_stops_frames_and_marks_even_after_a_clear();
  a_level_that_replaces_another_in_one_frame_needs_room_for_both(/*is_same_frame=*/true);
  a_level_that_replaces_another_in_one_frame_needs_room_for_both(/*is_same_frame=*/false);
  a_refused_resource_leaves_its_old_contents_showing();
}
