// What a tester gets when a game's clock or its records go wrong.
#include "session.hpp"

namespace {

void marks_stop_while_the_clock_is_negative() {
  Sample game;
  game.play_through(50);
  game.time_of = [](uint64_t) { return static_cast<uint64_t>(-20'000); };
  while (game.frame <= 150) {
    game.play_through(game.frame);
    CHECK(game.recorder.try_mark(1) == replay::MarkResult::clock_went_back);
  }

  game.time_of = Sample::usual_time;
  game.play_through(151);
  CHECK(game.refusals == std::vector<replay_Refusal>(100, replay_Refusal_malformed) && game.recorder.mark(1));
  game.play_through(251);

  replay::Player player(replay::bytes_of(game.clips.at(0)));
  game.check_summary(player, 0, 151, 100);
  CHECK(player.marks().size() == 1 && player.marks()[0].frame.number == 51);
  while (player.frame().number < 51) CHECK(player.next_frame());
  CHECK(player.frame().time == 3'020'000 && player.get<float>(7, 0) == 75.5f);
}

void an_end_of_frame_of_the_wrong_size_doesnt_stop_marks() {
  Sample game;
  game.play_through(50);
  game.stream.append(replay::bytes_of(std::vector<uint8_t>{6, 7, 0, 0, 0, 255, 255, 255, 255, 255, 255, 255}));
  game.push();
  CHECK(game.refusals == std::vector<replay_Refusal>{replay_Refusal_malformed} && game.recorder.mark(1));
  game.play_through(150);
  CHECK(replay::Player(replay::bytes_of(game.clips.at(0))).marks()[0].frame.number == 50);
}

}  // namespace

int main() {
  marks_stop_while_the_clock_is_negative();
  an_end_of_frame_of_the_wrong_size_doesnt_stop_marks();
}
