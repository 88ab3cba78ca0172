// Callbacks that throw, or that push another stream.
#include <algorithm>
#include <random>
#include <string>

#include "session.hpp"

namespace {

struct DiskFull {};

// Lets `good` callbacks return, and has just the next one throw.
void throw_in_callback(Session& game, size_t good) {
  game.meddle = [good, calls = size_t{0}]() mutable {
    if (calls++ == good) throw DiskFull{};
  };
}

bool push_throws(Session& game) try {
  game.push();
  return false;
} catch (DiskFull) {
  return true;
}

void a_save_that_throws_doesnt_repeat_a_frame() {
  Session game = small_session();
  game.stream.end_frame(0);
  game.push();
  CHECK(game.recorder.mark(1));

  throw_in_callback(game, 0);
  game.stream.end_frame(20'000);
  CHECK(push_throws(game));
  game.stream.end_frame(40'000);
  CHECK(!push_throws(game) && game.recorder.mark(2));
  game.finish();
  CHECK(replay::Player(replay::bytes_of(game.clips.at(1))).summary().last.number == 2);
}

std::string frames_shown_by(const replay::Clip& clip) {
  using std::to_string;
  replay::Player player(replay::bytes_of(clip));
  std::string text;
  do {
    text += "\nframe " + to_string(player.frame().number) + " at " + to_string(player.frame().time);
    for (uint32_t object : player.objects()) {
      text += " object " + to_string(object);
      for (uint16_t field : player.fields(object)) {
        text += " " + to_string(field) + "=" + to_string(player.get<int>(object, field).value());
      }
    }
  } while (player.next_frame());
  return text;
}

// Pushes several frames at a time, with some records that are refused and some that are held up.
void play_at_random(Session& game, unsigned seed) {
  std::mt19937 random(seed);
  uint64_t time = 0;
  for (int batch = 0; batch < 8; batch++) {
    for (int n = 0; n < 100; n++) {
      uint32_t object = random() % 3, kind = random() % 40;
      if (kind < 6) game.stream.create(object);
      else if (kind < 7) game.stream.remove(object);
      else if (kind < 8) game.stream.set_bytes(object, 0, replay::bytes_of(std::string(99, 'x')));
      else if (kind < 30) game.stream.set(object, random() % 2, n);
      else game.stream.end_frame(time += random() % 1000);
    }

    while (push_throws(game)) {}
    CHECK(game.recorder.mark(0));
  }

  game.meddle = [] {};
  game.finish();
}

void whichever_callback_throws_the_same_game_is_recorded() {
  for (unsigned seed = 0; seed < 5; seed++) {
    Session calm = small_session();
    play_at_random(calm, seed);
    for (size_t call = 0; call < calm.clips.size() + calm.refusals.size(); call++) {
      Session upset = small_session();
      throw_in_callback(upset, call);
      play_at_random(upset, seed);
      CHECK(upset.refusals == calm.refusals && upset.clips.size() == calm.clips.size());
      for (size_t i = 0; i < calm.clips.size(); i++) {
        CHECK(frames_shown_by(upset.clips[i]) == frames_shown_by(calm.clips[i]));
      }
    }
  }
}

void a_second_stream_can_follow_a_record_thats_too_long(bool does_throw) {
  Sample game;
  replay::Stream log;
  auto write_log = [&] {
    log.set(7, 1, 9);
    game.push(log);
  };

  game.meddle = [&] {
    if (game.clips.empty()) does_throw ? throw DiskFull{} : write_log();
  };

  game.play_through(49);
  game.stream.resource(1, replay::bytes_of(std::vector<uint8_t>(2 << 20, 255)));
  try {
    game.play_through(50);
    CHECK(!does_throw);
  } catch (DiskFull) {
    game.meddle = [] {};
    write_log();
  }

  replay::Player player(replay::bytes_of(game.usual_clip(1)));
  CHECK(game.refusals[0] == replay_Refusal_too_long);
  do CHECK(player.get<int>(7, 1) == 9);
  while (player.next_frame());
}

// Three streams of whole records are pushed in any order, and each callback may push one or throw.
// Stream s counts up in field 0 of object s, and ends a frame after each step.
void each_record_of_each_stream_is_recorded_or_refused(unsigned seed) {
  std::mt19937 random(seed);
  Session game({.scene = {.objects = 3, .fields = 3, .field_bytes = 12, .resources = 0, .resource_bytes = 0},
                .history_bytes = 1 << 16, .marks = 1},
               {.before_ms = 1000, .after_ms = 0});
  replay::Stream streams[3];
  int counts[3] = {};
  std::vector<replay_Refusal> due;
  auto push_any = [&] { game.push(streams[random() % 3]); };
  game.meddle = [&] {
    if (random() % 2) push_any();
    if (random() % 3 == 0) throw DiskFull{};
  };

  for (uint32_t s = 0; s < 3; s++) streams[s].create(s);
  for (int turn = 0; turn < 200; turn++) try {
    uint32_t s = random() % 3, kind = random() % 10;
    if (kind < 4) {
      streams[s].set(s, 0, ++counts[s]);
      streams[s].end_frame(0);
    } else if (kind < 6) {
      streams[s].resource(0, replay::bytes_of(std::vector<uint8_t>(15 + random() % 50, uint8_t(random()))));
      due.push_back(replay_Refusal_too_long);
    } else if (kind < 7) {
      streams[s].remove(9);
      due.push_back(replay_Refusal_unknown_object);
    } else {
      if (kind < 8) (void)game.recorder.mark(0);
      push_any();
    }
  } catch (DiskFull) {
  }

  game.meddle = [] {};
  for (replay::Stream& stream : streams) game.push(stream);
  CHECK(std::ranges::is_permutation(due, game.refusals) && game.recorder.mark(0));
  game.finish();

  replay::Player player(replay::bytes_of(game.clips.back()));
  int shown[3] = {};
  do {
    for (uint32_t s = 0; s < 3; s++) {
      int count = player.get<int>(s, 0).value_or(0);
      CHECK(count == shown[s] || count == ++shown[s]);
    }
  } while (player.next_frame());
  CHECK(std::ranges::equal(shown, counts) && player.frame().number + 1 == counts[0] + counts[1] + counts[2]);
}

}  // namespace

int main() {
  a_save_that_throws_doesnt_repeat_a_frame();
  whichever_callback_throws_the_same_game_is_recorded();
  a_second_stream_can_follow_a_record_thats_too_long(/*does_throw=*/false);
  a_second_stream_can_follow_a_record_thats_too_long(/*does_throw=*/true);
  for (unsigned seed = 0; seed < 500; seed++) each_record_of_each_stream_is_recorded_or_refused(seed);
}
