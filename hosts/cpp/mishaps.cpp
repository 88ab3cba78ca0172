// Plays README's first sample with something going wrong, and checks that the clip is still whole.
#include <functional>

#include "check.hpp"
#include "replay.hpp"

namespace {

struct DiskFull {};

// Frame n ends at n × 20 ms, and sets field 0 of object 7 to n ÷ 2.
struct Sample {
  replay::Recorder recorder{{.scene = {.objects = 1000, .fields = 8000, .field_bytes = 1 << 17,
                                       .resources = 100, .resource_bytes = 1 << 20},
                             .history_bytes = 16 << 20, .marks = 16},
                            {.before_ms = 10'000, .after_ms = 2000}};
  replay::Stream stream;
  uint64_t frame = 0;
  std::vector<replay::Clip> clips;
  std::vector<replay_Refusal> refusals;
  std::function<void()> after_refusal = [] {};
  std::function<void(replay::Clip)> save = [this](replay::Clip clip) { clips.push_back(std::move(clip)); };
  std::function<void(replay_Refusal)> complain = [this](replay_Refusal why) {
    refusals.push_back(why);
    after_refusal();
  };

  Sample() { stream.create(7); }

  void push(replay::Stream& from) { recorder.push(from, save, complain); }

  void end_frame() {
    stream.set(7, 0, frame * 0.5f);
    stream.end_frame(frame++ * 20'000);
  }

  void play_through(uint64_t last) {
    while (frame <= last) {
      end_frame();
      push(stream);
    }
  }

  // Plays on, marks frame 2,000, and checks all of the clip that's usual for that.
  const replay::Clip& usual_clip(int64_t refused_records) {
    play_through(2000);
    CHECK(recorder.mark(1));
    play_through(2099);
    CHECK(clips.empty());
    play_through(2100);
    CHECK(clips.size() == 1);

    replay::Player player(replay::bytes_of(clips[0]));
    check_summary(player, 1500, 2100, refused_records);
    do CHECK(player.get<float>(7, 0) == player.frame().number * 0.5f);
    while (player.next_frame());
    return clips[0];
  }

  void check_summary(const replay::Player& player, int64_t first, int64_t last, int64_t refused_records) const {
    replay_Summary summary = player.summary();
    CHECK(summary.first.number == first && summary.lead_in == replay_Coverage_whole);
    CHECK(summary.last.number == last && summary.aftermath == replay_Coverage_whole);
    CHECK(summary.refused_records == refused_records && std::ssize(refusals) == refused_records);
  }
};

void a_second_stream_can_follow_a_record_thats_too_long(bool does_throw) {
  Sample game;
  replay::Stream log;
  auto write_log = [&] {
    log.set(7, 1, 9);
    game.push(log);
  };

  game.after_refusal = [&] { does_throw ? throw DiskFull{} : write_log(); };
  game.play_through(49);
  game.stream.resource(1, replay::bytes_of(std::vector<uint8_t>(2 << 20, 255)));
  try {
    game.play_through(50);
    CHECK(!does_throw);
  } catch (DiskFull) {
    game.after_refusal = [] {};
    write_log();
  }

  replay::Player player(replay::bytes_of(game.usual_clip(1)));
  CHECK(game.refusals[0] == replay_Refusal_too_long);
  do CHECK(player.get<int>(7, 1) == 9);
  while (player.next_frame());
}

}  // namespace

int main() {
  a_second_stream_can_follow_a_record_thats_too_long(/*does_throw=*/false);
  a_second_stream_can_follow_a_record_thats_too_long(/*does_throw=*/true);
}
