// What the tests of replay.hpp play their games in.
#pragma once

#include <functional>

#include "check.hpp"
#include "replay.hpp"

// A recorder, and all that has come out of it.
struct Session {
  replay::Recorder recorder;
  replay::Stream stream;
  std::vector<replay::Clip> clips;
  std::vector<replay_Refusal> refusals;

  // Each callback ends with this, which a test can have throw or push.
  std::function<void()> meddle = [] {};
  std::function<void(replay::Clip)> save = [this](replay::Clip clip) { clips.push_back(std::move(clip)), meddle(); };
  std::function<void(replay_Refusal)> complain = [this](replay_Refusal why) { refusals.push_back(why), meddle(); };

  Session(const replay_Limits& limits, const replay_Window& window) : recorder(limits, window) {}

  void push(replay::Stream& from) { recorder.push(from, save, complain); }
  void push() { push(stream); }
  void finish() { recorder.finish(save); }

  // Links an object's field 1 in the way that README shows.
  void link(replay::Stream& from, uint32_t object, uint32_t resource, replay_Bytes contents) {
    recorder.link_shared(from, object, 1, resource, contents, save, complain);
  }
};

// A session whose limits are soon reached.
inline Session small_session() {
  return {{.scene = {.objects = 4, .fields = 8, .field_bytes = 64, .resources = 2, .resource_bytes = 64},
           .history_bytes = 1000, .marks = 2},
          {.before_ms = 100, .after_ms = 10}};
}

// README's first sample. Frame n ends at n × 20 ms, and sets field 0 of object 7 to n ÷ 2.
struct Sample : Session {
  // The number of the frame that's open, by the game's count.
  uint64_t frame = 0;
  std::function<uint64_t(uint64_t)> time_of = usual_time;

  static uint64_t usual_time(uint64_t frame) { return frame * 20'000; }

  Sample()
      : Session({.scene = {.objects = 1000, .fields = 8000, .field_bytes = 1 << 17,
                           .resources = 100, .resource_bytes = 1 << 20},
                 .history_bytes = 16 << 20, .marks = 16},
                {.before_ms = 10'000, .after_ms = 2000}) {
    stream.create(7);
  }

  void end_frame() {
    stream.set(7, 0, frame * 0.5f);
    stream.end_frame(time_of(frame++));
  }

  void play_through(uint64_t last) {
    while (frame <= last) {
      end_frame();
      push();
    }
  }

  // Plays on, marks frame 2,000, and checks all of the clip that's usual for that.
  const replay::Clip& usual_clip(int64_t refused_records) {
    play_through(2000);
    CHECK(recorder.mark(1));
    play_through(2099);
    CHECK(clips.empty());
    play_through(2100);
    CHECK(clips.size() == 1);

    replay::Player player(replay::bytes_of(clips[0]));
    check_summary(player, 1500, 2100, refused_records);
    check_values(player);
    return clips[0];
  }

  // The clip should have these frames, with both ends whole.
  void check_summary(const replay::Player& player, int64_t first, int64_t last, int64_t refused_records) const {
    replay_Summary summary = player.summary();
    CHECK(summary.first.number == first && summary.lead_in == replay_Coverage_whole);
    CHECK(summary.last.number == last && summary.aftermath == replay_Coverage_whole);
    CHECK(summary.refused_records == refused_records && std::ssize(refusals) == refused_records);
  }

  static void check_values(replay::Player& player) {
    do CHECK(player.get<float>(7, 0) == player.frame().number * 0.5f);
    while (player.next_frame());
  }
};
