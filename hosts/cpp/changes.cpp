// Records a game that doesn't track what changed, with and without keeping only changes, and prints
// how long its pushes took. It checks every value in every frame of the clips.
#include <algorithm>
#include <array>
#include <chrono>

#include "check.hpp"
#include "replay.hpp"

namespace {

constexpr uint32_t object_count = 2000;
constexpr uint32_t moving_count = 200;
constexpr uint16_t field_count = 4;
constexpr uint32_t last_step = 3;
constexpr uint32_t marked = 30 * 60;

using Value = std::array<uint32_t, 3>;

// Field 0 of every tenth object has a new value at each step of each frame. Nothing else changes.
Value value_of(uint32_t object, uint16_t field, uint32_t frame, uint32_t step) {
  if (field == 0 && object % (object_count / moving_count) == 0) return {object, frame, step};
  return {object, field, 0};
}

void write_frame(replay::Stream& stream, uint32_t frame) {
  for (uint32_t object = 0; object < object_count; object++) {
    if (frame == 0) stream.create(object);
    for (uint16_t field = 0; field < field_count; field++) {
      stream.set(object, field, value_of(object, field, frame, 0));
    }
  }

  for (uint32_t step = 1; step <= last_step; step++) {
    for (uint32_t object = 0; object < object_count; object += object_count / moving_count) {
      stream.set(object, 0, value_of(object, 0, frame, step));
    }
  }

  stream.end_frame(uint64_t{1'000'000} * frame / 60);
}

void check_frame(const replay::Player& player) {
  auto frame = static_cast<uint32_t>(player.frame().number);
  for (uint32_t object = 0; object < object_count; object++) {
    for (uint16_t field = 0; field < field_count; field++) {
      CHECK(player.get<Value>(object, field) == value_of(object, field, frame, last_step));
    }
  }
}

// Returns the summary of a clip of ten seconds before the 30th, and two after.
replay_Summary run(replay::Keep keep, int64_t frame_size) {
  replay::Recorder recorder({.scene = {.objects = object_count,
                                       .fields = field_count * object_count,
                                       .field_bytes = field_count * object_count * sizeof(Value),
                                       .resources = 0,
                                       .resource_bytes = 0},
                             .history_bytes = 32 << 20,
                             .marks = 1},
                            {.before_ms = 10'000, .after_ms = 2000}, keep);
  replay::Stream stream;
  std::vector<replay::Clip> clips;
  std::vector<double> push_times;
  for (uint32_t frame = 0; frame < 33 * 60; frame++) {
    write_frame(stream, frame);
    auto start = std::chrono::steady_clock::now();
    recorder.push(
        stream, [&](replay::Clip clip) { clips.push_back(std::move(clip)); },
        [](replay_Refusal) { CHECK(false); });
    push_times.push_back(std::chrono::duration<double, std::milli>(std::chrono::steady_clock::now() - start).count());

    replay_Reach reach = recorder.reach().value();
    CHECK(reach.newest.number == frame && reach.history_bytes == (frame - reach.oldest.number) * frame_size);
    if (frame == marked) CHECK(recorder.mark(0));
  }

  CHECK(clips.size() == 1);
  replay::Player player(replay::bytes_of(clips[0]));
  do check_frame(player);
  while (player.next_frame());

  std::sort(push_times.begin(), push_times.end());
  std::printf("a frame takes %.2f ms and %.1f KiB, and the clip has %.1f s of lead-in\n",
              push_times[push_times.size() / 2], frame_size / 1024.0, (marked - player.summary().first.number) / 60.0);
  return player.summary();
}

}  // namespace

int main() {
  replay_Summary changes = run(replay::Keep::only_changes, 4613);
  CHECK(changes.lead_in == replay_Coverage_whole && changes.first.number == marked - 10 * 60);
  CHECK(changes.aftermath == replay_Coverage_whole && changes.last.number == marked + 2 * 60);

  replay_Summary all = run(replay::Keep::every_record, (8000 + 3 * 200) * 23 + 13);
  CHECK(all.lead_in == replay_Coverage_short_of_memory && all.aftermath == replay_Coverage_short_of_memory);
}
