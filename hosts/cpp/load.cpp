// Records a busy game through the calls in replay.h, and prints how long they took. It checks every
// value in every frame of the clips, and that recording and clearing never allocate.
#include <algorithm>
#include <chrono>

#include "check.hpp"
#include "replay.hpp"

namespace {

constexpr uint32_t object_count = 10'000;
constexpr uint32_t lifetime = 100;
constexpr uint32_t frame_count = 60 * 40;
constexpr uint32_t mesh_bytes = 4096;
enum Field : uint16_t { position, name, mesh };

// Everything in the game follows from the frame's number, so a clip can be checked without a copy.
// Each object is replaced every `lifetime` frames, and only every other one of its lives has a name.
uint32_t life_of(uint32_t object, uint32_t frame) { return (frame + object) / lifetime; }
uint32_t mesh_of(uint32_t object, uint32_t frame) { return life_of(object, frame); }
bool has_name(uint32_t object, uint32_t frame) { return life_of(object, frame) % 2 == 0; }

std::string_view name_of(uint32_t object, uint32_t frame) {
  return std::string_view("abcdefghijklmnopqrstuvwxyz").substr(0, (object + life_of(object, frame)) % 27);
}

struct Position {
  uint32_t x, y, z;
  bool operator==(const Position&) const = default;
};

Position position_of(uint32_t object, uint32_t frame) { return {object, frame, object * frame}; }

void check_frame(const replay::Player& player) {
  auto frame = static_cast<uint32_t>(player.frame().number);
  CHECK(player.objects().size() == object_count);
  CHECK(player.resources().size() == mesh_of(object_count - 1, frame) - mesh_of(0, frame) + 1);
  for (uint32_t object = 0; object < object_count; object++) {
    CHECK(player.get<Position>(object, position) == position_of(object, frame));
    replay_Bytes contents = player.bytes(object, mesh).value();
    CHECK(contents.size == mesh_bytes && contents.data[mesh_bytes - 1] == uint8_t(mesh_of(object, frame)));
    std::optional<replay_Bytes> found = player.bytes(object, name);
    CHECK(found.has_value() == has_name(object, frame));
    if (found) CHECK(replay::text_of(*found) == name_of(object, frame));
  }
}

size_t allocated = 0;
const replay_Allocator counting_allocator{
    [](size_t size) { return allocated += size, std::malloc(size); },
    [](size_t size) { return allocated += size, std::calloc(size, 1); },
    [](void* block, size_t size) { return allocated += size, std::realloc(block, size); },
    [](void* block) { std::free(block); },
};

template <class Work>
double milliseconds(Work&& work) {
  auto start = std::chrono::steady_clock::now();
  work();
  return std::chrono::duration<double, std::milli>(std::chrono::steady_clock::now() - start).count();
}

// A recorder that's driven through the C calls, and how long they have taken.
struct Game {
  replay_Recorder recorder;
  replay::Stream stream;
  replay::Clip clip;
  // How long all of each frame's pushes took.
  std::vector<double> push_times;
  double drain_time = 0;
  int held_up = 0;

  void push() {
    while (stream.bytes().size > 0) {
      push_times.back() += milliseconds([&] {
        replay_Progress progress = replay_Recorder_push(&recorder, stream.bytes());
        CHECK(progress.outcome.kind != replay_Outcome_refused);
        held_up += progress.outcome.kind == replay_Outcome_drain_first;
        stream.advance(progress);
      });

      if (replay_Recorder_clip_state(&recorder) != replay_ClipState_ready) continue;
      drain_time = milliseconds([&] {
        replay_IntOrDrainProblem drained = replay_Recorder_drain(&recorder, {clip.data(), clip.size()});
        CHECK(drained.kind == replay_IntOrDrainProblem_ok);
        clip.resize(static_cast<size_t>(drained.ok));
      });
    }
  }

  // These are the steps of Recorder::link_shared. has_resource only knows of what has been pushed.
  void link_mesh(uint32_t object, uint32_t look) {
    push();
    if (!replay_Recorder_has_resource(&recorder, look)) {
      stream.resource(look, replay::bytes_of(std::vector<uint8_t>(mesh_bytes, uint8_t(look))));
    }

    stream.link(object, mesh, look);
    push();
  }

  void play_frame(uint32_t frame) {
    push_times.push_back(0);
    for (uint32_t object = 0; object < object_count; object++) {
      if (frame == 0 || (frame + object) % lifetime == 0) {
        if (frame > 0) stream.remove(object);
        stream.create(object);
        link_mesh(object, mesh_of(object, frame));
        if (has_name(object, frame)) stream.set_bytes(object, name, replay::bytes_of(name_of(object, frame)));
      }

      stream.set(object, position, position_of(object, frame));
    }

    stream.end_frame(uint64_t{1'000'000} * frame / 60);
    push();
  }
};

// Returns the summary of a clip of ten seconds before the 30th, and two after.
replay_Summary run(uint32_t history_megabytes, replay::Keep keep = replay::Keep::every_record) {
  replay_Limits limits{.scene = {.objects = object_count,
                                 .fields = 3 * object_count,
                                 .field_bytes = 40 * object_count,
                                 .resources = 128,
                                 .resource_bytes = 128 * mesh_bytes},
                       .history_bytes = history_megabytes << 20,
                       .marks = 1};
  replay_Window window{.before_ms = 10'000, .after_ms = 2000};
  Game game;
  replay_Recorder& recorder = game.recorder;
  allocated = 0;
  if (keep == replay::Keep::every_record) replay_Recorder_new(&limits, &window, &recorder);
  else replay_Recorder_keeping(&limits, &window, replay_Keep_only_changes, &recorder);
  const size_t at_start = allocated;
  CHECK(at_start > limits.history_bytes);

  game.clip.resize(static_cast<size_t>(replay_max_clip_size(&limits)));
  for (uint32_t frame = 0; frame < frame_count; frame++) {
    game.play_frame(frame);
    if (frame == 30 * 60) CHECK(replay_Recorder_mark(&recorder, 0).kind == replay_NothingOrMarkProblem_ok);
  }

  double clear_time = milliseconds([&] { replay_Recorder_clear_history(&recorder); });
  replay_Reach reach = replay_Recorder_reach(&recorder).value;
  CHECK(reach.oldest.number == frame_count - 1 && reach.history_bytes == 0);

  CHECK(allocated == at_start);
  replay_drop_Recorder(&recorder);

  std::optional<replay::Player> player;
  double open_time = milliseconds([&] { player.emplace(replay::bytes_of(game.clip)); });
  do check_frame(*player);
  while (player->next_frame());

  std::sort(game.push_times.begin(), game.push_times.end());
  std::printf("%.0f MiB in all: a frame takes %.2f ms (worst %.2f), and a clip of %.0f MiB takes %.0f ms to "
              "drain and %.0f to open. Clearing takes %.0f ms\n",
              at_start / 1048576.0, game.push_times[frame_count / 2], game.push_times.back(),
              game.clip.size() / 1048576.0, game.drain_time, open_time, clear_time);
  CHECK(player->frame().number == player->summary().last.number);
  CHECK(game.held_up == (player->summary().aftermath == replay_Coverage_whole ? 0 : 1));
  return player->summary();
}

}  // namespace

int main() {
  replay_use_allocator(&counting_allocator);

  replay_Summary roomy = run(192);
  CHECK(roomy.lead_in == replay_Coverage_whole && roomy.first.number == 20 * 60);
  CHECK(roomy.aftermath == replay_Coverage_whole && roomy.last.number == 32 * 60);

  // A frame takes about 229 KiB, so 161 of them take three quarters of this, and 53 fit in the rest.
  // This game only sends changes, so keeping just those saves nothing.
  for (replay::Keep keep : {replay::Keep::every_record, replay::Keep::only_changes}) {
    replay_Summary tight = run(48, keep);
    CHECK(tight.lead_in == replay_Coverage_short_of_memory && tight.first.number == 30 * 60 - 161);
    CHECK(tight.aftermath == replay_Coverage_short_of_memory && tight.last.number == 30 * 60 + 53);
  }
}
