// A tiny game with a bug, and a viewer for its clips.
//
//   demo record FOLDER   plays for a minute of game time, and saves a clip around the bug
//   demo play FILE       draws some of a clip's frames
#include <cstdio>
#include <fstream>
#include <iterator>
#include <string>

#include "replay.hpp"

namespace {

enum Field : uint16_t { position, sprite };
enum Object : uint32_t { wall, arrow };
enum Sprite : uint32_t { bricks, slow_arrow, fast_arrow };

constexpr float wall_position = 40;
constexpr int frames_per_second = 60;
constexpr std::string_view pictures[] = {"#", ">", "=>"};

void record(const std::string& folder) {
  replay::Recorder recorder(
      {.scene = {.objects = 16, .fields = 64, .field_bytes = 1024, .resources = 8, .resource_bytes = 256},
       .history_bytes = 64 * 1024,
       .marks = 8},
      {.before_ms = 750, .after_ms = 200});

  // A real game would hand the clip to another thread to write.
  int clip_count = 0;
  auto save = [&](replay::Clip clip) {
    std::string path = folder + "/bug-" + std::to_string(++clip_count) + ".clip";
    std::ofstream file(path, std::ios::binary);
    file.write(reinterpret_cast<const char*>(clip.data()), static_cast<std::streamsize>(clip.size()));
    if (!file.flush()) throw std::runtime_error("can't write " + path);
    std::printf("saved %s\n", path.c_str());
  };

  auto complain = [](replay_Refusal reason) {
    std::fprintf(stderr, "not recorded: %s\n", std::string(replay::describe(reason)).c_str());
  };

  replay::Stream stream;

  // The recorder forgets a resource that nothing links to, so this sends it again when it has to.
  auto spawn = [&](Object object, Sprite look) {
    stream.create(object);
    recorder.link_shared(stream, object, sprite, look, replay::bytes_of(pictures[look]), save, complain);
  };

  spawn(wall, bricks);
  stream.set(wall, position, wall_position);

  float x = 0, speed = 0;
  int shots = 0;
  for (int frame = 0; frame < 60 * frames_per_second; frame++) {
    if (speed == 0) {
      bool is_fast = ++shots == 30;
      x = 0;
      speed = is_fast ? 1.5f : 0.5f;
      spawn(arrow, is_fast ? fast_arrow : slow_arrow);
    }

    // This is the bug: a fast arrow can step right over the wall.
    x += speed;
    if (x == wall_position || x > 55) {
      stream.remove(arrow);
      speed = 0;
    } else {
      stream.set(arrow, position, x);
    }

    stream.end_frame(uint64_t{1'000'000} * frame / frames_per_second);
    recorder.push(stream, save, complain);

    // The tester sees it, and presses the key twice. Both marks end up in one clip.
    bool is_pressed = x == 43.5f || x == 49.5f;
    if (is_pressed && !recorder.mark(/*tag=*/0)) std::fputs("the mark wasn't taken\n", stderr);
  }

  recorder.finish(save);
}

const char* describe(replay_Coverage coverage) {
  return coverage == replay_Coverage_whole             ? "whole"
         : coverage == replay_Coverage_short_of_memory ? "shortened for lack of memory"
                                                       : "shortened by an early drain";
}

void play(const std::string& path) {
  std::ifstream file(path, std::ios::binary);
  if (!file) throw std::runtime_error("can't open " + path);
  replay::Clip clip(std::istreambuf_iterator<char>(file), {});
  replay::Player player(replay::bytes_of(clip));

  // If any record was refused, a frame may show an older value than the game had.
  replay_Summary summary = player.summary();
  std::printf("lead-in: %s, aftermath: %s, refused records: %lld\n", describe(summary.lead_in),
              describe(summary.aftermath), static_cast<long long>(summary.refused_records));
  do {
    replay_Frame frame = player.frame();
    bool is_marked = false;
    for (const replay_Mark& mark : player.marks()) is_marked |= mark.frame.number == frame.number;
    if (!is_marked && frame.number % 6 != 0) continue;

    std::string row(58, '.');
    for (uint32_t object : player.objects()) {
      std::string_view picture = replay::text_of(player.bytes(object, sprite).value());
      float x = player.get<float>(object, position).value();
      if (x >= 0 && x < 56) row.replace(static_cast<size_t>(x), picture.size(), picture);
    }

    std::printf("%.3fs %s%s\n", frame.time / 1e6, row.c_str(), is_marked ? " marked" : "");
  } while (player.next_frame());
}

}  // namespace

int main(int argc, char** argv) try {
  std::string_view command = argc == 3 ? argv[1] : "";
  if (command == "record") {
    record(argv[2]);
  } else if (command == "play") {
    play(argv[2]);
  } else {
    std::fputs("usage: demo record FOLDER | demo play FILE\n", stderr);
    return 2;
  }
} catch (const std::exception& problem) {
  std::fprintf(stderr, "%s\n", problem.what());
  return 1;
}
