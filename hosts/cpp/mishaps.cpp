// Plays README's first sample with something going wrong, and checks that the clip is still whole.
#include <algorithm>
#include <functional>
#include <map>
#include <new>
#include <random>
#include <string>

#include "check.hpp"
#include "replay.hpp"

// How many more allocations succeed before one fails. None does if it's negative.
static int allocations_until_failure = -1;

[[gnu::noinline]] void* operator new(size_t size) {
  bool does_fail = allocations_until_failure >= 0 && allocations_until_failure-- == 0;
  if (void* block = does_fail ? nullptr : std::malloc(size)) return block;
  throw std::bad_alloc();
}

[[gnu::noinline]] void operator delete(void* block) noexcept { std::free(block); }
void operator delete(void* block, size_t) noexcept { operator delete(block); }

namespace {

// Lets `good` allocations succeed and fails the next. Returns whether the work got that far, and threw.
template <class Work>
bool runs_out_of_memory(int good, Work&& work) {
  allocations_until_failure = good;
  try {
    work();
  } catch (const std::bad_alloc&) {
    return true;
  }

  allocations_until_failure = -1;
  return false;
}

std::string contents_of(const replay::Stream& stream) { return std::string(replay::text_of(stream.bytes())); }

struct DiskFull {};

// Frame n ends at n × 20 ms, and sets field 0 of object 7 to n ÷ 2.
struct Sample {
  replay::Recorder recorder{{.scene = {.objects = 1000, .fields = 8000, .field_bytes = 1 << 17,
                                       .resources = 100, .resource_bytes = 1 << 20},
                             .history_bytes = 16 << 20, .marks = 16},
                            {.before_ms = 10'000, .after_ms = 2000}};
  replay::Stream stream;
  uint64_t frame = 0;
  std::vector<replay::Clip> clips;
  std::vector<replay_Refusal> refusals;
  std::function<void()> after_refusal = [] {};
  std::function<void(replay::Clip)> save = [this](replay::Clip clip) { clips.push_back(std::move(clip)); };
  std::function<void(replay_Refusal)> complain = [this](replay_Refusal why) {
    refusals.push_back(why);
    after_refusal();
  };

  Sample() { stream.create(7); }

  void push(replay::Stream& from) { recorder.push(from, save, complain); }

  // Links in the way that README shows.
  void link(replay::Stream& from, uint32_t object, uint32_t resource, replay_Bytes contents) {
    recorder.link_shared(from, object, 1, resource, contents, save, complain);
  }

  void end_frame() {
    stream.set(7, 0, frame * 0.5f);
    stream.end_frame(frame++ * 20'000);
  }

  void play_through(uint64_t last) {
    while (frame <= last) {
      end_frame();
      push(stream);
    }
  }

  // Plays on, marks frame 2,000, and checks all of the clip that's usual for that.
  const replay::Clip& usual_clip(int64_t refused_records) {
    play_through(2000);
    CHECK(recorder.mark(1));
    play_through(2099);
    CHECK(clips.empty());
    play_through(2100);
    CHECK(clips.size() == 1);

    replay::Player player(replay::bytes_of(clips[0]));
    check_summary(player, 1500, 2100, refused_records);
    do CHECK(player.get<float>(7, 0) == player.frame().number * 0.5f);
    while (player.next_frame());
    return clips[0];
  }

  void check_summary(const replay::Player& player, int64_t first, int64_t last, int64_t refused_records) const {
    replay_Summary summary = player.summary();
    CHECK(summary.first.number == first && summary.lead_in == replay_Coverage_whole);
    CHECK(summary.last.number == last && summary.aftermath == replay_Coverage_whole);
    CHECK(summary.refused_records == refused_records && std::ssize(refusals) == refused_records);
  }
};

void a_second_stream_can_follow_a_record_thats_too_long(bool does_throw) {
  Sample game;
  replay::Stream log;
  auto write_log = [&] {
    log.set(7, 1, 9);
    game.push(log);
  };

  game.after_refusal = [&] { does_throw ? throw DiskFull{} : write_log(); };
  game.play_through(49);
  game.stream.resource(1, replay::bytes_of(std::vector<uint8_t>(2 << 20, 255)));
  try {
    game.play_through(50);
    CHECK(!does_throw);
  } catch (DiskFull) {
    game.after_refusal = [] {};
    write_log();
  }

  replay::Player player(replay::bytes_of(game.usual_clip(1)));
  CHECK(game.refusals[0] == replay_Refusal_too_long);
  do CHECK(player.get<int>(7, 1) == 9);
  while (player.next_frame());
}

// Three streams of whole records are pushed in any order, and each callback may push one or throw.
// Stream s counts up in field 0 of object s, and ends a frame after each step.
void each_record_of_each_stream_is_recorded_or_refused(unsigned seed) {
  std::mt19937 random(seed);
  replay::Recorder recorder({.scene = {.objects = 3, .fields = 3, .field_bytes = 12, .resources = 0, .resource_bytes = 0},
                             .history_bytes = 1 << 16, .marks = 1},
                            {.before_ms = 1000, .after_ms = 0});
  replay::Stream streams[3];
  int counts[3] = {};
  std::vector<replay_Refusal> due, reported;
  replay::Clip clip;
  std::function<void()> meddle;
  auto save = [&](replay::Clip saved) { clip = std::move(saved), meddle(); };
  auto complain = [&](replay_Refusal why) { reported.push_back(why), meddle(); };
  auto push_any = [&] { recorder.push(streams[random() % 3], save, complain); };
  meddle = [&] {
    if (random() % 2) push_any();
    if (random() % 3 == 0) throw DiskFull{};
  };

  for (uint32_t s = 0; s < 3; s++) streams[s].create(s);
  for (int turn = 0; turn < 200; turn++) try {
    uint32_t s = random() % 3, kind = random() % 10;
    if (kind < 4) {
      streams[s].set(s, 0, ++counts[s]);
      streams[s].end_frame(0);
    } else if (kind < 6) {
      streams[s].resource(0, replay::bytes_of(std::vector<uint8_t>(15 + random() % 50, uint8_t(random()))));
      due.push_back(replay_Refusal_too_long);
    } else if (kind < 7) {
      streams[s].remove(9);
      due.push_back(replay_Refusal_unknown_object);
    } else {
      if (kind < 8) (void)recorder.mark(0);
      push_any();
    }
  } catch (DiskFull) {
  }

  meddle = [] {};
  for (replay::Stream& stream : streams) recorder.push(stream, save, complain);
  CHECK(std::ranges::is_permutation(due, reported) && recorder.mark(0));
  recorder.finish(save);

  replay::Player player(replay::bytes_of(clip));
  int shown[3] = {};
  do {
    for (uint32_t s = 0; s < 3; s++) {
      int count = player.get<int>(s, 0).value_or(0);
      CHECK(count == shown[s] || count == ++shown[s]);
    }
  } while (player.next_frame());
  CHECK(std::ranges::equal(shown, counts) && player.frame().number + 1 == counts[0] + counts[1] + counts[2]);
}

void a_mesh_that_many_new_objects_share_is_sent_once() {
  const std::vector<uint8_t> mesh(256 << 10, 'm');
  Sample game;
  game.play_through(1974);
  for (uint32_t object = 100; object < 200; object++) {
    game.stream.create(object);
    game.link(game.stream, object, 1, replay::bytes_of(mesh));
  }

  const replay::Clip& clip = game.usual_clip(0);
  CHECK(clip.size() < 0.3 * (1 << 20));
  replay::Player player(replay::bytes_of(clip));
  do {
    CHECK(player.objects().size() == (player.frame().number < 1975 ? 1 : 101));
    for (uint32_t object : player.objects()) {
      if (object != 7) CHECK(replay::text_of(player.bytes(object, 1).value()) == replay::text_of(replay::bytes_of(mesh)));
    }
  } while (player.next_frame());
}

void a_resource_that_an_unpushed_frame_drops_is_sent_again() {
  Sample game;
  game.play_through(9);
  game.stream.create(8);
  game.link(game.stream, 8, 1, replay::bytes_of("mesh"));
  game.play_through(10);
  game.stream.remove(8);
  game.end_frame();
  game.stream.create(9);
  game.link(game.stream, 9, 1, replay::bytes_of("mesh"));
  game.play_through(12);
  CHECK(game.refusals.empty() && game.recorder.mark(1));
  game.play_through(112);

  replay::Player player(replay::bytes_of(game.clips.at(0)));
  game.check_summary(player, 0, 112, 0);
  while (player.frame().number < 11) CHECK(player.next_frame());
  CHECK(player.resources().empty());
  CHECK(player.next_frame() && replay::text_of(player.bytes(9, 1).value()) == "mesh");
}

// Links at any point in two streams, which are seldom pushed. Each link offers contents of its own, so
// a frame shows which link sent each resource. That should be the first that found it missing.
void a_link_sends_its_resource_just_when_its_needed(unsigned seed) {
  struct Scene {
    std::map<uint32_t, uint32_t> links;
    std::map<uint32_t, uint8_t> contents;
  };

  std::mt19937 random(seed);
  Sample game;
  for (uint32_t object = 0; object < 3; object++) game.stream.create(object);
  game.play_through(1);

  Scene scene;
  std::vector<Scene> frames(2);
  size_t refused = 0;
  replay::Stream streams[2];
  // What each stream's records will do to the scene, once they're pushed.
  std::vector<std::function<void()>> effects[2];
  auto take_effect = [&](size_t s) {
    for (auto& effect : std::exchange(effects[s], {})) effect();
  };

  for (uint8_t turn = 0; turn < 200; turn++) {
    uint32_t s = random() % 2, object = random() % 3, resource = random() % 3, kind = random() % 16;
    if (kind < 4) {
      game.link(streams[s], object, resource, {&turn, 1});
      take_effect(s);
      scene.contents.try_emplace(resource, turn);
      scene.links[object] = resource;
    } else if (kind < 8) {
      streams[s].create(object);
      effects[s].push_back([&, object] { scene.links.erase(object); });
    } else if (kind < 9) {
      streams[s].resource(resource, {&turn, 1});
      effects[s].push_back([&, resource, turn] { scene.contents[resource] = turn; });
    } else if (kind < 14) {
      streams[s].end_frame(20'000);
      effects[s].push_back([&] {
        std::erase_if(scene.contents, [&](auto held) {
          return std::ranges::count(std::views::values(scene.links), held.first) == 0;
        });
        frames.push_back(scene);
      });
    } else if (kind < 15) {
      streams[s].end_frame(0);  // This is refused, so it drops no resource.
      effects[s].push_back([&] { refused++; });
    } else {
      game.push(streams[s]);
      take_effect(s);
    }
  }

  game.stream.end_frame(20'000);
  game.push(game.stream);
  CHECK(game.refusals.size() == refused && game.recorder.mark(0));
  game.recorder.finish(game.save);
  replay::Player player(replay::bytes_of(game.clips.at(0)));
  for (const Scene& due : frames) {
    for (auto [object, resource] : due.links) {
      CHECK(player.link(object, 1) == resource && player.get<uint8_t>(object, 1) == due.contents.at(resource));
    }

    CHECK(player.resources().size() == due.contents.size() && player.next_frame());
  }
}

void a_game_plays_on_after_a_write_runs_out_of_memory() {
  const std::vector<uint8_t> mesh(256 << 10);
  Sample game;
  game.play_through(49);
  CHECK(runs_out_of_memory(0, [&] { game.stream.resource(1, replay::bytes_of(mesh)); }));
  CHECK(contents_of(game.stream).empty());
  game.usual_clip(0);
}

// Fails each allocation of each kind of write, with the stream's memory running out at each byte of it.
void a_write_that_throws_leaves_the_stream_as_it_was() {
  const replay_Bytes text = replay::bytes_of("more than twice as long as any header");
  const std::function<void(replay::Stream&)> writes[] = {
      [&](auto& stream) { stream.create(1); },
      [&](auto& stream) { stream.set(1, 2, 3.0); },
      [&](auto& stream) { stream.set_bytes(1, 2, text); },
      [&](auto& stream) { stream.link(1, 2, 3); },
      [&](auto& stream) { stream.remove(1); },
      [&](auto& stream) { stream.resource(1, text); },
      [&](auto& stream) { stream.end_frame(1); },
      [&](auto& stream) { stream.append(text); },
  };

  for (const auto& write : writes) {
    replay::Stream alone;
    write(alone);
    int failures = 0;
    for (uint8_t held = 0; held <= 128; held++) {
      for (int good = 0;; good++, failures++) {
        replay::Stream stream;
        for (uint8_t byte = 0; byte < held; byte++) stream.append({&byte, 1});
        stream.advance({.used = held / 3, .outcome = {}});  // As if a callback had thrown.
        const std::string before = contents_of(stream);
        bool has_thrown = runs_out_of_memory(good, [&] { write(stream); });
        if (has_thrown) {
          CHECK(contents_of(stream) == before);
          write(stream);
        }

        CHECK(contents_of(stream) == before + contents_of(alone));
        if (!has_thrown) break;
      }
    }

    CHECK(failures > 0);
  }
}

void marks_stop_while_the_clock_is_negative() {
  Sample game;
  game.play_through(50);
  for (; game.frame <= 150; game.frame++) {
    game.stream.set(7, 0, game.frame * 0.5f);
    game.stream.end_frame(static_cast<uint64_t>(-20'000));
    game.push(game.stream);
    CHECK(game.recorder.try_mark(1) == replay::MarkResult::clock_went_back);
  }

  game.play_through(151);
  CHECK(game.refusals == std::vector<replay_Refusal>(100, replay_Refusal_malformed) && game.recorder.mark(1));
  game.play_through(251);

  replay::Player player(replay::bytes_of(game.clips.at(0)));
  game.check_summary(player, 0, 151, 100);
  CHECK(player.marks().size() == 1 && player.marks()[0].frame.number == 51);
  while (player.frame().number < 51) CHECK(player.next_frame());
  CHECK(player.frame().time == 3'020'000 && player.get<float>(7, 0) == 75.5f);
}

void an_end_of_frame_of_the_wrong_size_doesnt_stop_marks() {
  Sample game;
  game.play_through(50);
  game.stream.append(replay::bytes_of(std::vector<uint8_t>{6, 7, 0, 0, 0, 255, 255, 255, 255, 255, 255, 255}));
  game.push(game.stream);
  CHECK(game.refusals == std::vector<replay_Refusal>{replay_Refusal_malformed} && game.recorder.mark(1));
  game.play_through(150);
  CHECK(replay::Player(replay::bytes_of(game.clips.at(0))).marks()[0].frame.number == 50);
}

}  // namespace

int main() {
  for (unsigned seed = 0; seed < 500; seed++) each_record_of_each_stream_is_recorded_or_refused(seed);
  a_second_stream_can_follow_a_record_thats_too_long(/*does_throw=*/false);
  a_second_stream_can_follow_a_record_thats_too_long(/*does_throw=*/true);
  for (unsigned seed = 0; seed < 100; seed++) a_link_sends_its_resource_just_when_its_needed(seed);
  a_mesh_that_many_new_objects_share_is_sent_once();
  a_resource_that_an_unpushed_frame_drops_is_sent_again();
  a_write_that_throws_leaves_the_stream_as_it_was();
  a_game_plays_on_after_a_write_runs_out_of_memory();
  marks_stop_while_the_clock_is_negative();
  an_end_of_frame_of_the_wrong_size_doesnt_stop_marks();
}
