// Tests of what only shows from C++. The library's rules are tested beside its source.
#include <array>
#include <random>
#include <string>

#include "check.hpp"
#include "replay.hpp"

namespace {

constexpr replay_Window window{.before_ms = 100, .after_ms = 10};

replay_Limits small_limits() {
  replay_Limits limits{};
  limits.scene = {.objects = 4, .fields = 8, .field_bytes = 64, .resources = 2, .resource_bytes = 64};
  limits.history_bytes = 1000;
  limits.marks = 2;
  return limits;
}

struct DiskFull {};

// A recorder, and all that has come out of it.
struct Session {
  replay::Recorder recorder{small_limits(), window};
  replay::Stream stream;
  std::vector<replay::Clip> clips;
  std::vector<replay_Refusal> refusals;
  // How many more callbacks return before one throws. None does if it's negative.
  int calls_until_throw = -1;

  void maybe_throw() {
    if (calls_until_throw-- == 0) throw DiskFull{};
  }

  // Returns false if a callback threw.
  bool push() try {
    recorder.push(
        stream, [&](replay::Clip clip) { clips.push_back(std::move(clip)), maybe_throw(); },
        [&](replay_Refusal reason) { refusals.push_back(reason), maybe_throw(); });
    return true;
  } catch (DiskFull) {
    return false;
  }

  void finish() {
    recorder.finish([&](replay::Clip clip) { clips.push_back(std::move(clip)); });
  }
};

void every_kind_of_record_comes_back() {
  Session game;
  game.push();  // An empty vector's data is null.
  CHECK(!game.recorder.mark(1));

  game.stream.resource(9, replay::bytes_of("mesh"));
  game.stream.create(1);
  game.stream.set(1, 0, 2.5f);
  game.stream.link(1, 300, 9);
  game.stream.end_frame(0);
  game.push();
  CHECK(game.recorder.has_resource(9) && game.recorder.mark(42));

  game.stream.remove(1);
  game.stream.end_frame(5'000'000'000);
  game.push();
  CHECK(!game.recorder.has_resource(9) && game.refusals.empty() && game.clips.size() == 1);

  replay::Player player(replay::bytes_of(game.clips[0]));
  game.clips.clear();
  CHECK(player.marks().size() == 1 && player.marks()[0].tag == 42);
  CHECK(player.objects() == std::vector<uint32_t>{1} && player.resources() == std::vector<uint32_t>{9});
  CHECK(player.fields(1) == (std::vector<uint16_t>{0, 300}));
  CHECK(player.get<float>(1, 0) == 2.5f && !player.get<float>(1, 1) && !player.link(1, 0));
  CHECK(player.link(1, 300) == 9u && replay::text_of(*player.bytes(1, 300)) == "mesh");

  CHECK(player.next_frame() && player.frame().time == 5'000'000'000 && player.objects().empty());
  CHECK(!player.next_frame());
  player.rewind();
  CHECK(player.frame().number == 0);
}

void a_game_can_encode_its_own_records() {
  Session game;
  for (uint8_t byte : {6, 8, 0, 0, 0, 7, 0, 0, 0, 0, 0, 0, 0}) {
    CHECK(!game.recorder.mark(1));
    game.stream.append({&byte, 1});
    game.push();
  }

  CHECK(game.recorder.mark(1));
  game.finish();
  CHECK(replay::Player(replay::bytes_of(game.clips.at(0))).frame().time == 7);
}

// A game that was built against an earlier header compares with these numbers.
static_assert(replay_MarkProblem_no_frame_yet == 0 && replay_MarkProblem_too_many_marks == 1);

void a_refused_mark_says_why() {
  using enum replay::MarkResult;
  Session game;
  CHECK(game.recorder.try_mark(1) == no_frame_yet);

  game.stream.end_frame(1000);
  game.push();
  CHECK(game.recorder.try_mark(2) == marked);

  game.stream.end_frame(0);
  game.push();
  CHECK(game.recorder.try_mark(3) == clock_went_back && !game.recorder.mark(4));

  game.stream.end_frame(1000);
  game.push();
  CHECK(game.recorder.mark(5));

  game.stream.end_frame(0);
  game.push();
  CHECK(game.recorder.try_mark(6) == too_many_marks);

  game.finish();
  replay::Player player(replay::bytes_of(game.clips.at(0)));
  CHECK(player.marks().size() == 2 && player.marks()[0].tag == 2 && player.marks()[1].tag == 5);
}

void a_recorder_says_how_far_back_it_reaches() {
  Session game;
  CHECK(!game.recorder.reach());

  for (uint64_t frame = 0; frame <= 5; frame++) game.stream.end_frame(frame * 50'000);
  game.push();
  replay_Reach reach = game.recorder.reach().value();
  CHECK(reach.oldest.number == 3 && reach.oldest.time == 150'000);
  CHECK(reach.newest.number == 5 && reach.newest.time == 250'000 && reach.history_bytes == 2 * 13);
}

void a_push_goes_on_after_a_refusal() {
  Session game;
  game.stream.remove(2);
  game.stream.end_frame(0);
  game.push();
  CHECK(game.refusals.size() == 1);
  CHECK(replay::describe(game.refusals[0]) == "there's no object with that number");

  CHECK(game.recorder.mark(1));
  game.finish();
  replay_Summary summary = replay::Player(replay::bytes_of(game.clips.at(0))).summary();
  CHECK(summary.refused_records == 1 && summary.aftermath == replay_Coverage_drained_early);
}

void a_push_goes_on_after_a_clip_that_held_it_up() {
  Session game;
  game.stream.create(1);
  game.stream.end_frame(0);
  game.push();
  CHECK(game.recorder.mark(1));

  for (int n = 1; n <= 100; n++) {
    game.stream.set(1, 0, n);
    game.stream.end_frame(n);
  }

  game.push();
  CHECK(game.recorder.mark(2));
  game.finish();
  CHECK(game.clips.size() == 2);

  replay_Summary cut = replay::Player(replay::bytes_of(game.clips[0])).summary();
  CHECK(cut.first.number == 0 && cut.last.number == 1000 / 28);
  CHECK(cut.aftermath == replay_Coverage_short_of_memory);

  replay::Player later(replay::bytes_of(game.clips[1]));
  while (later.next_frame()) {}
  CHECK(later.get<int>(1, 0) == 100 && later.summary().lead_in == replay_Coverage_short_of_memory);
}

// A second after the mark, the game loads 40 MiB as 160 resources, spread over `load_frames`.
void a_level_that_loads_after_a_mark_leaves_the_lead_in(uint32_t load_frames) {
  constexpr uint32_t marked = 20 * 60, load_starts = marked + 60, resource_count = 160;
  replay::Recorder recorder({.scene = {.objects = 1, .fields = 200, .field_bytes = 4096,
                                       .resources = resource_count, .resource_bytes = 40 << 20},
                             .history_bytes = 32 << 20, .marks = 1},
                            {.before_ms = 10'000, .after_ms = 3000});
  const std::vector<uint8_t> state(4096), mesh(256 << 10);
  std::vector<replay::Clip> clips;
  replay::Stream stream;
  stream.create(1);
  for (uint32_t frame = 0, loaded = 0; frame < 30 * 60; frame++) {
    stream.set_bytes(1, 0, replay::bytes_of(state));
    bool is_loading = frame >= load_starts && loaded < resource_count;
    for (uint32_t n = 0; is_loading && n < resource_count / load_frames; n++, loaded++) {
      stream.resource(loaded, replay::bytes_of(mesh));
      stream.link(1, static_cast<uint16_t>(1 + loaded), loaded);
    }

    stream.end_frame(uint64_t{1'000'000} * frame / 60);
    recorder.push(
        stream, [&](replay::Clip clip) { clips.push_back(std::move(clip)); },
        [](replay_Refusal) { CHECK(false); });
    if (frame == marked) CHECK(recorder.mark(1));
  }

  CHECK(clips.size() == 1);
  replay_Summary summary = replay::Player(replay::bytes_of(clips[0])).summary();
  CHECK(summary.lead_in == replay_Coverage_whole && summary.first.number == marked - 10 * 60);
  CHECK(summary.aftermath == replay_Coverage_short_of_memory && summary.last.number >= load_starts - 1);
}

// Each of two levels has 20 MiB of textures, and a tester marks three seconds into the second.
replay::Clip clip_of_a_new_level(bool does_clear) {
  constexpr uint32_t loaded = 1800, object_count = 200, texture_count = 80;
  replay::Recorder recorder({.scene = {.objects = object_count, .fields = 400, .field_bytes = 4096,
                                       .resources = 2 * texture_count, .resource_bytes = 40 << 20},
                             .history_bytes = 32 << 20, .marks = 1},
                            {.before_ms = 10'000, .after_ms = 2000});
  std::vector<replay::Clip> clips;
  replay::Stream stream;
  for (uint32_t frame = 0; frame < 40 * 60; frame++) {
    bool is_loading = frame == 0 || frame == loaded;
    for (uint32_t object = 0; object < object_count; object++) {
      if (is_loading) stream.create(object);
      if (is_loading && object < texture_count) {
        stream.resource(frame + object, replay::bytes_of(std::vector<uint8_t>(256 << 10, uint8_t(frame + object))));
        stream.link(object, 1, frame + object);
      }

      stream.set(object, 0, std::array{object, frame, 0u});
    }

    stream.end_frame(uint64_t{1'000'000} * frame / 60);
    recorder.push(
        stream, [&](replay::Clip clip) { clips.push_back(std::move(clip)); },
        [](replay_Refusal) { CHECK(false); });
    if (frame == loaded && does_clear) recorder.clear_history();
    if (frame == loaded + 3 * 60) CHECK(recorder.mark(1));
  }

  CHECK(clips.size() == 1);
  return std::move(clips[0]);
}

void clearing_leaves_the_last_level_out() {
  CHECK(clip_of_a_new_level(false).size() > 40 << 20);

  replay::Clip clip = clip_of_a_new_level(true);
  CHECK(clip.size() < 22 << 20);
  replay::Player player(replay::bytes_of(clip));
  replay_Summary summary = player.summary();
  CHECK(summary.lead_in == replay_Coverage_whole && summary.first.number == 1800);
  CHECK(summary.aftermath == replay_Coverage_whole && summary.last.number == 2100);
  do {
    auto frame = static_cast<uint32_t>(player.frame().number);
    CHECK(player.resources().size() == 80 && player.link(79, 1) == 1879u);
    CHECK((player.get<std::array<uint32_t, 3>>(199, 0) == std::array{199u, frame, 0u}));
  } while (player.next_frame());
}

void a_save_that_throws_doesnt_repeat_a_frame() {
  Session game;
  game.stream.end_frame(0);
  game.push();
  CHECK(game.recorder.mark(1));

  game.calls_until_throw = 0;
  game.stream.end_frame(20'000);
  CHECK(!game.push());
  game.stream.end_frame(40'000);
  CHECK(game.push() && game.recorder.mark(2));
  game.finish();
  CHECK(replay::Player(replay::bytes_of(game.clips.at(1))).summary().last.number == 2);
}

// Everything that a clip's frames show.
std::string contents_of(const replay::Clip& clip) {
  using std::to_string;
  replay::Player player(replay::bytes_of(clip));
  std::string text;
  do {
    text += "\nframe " + to_string(player.frame().number) + " at " + to_string(player.frame().time);
    for (uint32_t object : player.objects()) {
      text += " object " + to_string(object);
      for (uint16_t field : player.fields(object)) {
        text += " " + to_string(field) + "=" + to_string(player.get<int>(object, field).value());
      }
    }
  } while (player.next_frame());
  return text;
}

// Pushes several frames at a time, with some records that are refused and some that are held up.
void play_at_random(Session& game, unsigned seed) {
  std::mt19937 random(seed);
  uint64_t time = 0;
  for (int batch = 0; batch < 8; batch++) {
    for (int n = 0; n < 100; n++) {
      uint32_t object = random() % 3, kind = random() % 40;
      if (kind < 6) game.stream.create(object);
      else if (kind < 7) game.stream.remove(object);
      else if (kind < 8) game.stream.set_bytes(object, 0, replay::bytes_of(std::string(99, 'x')));
      else if (kind < 30) game.stream.set(object, random() % 2, n);
      else game.stream.end_frame(time += random() % 1000);
    }

    while (!game.push()) {}
    CHECK(game.recorder.mark(0));
  }

  game.finish();
}

void whichever_callback_throws_the_same_game_is_recorded() {
  for (unsigned seed = 0; seed < 5; seed++) {
    Session calm;
    play_at_random(calm, seed);
    for (size_t call = 0; call < calm.clips.size() + calm.refusals.size(); call++) {
      Session upset;
      upset.calls_until_throw = static_cast<int>(call);
      play_at_random(upset, seed);
      CHECK(upset.refusals == calm.refusals && upset.clips.size() == calm.clips.size());
      for (size_t i = 0; i < calm.clips.size(); i++) {
        CHECK(contents_of(upset.clips[i]) == contents_of(calm.clips[i]));
      }
    }
  }
}

void a_bad_clip_throws() {
  try {
    replay::Player player(replay::bytes_of("RPLY"));
    CHECK(false);
  } catch (const replay::BadClip& problem) {
    CHECK(std::string_view(problem.what()) == "the clip is damaged");
  }
}

}  // namespace

int main() {
  every_kind_of_record_comes_back();
  a_game_can_encode_its_own_records();
  a_refused_mark_says_why();
  a_recorder_says_how_far_back_it_reaches();
  a_push_goes_on_after_a_refusal();
  a_push_goes_on_after_a_clip_that_held_it_up();
  a_level_that_loads_after_a_mark_leaves_the_lead_in(1);
  a_level_that_loads_after_a_mark_leaves_the_lead_in(80);
  clearing_leaves_the_last_level_out();
  whichever_callback_throws_the_same_game_is_recorded();
  a_save_that_throws_doesnt_repeat_a_frame();
  a_bad_clip_throws();
}
