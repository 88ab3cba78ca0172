// What each call in replay.hpp does in an ordinary game. The library's rules are tested in Stet.
#include <array>

#include "session.hpp"

namespace {

void every_kind_of_record_comes_back() {
  Session game = small_session();
  game.push();  // An empty vector's data is null.
  CHECK(!game.recorder.mark(1));

  game.stream.resource(9, replay::bytes_of("mesh"));
  game.stream.create(1);
  game.stream.set(1, 0, 2.5f);
  game.stream.link(1, 300, 9);
  game.stream.end_frame(0);
  game.push();
  CHECK(game.recorder.has_resource(9) && game.recorder.mark(42));

  game.stream.remove(1);
  game.stream.end_frame(5'000'000'000);
  game.push();
  CHECK(!game.recorder.has_resource(9) && game.refusals.empty() && game.clips.size() == 1);

  replay::Player player(replay::bytes_of(game.clips[0]));
  game.clips.clear();
  CHECK(player.marks().size() == 1 && player.marks()[0].tag == 42);
  CHECK(player.objects() == std::vector<uint32_t>{1} && player.resources() == std::vector<uint32_t>{9});
  CHECK(player.fields(1) == (std::vector<uint16_t>{0, 300}));
  CHECK(player.get<float>(1, 0) == 2.5f && !player.get<float>(1, 1) && !player.link(1, 0));
  CHECK(player.link(1, 300) == 9u && replay::text_of(*player.bytes(1, 300)) == "mesh");

  CHECK(player.next_frame() && player.frame().time == 5'000'000'000 && player.objects().empty());
  CHECK(!player.next_frame());
  player.rewind();
  CHECK(player.frame().number == 0);
}

void a_game_can_encode_its_own_records() {
  Session game = small_session();
  for (uint8_t byte : {6, 8, 0, 0, 0, 7, 0, 0, 0, 0, 0, 0, 0}) {
    CHECK(!game.recorder.mark(1));
    game.stream.append({&byte, 1});
    game.push();
  }

  CHECK(game.recorder.mark(1));
  game.finish();
  CHECK(replay::Player(replay::bytes_of(game.clips.at(0))).frame().time == 7);
}

// A game that was built against an earlier header compares with these numbers.
static_assert(replay_MarkProblem_no_frame_yet == 0 && replay_MarkProblem_too_many_marks == 1);

void a_refused_mark_says_why() {
  using enum replay::MarkResult;
  Session game = small_session();
  CHECK(game.recorder.try_mark(1) == no_frame_yet);

  game.stream.end_frame(1000);
  game.push();
  CHECK(game.recorder.try_mark(2) == marked);

  game.stream.end_frame(0);
  game.push();
  CHECK(game.recorder.try_mark(3) == clock_went_back && !game.recorder.mark(4));

  game.stream.end_frame(1000);
  game.push();
  CHECK(game.recorder.mark(5));

  game.stream.end_frame(0);
  game.push();
  CHECK(game.recorder.try_mark(6) == too_many_marks);

  game.finish();
  replay::Player player(replay::bytes_of(game.clips.at(0)));
  CHECK(player.marks().size() == 2 && player.marks()[0].tag == 2 && player.marks()[1].tag == 5);
}

void a_recorder_says_how_far_back_it_reaches() {
  Session game = small_session();
  CHECK(!game.recorder.reach());

  for (uint64_t frame = 0; frame <= 5; frame++) game.stream.end_frame(frame * 50'000);
  game.push();
  replay_Reach reach = game.recorder.reach().value();
  CHECK(reach.oldest.number == 3 && reach.oldest.time == 150'000);
  CHECK(reach.newest.number == 5 && reach.newest.time == 250'000 && reach.history_bytes == 2 * 13);
}

void a_push_goes_on_after_a_refusal() {
  Session game = small_session();
  game.stream.remove(2);
  game.stream.end_frame(0);
  game.push();
  CHECK(game.refusals.size() == 1);
  CHECK(replay::describe(game.refusals[0]) == "there's no object with that number");

  CHECK(game.recorder.mark(1));
  game.finish();
  replay_Summary summary = replay::Player(replay::bytes_of(game.clips.at(0))).summary();
  CHECK(summary.refused_records == 1 && summary.aftermath == replay_Coverage_drained_early);
}

void a_push_goes_on_after_a_clip_that_held_it_up() {
  Session game = small_session();
  game.stream.create(1);
  game.stream.end_frame(0);
  game.push();
  CHECK(game.recorder.mark(1));

  for (int n = 1; n <= 100; n++) {
    game.stream.set(1, 0, n);
    game.stream.end_frame(n);
  }

  game.push();
  CHECK(game.recorder.mark(2));
  game.finish();
  CHECK(game.clips.size() == 2);

  replay_Summary cut = replay::Player(replay::bytes_of(game.clips[0])).summary();
  CHECK(cut.first.number == 0 && cut.last.number == 1000 / 28);
  CHECK(cut.aftermath == replay_Coverage_short_of_memory);

  replay::Player later(replay::bytes_of(game.clips[1]));
  while (later.next_frame()) {}
  CHECK(later.get<int>(1, 0) == 100 && later.summary().lead_in == replay_Coverage_short_of_memory);
}

// A second after the mark, the game loads 40 MiB as 160 resources, spread over `load_frames`.
void a_level_that_loads_after_a_mark_leaves_the_lead_in(uint32_t load_frames) {
  constexpr uint32_t marked = 20 * 60, load_starts = marked + 60, resource_count = 160;
  Session game({.scene = {.objects = 1, .fields = 200, .field_bytes = 4096,
                          .resources = resource_count, .resource_bytes = 40 << 20},
                .history_bytes = 32 << 20, .marks = 1},
               {.before_ms = 10'000, .after_ms = 3000});
  const std::vector<uint8_t> state(4096), mesh(256 << 10);
  game.stream.create(1);
  for (uint32_t frame = 0, loaded = 0; frame < 30 * 60; frame++) {
    game.stream.set_bytes(1, 0, replay::bytes_of(state));
    bool is_loading = frame >= load_starts && loaded < resource_count;
    for (uint32_t n = 0; is_loading && n < resource_count / load_frames; n++, loaded++) {
      game.stream.resource(loaded, replay::bytes_of(mesh));
      game.stream.link(1, static_cast<uint16_t>(1 + loaded), loaded);
    }

    game.stream.end_frame(uint64_t{1'000'000} * frame / 60);
    game.push();
    if (frame == marked) CHECK(game.recorder.mark(1));
  }

  CHECK(game.refusals.empty() && game.clips.size() == 1);
  replay_Summary summary = replay::Player(replay::bytes_of(game.clips[0])).summary();
  CHECK(summary.lead_in == replay_Coverage_whole && summary.first.number == marked - 10 * 60);
  CHECK(summary.aftermath == replay_Coverage_short_of_memory && summary.last.number >= load_starts - 1);
}

// Each of two levels has 20 MiB of textures, and a tester marks three seconds into the second.
replay::Clip clip_of_a_new_level(bool does_clear) {
  constexpr uint32_t loaded = 1800, object_count = 200, texture_count = 80;
  Session game({.scene = {.objects = object_count, .fields = 400, .field_bytes = 4096,
                          .resources = 2 * texture_count, .resource_bytes = 40 << 20},
                .history_bytes = 32 << 20, .marks = 1},
               {.before_ms = 10'000, .after_ms = 2000});
  for (uint32_t frame = 0; frame < 40 * 60; frame++) {
    bool is_loading = frame == 0 || frame == loaded;
    for (uint32_t object = 0; object < object_count; object++) {
      if (is_loading) game.stream.create(object);
      if (is_loading && object < texture_count) {
        const std::vector<uint8_t> texture(256 << 10, uint8_t(frame + object));
        game.stream.resource(frame + object, replay::bytes_of(texture));
        game.stream.link(object, 1, frame + object);
      }

      game.stream.set(object, 0, std::array{object, frame, 0u});
    }

    game.stream.end_frame(uint64_t{1'000'000} * frame / 60);
    game.push();
    if (frame == loaded && does_clear) game.recorder.clear_history();
    if (frame == loaded + 3 * 60) CHECK(game.recorder.mark(1));
  }

  CHECK(game.refusals.empty() && game.clips.size() == 1);
  return std::move(game.clips[0]);
}

void clearing_leaves_the_last_level_out() {
  CHECK(clip_of_a_new_level(false).size() > 40 << 20);

  replay::Clip clip = clip_of_a_new_level(true);
  CHECK(clip.size() < 22 << 20);
  replay::Player player(replay::bytes_of(clip));
  replay_Summary summary = player.summary();
  CHECK(summary.lead_in == replay_Coverage_whole && summary.first.number == 1800);
  CHECK(summary.aftermath == replay_Coverage_whole && summary.last.number == 2100);
  do {
    auto frame = static_cast<uint32_t>(player.frame().number);
    CHECK(player.resources().size() == 80 && player.link(79, 1) == 1879u);
    CHECK((player.get<std::array<uint32_t, 3>>(199, 0) == std::array{199u, frame, 0u}));
  } while (player.next_frame());
}

void a_get_of_the_wrong_size_throws() {
  Sample game;
  replay::Player player(replay::bytes_of(game.usual_clip(0)));
  CHECK(thrown<std::runtime_error>([&] { player.get<double>(7, 0); }));
  CHECK(player.get<float>(7, 0) == 750);
}

void a_bad_clip_throws() {
  Sample game;
  const replay::Clip& usual = game.usual_clip(0);
  auto changed_at = [&](size_t at) {
    replay::Clip clip = usual;
    clip.at(at) ^= 0xff;
    return clip;
  };

  auto problem_with = [](const replay::Clip& clip) {
    return thrown<replay::BadClip>([&] { replay::Player player(replay::bytes_of(clip)); });
  };

  CHECK(problem_with({}) == "this isn't a clip");
  CHECK(problem_with(changed_at(0)) == "this isn't a clip");
  CHECK(problem_with(changed_at(4)) == "the clip's version is unknown");
  CHECK(problem_with(changed_at(200)) == "the clip is damaged");
  CHECK(problem_with({'R', 'P', 'L', 'Y'}) == "the clip is damaged");
}

}  // namespace

int main() {
  every_kind_of_record_comes_back();
  a_game_can_encode_its_own_records();
  a_refused_mark_says_why();
  a_recorder_says_how_far_back_it_reaches();
  a_push_goes_on_after_a_refusal();
  a_push_goes_on_after_a_clip_that_held_it_up();
  a_level_that_loads_after_a_mark_leaves_the_lead_in(1);
  a_level_that_loads_after_a_mark_leaves_the_lead_in(80);
  clearing_leaves_the_last_level_out();
  a_get_of_the_wrong_size_throws();
  a_bad_clip_throws();
}
