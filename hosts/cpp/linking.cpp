// When `link_shared` sends a resource.
#include <algorithm>
#include <map>
#include <random>

#include "session.hpp"

namespace {

void a_mesh_that_many_new_objects_share_is_sent_once() {
  const std::vector<uint8_t> mesh(256 << 10, 'm');
  Sample game;
  game.play_through(1974);
  for (uint32_t object = 100; object < 200; object++) {
    game.stream.create(object);
    game.link(game.stream, object, 1, replay::bytes_of(mesh));
  }

  const replay::Clip& clip = game.usual_clip(0);
  CHECK(clip.size() < 0.3 * (1 << 20));
  replay::Player player(replay::bytes_of(clip));
  do {
    CHECK(player.objects().size() == (player.frame().number < 1975 ? 1 : 101));
    for (uint32_t object : player.objects()) {
      if (object != 7) CHECK(replay::text_of(player.bytes(object, 1).value()) == replay::text_of(replay::bytes_of(mesh)));
    }
  } while (player.next_frame());
}

void a_resource_that_an_unpushed_frame_drops_is_sent_again() {
  Sample game;
  game.play_through(9);
  game.stream.create(8);
  game.link(game.stream, 8, 1, replay::bytes_of("mesh"));
  game.play_through(10);
  game.stream.remove(8);
  game.end_frame();
  game.stream.create(9);
  game.link(game.stream, 9, 1, replay::bytes_of("mesh"));
  game.play_through(12);
  CHECK(game.refusals.empty() && game.recorder.mark(1));
  game.play_through(112);

  replay::Player player(replay::bytes_of(game.clips.at(0)));
  game.check_summary(player, 0, 112, 0);
  while (player.frame().number < 11) CHECK(player.next_frame());
  CHECK(player.resources().empty());
  CHECK(player.next_frame() && replay::text_of(player.bytes(9, 1).value()) == "mesh");
}

// Links at any point in two streams, which are seldom pushed. Each link offers contents of its own, so
// a frame shows which link sent each resource. That should be the first that found it missing.
void a_link_sends_its_resource_just_when_its_needed(unsigned seed) {
  struct Scene {
    std::map<uint32_t, uint32_t> links;
    std::map<uint32_t, uint8_t> contents;
  };

  std::mt19937 random(seed);
  Sample game;
  for (uint32_t object = 0; object < 3; object++) game.stream.create(object);
  game.play_through(1);

  Scene scene;
  std::vector<Scene> frames(2);
  size_t refused = 0;
  replay::Stream streams[2];
  // What each stream's records will do to the scene, once they're pushed.
  std::vector<std::function<void()>> effects[2];
  auto take_effect = [&](size_t s) {
    for (auto& effect : std::exchange(effects[s], {})) effect();
  };

  for (uint8_t turn = 0; turn < 200; turn++) {
    uint32_t s = random() % 2, object = random() % 3, resource = random() % 3, kind = random() % 16;
    if (kind < 4) {
      game.link(streams[s], object, resource, {&turn, 1});
      take_effect(s);
      scene.contents.try_emplace(resource, turn);
      scene.links[object] = resource;
    } else if (kind < 8) {
      streams[s].create(object);
      effects[s].push_back([&, object] { scene.links.erase(object); });
    } else if (kind < 9) {
      streams[s].resource(resource, {&turn, 1});
      effects[s].push_back([&, resource, turn] { scene.contents[resource] = turn; });
    } else if (kind < 14) {
      streams[s].end_frame(20'000);
      effects[s].push_back([&] {
        std::erase_if(scene.contents, [&](auto held) {
          return std::ranges::count(std::views::values(scene.links), held.first) == 0;
        });
        frames.push_back(scene);
      });
    } else if (kind < 15) {
      streams[s].end_frame(0);  // This is refused, so it drops no resource.
      effects[s].push_back([&] { refused++; });
    } else {
      game.push(streams[s]);
      take_effect(s);
    }
  }

  game.stream.end_frame(20'000);
  game.push();
  CHECK(game.refusals.size() == refused && game.recorder.mark(0));
  game.finish();
  replay::Player player(replay::bytes_of(game.clips.at(0)));
  for (const Scene& due : frames) {
    for (auto [object, resource] : due.links) {
      CHECK(player.link(object, 1) == resource && player.get<uint8_t>(object, 1) == due.contents.at(resource));
    }

    CHECK(player.resources().size() == due.contents.size() && player.next_frame());
  }
}

}  // namespace

int main() {
  a_mesh_that_many_new_objects_share_is_sent_once();
  a_resource_that_an_unpushed_frame_drops_is_sent_again();
  for (unsigned seed = 0; seed < 100; seed++) a_link_sends_its_resource_just_when_its_needed(seed);
}
