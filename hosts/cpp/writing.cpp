// Writes to a stream that throw.
#include <new>
#include <string>

#include "session.hpp"

// How many more allocations succeed before one fails. None does if it's negative.
static int allocations_until_failure = -1;

[[gnu::noinline]] void* operator new(size_t size) {
  bool does_fail = allocations_until_failure >= 0 && allocations_until_failure-- == 0;
  if (void* block = does_fail ? nullptr : std::malloc(size)) return block;
  throw std::bad_alloc();
}

[[gnu::noinline]] void operator delete(void* block) noexcept { std::free(block); }
void operator delete(void* block, size_t) noexcept { operator delete(block); }

namespace {

// Lets `good` allocations succeed and fails the next. Returns whether the work got that far, and threw.
template <class Work>
bool runs_out_of_memory(int good, Work&& work) {
  allocations_until_failure = good;
  bool has_thrown = thrown<std::bad_alloc>(work).has_value();
  allocations_until_failure = -1;
  return has_thrown;
}

std::string unpushed(const replay::Stream& stream) { return std::string(replay::text_of(stream.bytes())); }

void a_game_plays_on_after_a_write_runs_out_of_memory() {
  const std::vector<uint8_t> mesh(256 << 10);
  Sample game;
  game.play_through(49);
  CHECK(runs_out_of_memory(0, [&] { game.stream.resource(1, replay::bytes_of(mesh)); }));
  CHECK(unpushed(game.stream).empty());
  game.usual_clip(0);
}

// Fails each allocation of each kind of write, with the stream's memory running out at each byte of it.
void a_write_that_throws_leaves_the_stream_as_it_was() {
  const replay_Bytes text = replay::bytes_of("more than twice as long as any header");
  const std::function<void(replay::Stream&)> writes[] = {
      [&](auto& stream) { stream.create(1); },
      [&](auto& stream) { stream.set(1, 2, 3.0); },
      [&](auto& stream) { stream.set_bytes(1, 2, text); },
      [&](auto& stream) { stream.link(1, 2, 3); },
      [&](auto& stream) { stream.remove(1); },
      [&](auto& stream) { stream.resource(1, text); },
      [&](auto& stream) { stream.end_frame(1); },
      [&](auto& stream) { stream.append(text); },
  };

  for (const auto& write : writes) {
    replay::Stream alone;
    write(alone);
    int failures = 0;
    for (uint8_t held = 0; held <= 128; held++) {
      for (int good = 0;; good++, failures++) {
        replay::Stream stream;
        for (uint8_t byte = 0; byte < held; byte++) stream.append({&byte, 1});
        stream.advance({.used = held / 3, .outcome = {}});  // As if a callback had thrown.
        const std::string before = unpushed(stream);
        bool has_thrown = runs_out_of_memory(good, [&] { write(stream); });
        if (has_thrown) {
          CHECK(unpushed(stream) == before);
          write(stream);
        }

        CHECK(unpushed(stream) == before + unpushed(alone));
        if (!has_thrown) break;
      }
    }

    CHECK(failures > 0);
  }
}

// Each body is a byte more than a header can count. Its bytes aren't there, so reading them would crash.
void a_record_thats_too_long_for_its_header_throws() {
  constexpr size_t body_size = size_t{1} << 32;
  Sample game;
  const std::string before = unpushed(game.stream);
  CHECK(thrown<std::length_error>([&] { game.stream.set_bytes(7, 0, {nullptr, body_size - 6}); }));
  CHECK(unpushed(game.stream) == before);
  CHECK(thrown<std::length_error>([&] { game.stream.resource(1, {nullptr, body_size - 4}); }));
  CHECK(unpushed(game.stream) == before);
  game.usual_clip(0);
}

}  // namespace

int main() {
  a_game_plays_on_after_a_write_runs_out_of_memory();
  a_write_that_throws_leaves_the_stream_as_it_was();
  a_record_thats_too_long_for_its_header_throws();
}
