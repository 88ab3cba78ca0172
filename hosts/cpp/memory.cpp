// Checks what a studio would see in a memory monitor: a recorder's memory is all resident once it's
// made, and five minutes of a game add nothing to that. It reads /proc, so it's for Linux.
#include <malloc.h>
#include <unistd.h>

#include <fstream>

#include "check.hpp"
#include "replay.hpp"

namespace {

constexpr uint32_t object_count = 2000;
constexpr uint32_t field_limit = 200'000;
constexpr int64_t mebibyte = 1 << 20;

int64_t resident_bytes() {
  int64_t pages = 0, resident_pages = 0;
  CHECK(std::ifstream("/proc/self/statm") >> pages >> resident_pages);
  return resident_pages * sysconf(_SC_PAGESIZE);
}

int64_t allocated_bytes() {
  struct mallinfo2 heap = mallinfo2();
  return static_cast<int64_t>(heap.uordblks + heap.hblkhd);
}

// Returns how much the recorder allocated.
int64_t run(replay::Keep keep) {
  // Each of the recorder's lists takes several MiB, so that any one would be missed.
  replay_Limits limits{.scene = {.objects = 200'000,
                                 .fields = field_limit,
                                 .field_bytes = 4 << 20,
                                 .resources = 200'000,
                                 .resource_bytes = 4 << 20},
                       .history_bytes = 256 << 20,
                       .marks = 200'000};

  const int64_t resident_before = resident_bytes(), allocated_before = allocated_bytes();
  replay::Recorder recorder(limits, {.before_ms = 10'000, .after_ms = 2000}, keep);
  const int64_t at_start = resident_bytes() - resident_before;
  const int64_t allocated = allocated_bytes() - allocated_before;

  replay::Stream stream;
  for (uint32_t object = 0; object < object_count; object++) stream.create(object);
  for (uint64_t frame = 0; frame < 5 * 60 * 60; frame++) {
    for (uint32_t object = 0; object < object_count; object++) stream.set(object, 0, frame);
    stream.end_frame(frame * 1'000'000 / 60);
    recorder.push(stream, [](replay::Clip) { CHECK(false); }, [](replay_Refusal) { CHECK(false); });
  }

  const int64_t at_end = resident_bytes() - resident_before;
  std::printf("%.0f MiB allocated: %.0f resident at the start, and %.0f after five minutes\n",
              allocated / double{mebibyte}, at_start / double{mebibyte}, at_end / double{mebibyte});
  CHECK(allocated > limits.history_bytes && at_start > allocated - mebibyte);
  CHECK(at_end < at_start + mebibyte);
  return allocated;
}

}  // namespace

int main() {
  // Otherwise the second recorder would be given pages that the first had left resident.
  mallopt(M_MMAP_THRESHOLD, 128 << 10);

  // README.md says that keeping only changes takes 16 more bytes for each field.
  const int64_t usual = run(replay::Keep::every_record);
  const int64_t extra = run(replay::Keep::only_changes) - usual;
  CHECK(extra / field_limit == 16);
}
