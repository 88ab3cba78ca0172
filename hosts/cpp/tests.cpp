// Tests of what only shows from C++. The library's rules are tested beside its source.
#include "check.hpp"
#include "replay.hpp"

namespace {

constexpr replay_Window window{.before_ms = 100, .after_ms = 10};

replay_Limits small_limits() {
  replay_Limits limits{};
  limits.scene = {.objects = 4, .fields = 8, .field_bytes = 64, .resources = 2, .resource_bytes = 64};
  limits.history_bytes = 1000;
  limits.marks = 2;
  return limits;
}

void push_all(replay::Recorder& recorder, replay::Stream& stream) {
  CHECK(recorder.push(stream.bytes()).outcome.kind == replay_Outcome_accepted);
  stream.clear();
}

void every_kind_of_record_is_understood() {
  replay::Recorder recorder(small_limits(), window);
  replay::Stream stream;
  push_all(recorder, stream);  // An empty vector's data is null.

  stream.resource(9, replay::bytes_of("mesh"));
  stream.create(1);
  stream.set(1, 0, 2.5f);
  stream.link(1, 1, 9);
  stream.end_frame(0);
  push_all(recorder, stream);
  CHECK(recorder.has_resource(9));

  stream.remove(1);
  stream.end_frame(16'000);
  push_all(recorder, stream);
  CHECK(!recorder.has_resource(9));
}

void a_refusal_says_where_and_why() {
  replay::Recorder recorder(small_limits(), window);
  replay::Stream stream;
  stream.create(1);
  stream.remove(2);
  stream.end_frame(0);

  replay_Progress progress = recorder.push(stream.bytes());
  CHECK(progress.used == 18 && progress.outcome.kind == replay_Outcome_refused);
  CHECK(replay::text_of(replay_describe_refusal(progress.outcome.refused)) ==
        "there's no object with that number");
}

}  // namespace

int main() {
  every_kind_of_record_is_understood();
  a_refusal_says_where_and_why();
}
