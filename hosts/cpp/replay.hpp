// What a game in C++20 includes. It writes records to a Stream, and pushes that into a Recorder, which
// gives it clips. A Player shows one.
#pragma once

#include <algorithm>
#include <cstdint>
#include <cstring>
#include <functional>
#include <initializer_list>
#include <iterator>
#include <limits>
#include <memory>
#include <optional>
#include <ranges>
#include <span>
#include <stdexcept>
#include <string_view>
#include <tuple>
#include <type_traits>
#include <utility>
#include <variant>
#include <vector>

// Otherwise the library's types are hidden, and gcc warns about each class that holds one.
#ifndef STET_HIDES_NOTHING
#define STET_HIDES_NOTHING
#endif
#include "replay.h"

namespace replay {

inline replay_Bytes bytes_of(const std::vector<uint8_t>& bytes) { return {bytes.data(), bytes.size()}; }

inline replay_Bytes bytes_of(std::string_view text) {
  return {reinterpret_cast<const uint8_t*>(text.data()), text.size()};
}

inline std::string_view text_of(replay_Bytes bytes) {
  return {reinterpret_cast<const char*>(bytes.data), bytes.size};
}

inline std::string_view describe(replay_Refusal reason) {
  replay_Str text = replay_describe_refusal(reason);
  return {text.data, text.size};
}

// Not for games to use. This is defined at the end of the file.
inline namespace type_checks {
template <class T>
struct AddressCheck;
}

// A type whose own bytes are its whole value, unlike a pointer, a view or an iterator, or a container of
// those. Use set_bytes and Player::bytes for any other.
template <class T>
concept SelfContained = std::is_trivially_copyable_v<T> && AddressCheck<T>::passes;

// Holds records until they're pushed. Keep one for the whole game, so that its memory is reused. A write
// that throws leaves its contents as they were.
class Stream {
 public:
  void create(uint32_t object) {
    header(RecordTag::create, sizeof object);
    number(object);
  }

  void set_bytes(uint32_t object, uint16_t field, replay_Bytes value) {
    header(RecordTag::set, sizeof object + sizeof field + value.size);
    number(object);
    number(field);
    append(value);
  }

  // Records a value as it lies in memory, with any padding that it has.
  template <SelfContained T>
  void set(uint32_t object, uint16_t field, const T& value) {
    set_bytes(object, field, {reinterpret_cast<const uint8_t*>(&value), sizeof value});
  }

  void link(uint32_t object, uint16_t field, uint32_t resource) {
    header(RecordTag::link, sizeof object + sizeof field + sizeof resource);
    number(object);
    number(field);
    number(resource);
  }

  void remove(uint32_t object) {
    header(RecordTag::remove, sizeof object);
    number(object);
  }

  void resource(uint32_t resource, replay_Bytes contents) {
    header(RecordTag::resource, sizeof resource + contents.size);
    number(resource);
    append(contents);
  }

  void end_frame(uint64_t microseconds) {
    header(RecordTag::end_frame, sizeof microseconds);
    number(microseconds);
  }

  // Adds bytes that the game has encoded itself, which may begin or end in the middle of a record.
  void append(replay_Bytes more) { bytes_.insert(bytes_.end(), more.data, more.data + more.size); }

  // What hasn't been pushed yet.
  replay_Bytes bytes() const { return {bytes_.data() + used_, bytes_.size() - used_}; }

  // Forgets the bytes that a push has used. Recorder::push does this for you.
  void advance(const replay_Progress& progress) {
    used_ += static_cast<size_t>(progress.used);
    if (used_ < bytes_.size()) return;
    bytes_.clear();
    used_ = 0;
  }

 private:
  enum class RecordTag : uint8_t { create = 1, set = 2, link = 3, remove = 4, resource = 5, end_frame = 6 };

  // Makes room for the whole record first, so that nothing can throw once any of it is written.
  void header(RecordTag tag, size_t body_size) {
    if (body_size > std::numeric_limits<uint32_t>::max()) throw std::length_error("replay record");
    size_t needed = bytes_.size() + sizeof tag + sizeof(uint32_t) + body_size;
    if (needed > bytes_.capacity()) bytes_.reserve(std::max(needed, 2 * bytes_.capacity()));
    number(static_cast<uint8_t>(tag));
    number(static_cast<uint32_t>(body_size));
  }

  template <class T>
  void number(T n) {
    for (size_t i = 0; i < sizeof n; i++) bytes_.push_back(static_cast<uint8_t>(n >> 8 * i));
  }

  std::vector<uint8_t> bytes_;
  size_t used_ = 0;
};

using Clip = std::vector<uint8_t>;

// What came of a mark. This is a type of its own because a replay_MarkProblem is just a byte, which
// `describe` would take for a record's refusal.
enum class MarkResult {
  marked = -1,
  no_frame_yet = replay_MarkProblem_no_frame_yet,
  too_many_marks = replay_MarkProblem_too_many_marks,
  // An end of frame has gone back in time, or was at 2^62 or more, and none has been accepted since.
  clock_went_back = replay_MarkProblem_clock_went_back,
};

// Which good records take history. A clip's frames show the same either way.
enum class Keep : replay_Keep {
  every_record = replay_Keep_every_record,
  // A record that changes nothing takes none, and nor does a set that replaces a value of the same
  // length which was set in the same frame.
  only_changes = replay_Keep_only_changes,
};

// The only memory that this takes after it's made is the vector for each clip. To do without that,
// make the calls in replay.h yourself, and drain into a buffer of replay_max_clip_size bytes.
class Recorder {
 public:
  Recorder(const replay_Limits& limits, const replay_Window& window, Keep keep = Keep::every_record) {
    replay_Recorder_keeping(&limits, &window, static_cast<replay_Keep>(keep), &handle_);
  }

  ~Recorder() { replay_drop_Recorder(&handle_); }
  Recorder(const Recorder&) = delete;
  Recorder& operator=(const Recorder&) = delete;

  // Empties the stream into the recorder. Calls save(Clip) with each clip that's ready, and
  // on_refusal(replay_Refusal) for each record that's left out. If anything throws, the stream keeps
  // just what hasn't been used, for the next push. Another stream may be pushed before that, or by a
  // callback, unless a record has been pushed only in part.
  //
  // proved.stet has a copy of this loop, which is proved to end, so change them together.
  template <class Save, class OnRefusal>
  void push(Stream& stream, Save&& save, OnRefusal&& on_refusal) {
    do {
      replay_Progress progress = replay_Recorder_push(&handle_, stream.bytes());
      stream.advance(progress);
      if (progress.outcome.kind == replay_Outcome_refused) on_refusal(progress.outcome.refused);
      while (replay_Recorder_clip_state(&handle_) == replay_ClipState_ready) save(drain());
    } while (stream.bytes().size > 0);
  }

  // Links a field to a resource, and sends the contents only if the recorder lacks it. This pushes the
  // stream, since what's in there may send or drop the resource, and then pushes the link, so that
  // other streams see it. If it throws, the link may not have been written, and it's safe to call again.
  template <class Save, class OnRefusal>
  void link_shared(Stream& stream, uint32_t object, uint16_t field, uint32_t resource, replay_Bytes contents,
                   Save&& save, OnRefusal&& on_refusal) {
    push(stream, save, on_refusal);
    if (!has_resource(resource)) stream.resource(resource, contents);
    stream.link(object, field, resource);
    push(stream, save, on_refusal);
  }

  // Marks the last frame that has ended, or says why it can't.
  [[nodiscard]] MarkResult try_mark(uint32_t tag) {
    replay_NothingOrMarkProblem answer = replay_Recorder_mark(&handle_, tag);
    if (answer.kind == replay_NothingOrMarkProblem_ok) return MarkResult::marked;
    return static_cast<MarkResult>(answer.failed);
  }

  // The same, for a game that only asks whether the mark was taken.
  [[nodiscard]] bool mark(uint32_t tag) { return try_mark(tag) == MarkResult::marked; }

  // Makes the last frame that has ended the oldest that later marks reach. Call it after the push
  // that ends a level's first frame. Marks that have been made keep their clips.
  void clear_history() { replay_Recorder_clear_history(&handle_); }

  // Saves the clips that are still waiting for their aftermath. Call it before the game quits.
  template <class Save>
  void finish(Save&& save) {
    while (replay_Recorder_clip_state(&handle_) != replay_ClipState_unmarked) save(drain());
  }

  // Whether the recorder has a resource now. It doesn't know of records that are still in a stream.
  bool has_resource(uint32_t number) const { return replay_Recorder_has_resource(&handle_, number); }

  // How far back the recorder reaches, or nothing if no frame has ended. It's cheap enough to ask in
  // every frame.
  std::optional<replay_Reach> reach() const {
    replay_ReachOrNone found = replay_Recorder_reach(&handle_);
    if (!found.is_some) return std::nullopt;
    return found.value;
  }

 private:
  // This is only called when something is marked, and the buffer fits, so draining can't fail.
  Clip drain() {
    Clip clip(static_cast<size_t>(replay_Recorder_clip_size(&handle_).value));
    replay_IntOrDrainProblem drained = replay_Recorder_drain_early(&handle_, {clip.data(), clip.size()});
    if (drained.kind != replay_IntOrDrainProblem_ok) throw std::logic_error("replay: no clip to drain");
    return clip;
  }

  replay_Recorder handle_;
};

struct BadClip : std::runtime_error {
  explicit BadClip(replay_BadClip problem)
      : std::runtime_error(problem == replay_BadClip_not_a_clip        ? "this isn't a clip"
                           : problem == replay_BadClip_unknown_version ? "the clip's version is unknown"
                                                                       : "the clip is damaged") {}
};

// Shows a clip, beginning at its first frame. Bytes that it returns last until it moves to another.
class Player {
 public:
  // Copies the clip, or throws BadClip.
  explicit Player(replay_Bytes clip) {
    replay_PlayerOrBadClip opened = replay_Player_open(clip);
    if (opened.kind != replay_PlayerOrBadClip_ok) throw BadClip(opened.failed);
    handle_ = opened.ok;
  }

  ~Player() { replay_drop_Player(&handle_); }
  Player(const Player&) = delete;
  Player& operator=(const Player&) = delete;

  replay_Summary summary() const { return replay_Player_summary(&handle_); }

  std::span<const replay_Mark> marks() const {
    replay_MarkSlice marks = replay_Player_marks(&handle_);
    return {marks.data, marks.size};
  }

  replay_Frame frame() const { return replay_Player_frame(&handle_); }
  bool next_frame() { return replay_Player_next_frame(&handle_); }
  void rewind() { replay_Player_rewind(&handle_); }

  std::vector<uint32_t> objects() const {
    return to_vector<uint32_t>(replay_Player_objects(&handle_), replay_drop_U32List);
  }

  std::vector<uint16_t> fields(uint32_t object) const {
    return to_vector<uint16_t>(replay_Player_fields(&handle_, object), replay_drop_U16List);
  }

  std::vector<uint32_t> resources() const {
    return to_vector<uint32_t>(replay_Player_resources(&handle_), replay_drop_U32List);
  }

  // Returns the bytes that a field was set to, or the contents of the resource that it links to.
  std::optional<replay_Bytes> bytes(uint32_t object, uint16_t field) const {
    replay_ValueOrNone found = replay_Player_value(&handle_, object, field);
    if (!found.is_some) return std::nullopt;
    if (found.value.kind == replay_Value_bytes) return found.value.bytes;
    return replay_Player_resource(&handle_, found.value.link).value;
  }

  // Returns the number of the resource that a field links to.
  std::optional<uint32_t> link(uint32_t object, uint16_t field) const {
    replay_ValueOrNone found = replay_Player_value(&handle_, object, field);
    if (!found.is_some || found.value.kind != replay_Value_link) return std::nullopt;
    return found.value.link;
  }

  // Reads back what Stream::set wrote. Returns nothing if the field is missing, and throws if it
  // has another size.
  template <SelfContained T>
  std::optional<T> get(uint32_t object, uint16_t field) const {
    std::optional<replay_Bytes> found = bytes(object, field);
    if (!found) return std::nullopt;
    if (found->size != sizeof(T)) throw std::runtime_error("the field's size isn't its type's");
    T value;
    std::memcpy(&value, found->data, sizeof value);
    return value;
  }

 private:
  template <class T, class List>
  static std::vector<T> to_vector(List list, void (*drop)(List*)) {
    std::unique_ptr<List, void (*)(List*)> owner(&list, drop);
    return std::vector<T>(list.data, list.data + list.size);
  }

  replay_Player handle_;
};

// The rest is how SelfContained finds an address in a type, and isn't for games to use. The namespace is
// inline only so that a game which already names one of these still compiles.
inline namespace type_checks {

template <class T, class... Others>
concept OneOf = (std::is_same_v<T, Others> || ...);

// A pointer, or what the standard library and replay.h have in place of one.
template <class T>
concept PointerLike =
    std::is_pointer_v<T> || std::is_member_function_pointer_v<T> || std::is_reference_v<std::unwrap_reference_t<T>> ||
    std::ranges::enable_view<T> || std::ranges::borrowed_range<T> || std::input_or_output_iterator<T> ||
    std::is_same_v<T, std::initializer_list<typename T::value_type>> ||
    OneOf<T, replay_Bytes, replay_MutableBytes, replay_Str, replay_MarkSlice, replay_U16List, replay_U32List,
          replay_Value, replay_ValueOrNone, replay_BytesOrNone>;

// Whether a type is pointer-like, or is a container of one that is. C++ can't see a struct's members.
template <class T>
inline constexpr bool holds_an_address = PointerLike<T>;
template <class... T>
inline constexpr bool any_holds_an_address = (holds_an_address<std::remove_cv_t<T>> || ...);

template <std::ranges::range T>
  requires(!PointerLike<T>)
inline constexpr bool holds_an_address<T> = any_holds_an_address<std::ranges::range_value_t<T>>;
template <class T>
inline constexpr bool holds_an_address<std::optional<T>> = any_holds_an_address<T>;
template <class... T>
inline constexpr bool holds_an_address<std::variant<T...>> = any_holds_an_address<T...>;
template <class T, class U>
inline constexpr bool holds_an_address<std::pair<T, U>> = any_holds_an_address<T, U>;
template <class... T>
inline constexpr bool holds_an_address<std::tuple<T...>> = any_holds_an_address<T...>;

template <class T>
struct AddressCheck {
  static constexpr bool passes = !any_holds_an_address<T>;
};

}  // namespace type_checks
}  // namespace replay
