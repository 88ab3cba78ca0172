// What a game in C++20 includes: a writer for the stream, and owners for the library's handles.
#pragma once

#include <cstdint>
#include <limits>
#include <stdexcept>
#include <string_view>
#include <type_traits>
#include <vector>

// Otherwise the library's types are hidden, and gcc warns about each class that holds one.
#ifndef STET_HIDES_NOTHING
#define STET_HIDES_NOTHING
#endif
#include "replay.h"

namespace replay {

inline replay_Bytes bytes_of(const std::vector<uint8_t>& bytes) { return {bytes.data(), bytes.size()}; }

inline replay_Bytes bytes_of(std::string_view text) {
  return {reinterpret_cast<const uint8_t*>(text.data()), text.size()};
}

inline std::string_view text_of(replay_Str text) { return {text.data, text.size}; }

// Collects records to push. Keep one and clear it after each push, so that its memory is reused.
class Stream {
 public:
  void create(uint32_t object) {
    header(1, 4);
    number(object);
  }

  void set_bytes(uint32_t object, uint16_t field, replay_Bytes value) {
    header(2, 6 + value.size);
    number(object);
    number(field);
    append(value);
  }

  // Records a value as it lies in memory, with any padding that it has.
  template <class T>
  void set(uint32_t object, uint16_t field, const T& value) {
    static_assert(std::is_trivially_copyable_v<T> && !std::is_pointer_v<T>, "use set_bytes");
    set_bytes(object, field, {reinterpret_cast<const uint8_t*>(&value), sizeof value});
  }

  void link(uint32_t object, uint16_t field, uint32_t resource) {
    header(3, 10);
    number(object);
    number(field);
    number(resource);
  }

  void remove(uint32_t object) {
    header(4, 4);
    number(object);
  }

  void resource(uint32_t resource, replay_Bytes contents) {
    header(5, 4 + contents.size);
    number(resource);
    append(contents);
  }

  void end_frame(uint64_t microseconds) {
    header(6, 8);
    number(microseconds);
  }

  replay_Bytes bytes() const { return bytes_of(bytes_); }
  void clear() { bytes_.clear(); }

 private:
  void header(uint8_t tag, size_t body_size) {
    if (body_size > std::numeric_limits<uint32_t>::max()) throw std::length_error("replay record");
    number(tag);
    number(static_cast<uint32_t>(body_size));
  }

  template <class T>
  void number(T n) {
    for (size_t i = 0; i < sizeof n; i++) bytes_.push_back(static_cast<uint8_t>(n >> 8 * i));
  }

  void append(replay_Bytes more) { bytes_.insert(bytes_.end(), more.data, more.data + more.size); }

  std::vector<uint8_t> bytes_;
};

// replay.h says what each call does.
class Recorder {
 public:
  Recorder(const replay_Limits& limits, const replay_Window& window) {
    replay_Recorder_new(&limits, &window, &handle_);
  }

  ~Recorder() { replay_drop_Recorder(&handle_); }
  Recorder(const Recorder&) = delete;
  Recorder& operator=(const Recorder&) = delete;

  [[nodiscard]] replay_Progress push(replay_Bytes bytes) { return replay_Recorder_push(&handle_, bytes); }
  bool has_resource(uint32_t number) const { return replay_Recorder_has_resource(&handle_, number); }

 private:
  replay_Recorder handle_;
};

}  // namespace replay
