// Which types `set` and `get` take, and what `set` records of them.
#include <array>
#include <bitset>
#include <chrono>
#include <complex>
#include <functional>
#include <map>
#include <random>
#include <string>
#include <variant>

#include "check.hpp"
#include "replay.hpp"

// These helpers once looked public, so a game may name them, or even add a type of its own.
struct Handle { uintptr_t address; };
template <>
inline constexpr bool replay::holds_an_address<Handle> = true;
static_assert(!replay::SelfContained<Handle> && replay::any_holds_an_address<int, Handle>);
static_assert(replay::PointerLike<int*> && replay::OneOf<int, char, int>);

namespace {

template <class T>
constexpr bool can_set = requires(replay::Stream stream, const T& value) { stream.set(1, 0, value); };
template <class T>
constexpr bool can_get = requires(replay::Player player) { player.get<T>(1, 0); };

template <bool answer, class... T>
constexpr bool all_answer = ((can_set<T> == answer && can_get<T> == answer) && ...);

// A type gets the same answer wherever it's put.
template <bool is_taken, class T>
constexpr bool check_type() {
  static_assert(all_answer<is_taken, T, const T, std::array<T, 2>, std::array<const T, 2>>);
  static_assert(all_answer<is_taken, std::optional<T>, std::variant<char, T>, std::array<std::optional<T>, 2>,
                        std::optional<std::array<std::variant<T, char>, 2>>>);
  static_assert(can_set<T[2]> == is_taken && can_set<T[2][2]> == is_taken);

  // Whether these are trivially copyable is up to the standard library.
  static_assert(is_taken || all_answer<false, std::pair<const char, T>, std::tuple<T>>);
  return true;
}

template <class... T>
constexpr bool are_taken = (check_type<true, T>() && ...);
template <class... T>
constexpr bool are_refused = (check_type<false, T>() && ...);

// Vector libraries often give a coordinate two names like this.
struct Point {
  union { float x, u; };
  union { float y, v; };
};

struct Health {
  explicit Health(int most = 100) : now(most), most(most) {}
  int now, most;
};

// These two look a little like a pointer and a view.
template <class Tag>
struct Id {
  uint32_t number;
  Health& operator*() const;
};

struct Color {
  float data[3];
  const float* begin() const { return data; }
  const float* end() const { return data + 3; }
};

// Each of these holds all of its value.
static_assert(are_taken<int, bool, float, double, std::byte, std::variant<int, float>>);
static_assert(are_taken<Point, Health, Id<const char*>, Color, replay_Reach>);
static_assert(are_taken<std::chrono::seconds, std::chrono::milliseconds, std::chrono::steady_clock::time_point,
                        std::complex<float>, std::bitset<9>, std::minstd_rand>);

using Numbers = std::vector<int>;
using Test = bool (*)(int);
template <const auto& adaptor, class... Arguments>
using Adapted = decltype(adaptor(std::declval<Numbers&>(), std::declval<Arguments>()...));
using Transformed = decltype(std::declval<std::vector<Health>&>() | std::views::transform(&Health::now));
using Leading = decltype(std::declval<Numbers&>() | std::views::take_while([](int n) { return n > 0; }));

// A clip would only have the address that each of these holds, and not what's there.
static_assert(are_refused<int*, const char*, void*, Test, void (Health::*)()>);
static_assert(are_refused<std::reference_wrapper<float>, std::reference_wrapper<const int>>);
static_assert(are_refused<std::string, std::string_view, std::span<int>, std::span<const Point, 2>,
                          std::initializer_list<int>>);
static_assert(are_refused<Adapted<std::views::all>, Adapted<std::views::reverse>, Transformed, Leading,
                          Adapted<std::views::take, int>, Adapted<std::views::drop, int>,
                          Adapted<std::views::filter, Test>, Adapted<std::views::drop_while, Test>,
                          Adapted<std::views::transform, Test>, Adapted<std::views::split, int>>);
static_assert(are_refused<Numbers::iterator, Numbers::const_iterator, std::map<int, int>::iterator,
                          std::back_insert_iterator<Numbers>, std::ranges::iterator_t<Transformed>>);
static_assert(are_refused<replay_Bytes, replay_MutableBytes, replay_Str, replay_MarkSlice, replay_U16List,
                          replay_U32List, replay_Value, replay_ValueOrNone, replay_BytesOrNone>);

template <class T>
void check_set(const T& value) {
  replay::Stream typed, plain;
  typed.set(1, 0, value);
  plain.set_bytes(1, 0, {reinterpret_cast<const uint8_t*>(&value), sizeof value});
  CHECK(replay::text_of(typed.bytes()) == replay::text_of(plain.bytes()));
}

void a_set_records_the_values_own_bytes() {
  static const Health party[] = {Health(1), Health(2)};
  static const std::optional<int> score = 3;
  static const std::variant<int, float> speed = 4.5f;
  check_set(2.5);
  check_set(replay::Keep::only_changes);
  check_set(std::chrono::milliseconds(20));
  check_set(Point{{1}, {2}});
  check_set(Health(7));
  check_set(std::array{1, 2, 3});
  check_set(party);
  check_set(score);
  check_set(speed);
}

}  // namespace

int main() { a_set_records_the_values_own_bytes(); }
