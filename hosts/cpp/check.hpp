#pragma once

#include <cstdio>
#include <cstdlib>
#include <optional>
#include <string>

// Like assert, but no build leaves it out.
#define CHECK(condition)                                                           \
  do {                                                                             \
    if (!(condition)) {                                                            \
      std::fprintf(stderr, "%s:%d: failed: %s\n", __FILE__, __LINE__, #condition); \
      std::exit(1);                                                                \
    }                                                                              \
  } while (false)

// Returns the message of the Problem that the work throws, or nothing if it returns.
template <class Problem, class Work>
std::optional<std::string> thrown(Work&& work) try {
  work();
  return std::nullopt;
} catch (const Problem& problem) {
  return problem.what();
}
