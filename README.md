# replay
This library lets a tester save the seconds around a bug in a C++ game. The game tells a recorder how
its objects change, and the recorder keeps the latest frames in a fixed amount of memory. When the
tester marks a moment, the game gets a clip of the frames before it (the lead-in) and after it (the
aftermath). A clip plays by itself, and shows exactly the values that were recorded. Drawing it and
writing it to a file are left to the game.

## Record and play a clip
Build the library from this folder.

    stet release replay.stet --lib c -o dist/c

Save this as dist/game.cpp. It moves one object for a minute, marks frame 2,000, and plays that clip.
```cpp
#include <cstdio>
#include <string>
#include "replay.hpp"

int main() {
  // These are the most that the scene can hold, the room for recent frames, how many marks can wait
  // for their clips, and the window that a clip shows around its mark.
  replay::Recorder recorder(
      {.scene = {.objects = 1000, .fields = 8000, .field_bytes = 1 << 17,
                 .resources = 100, .resource_bytes = 1 << 20},
       .history_bytes = 16 << 20, .marks = 16},
      {.before_ms = 10'000, .after_ms = 2000});

  replay::Clip saved;  // A real game writes each clip to a file.
  auto save = [&](replay::Clip clip) { saved = std::move(clip); };
  auto complain = [](replay_Refusal why) { std::puts(std::string(replay::describe(why)).c_str()); };

  replay::Stream stream;
  stream.create(7);
  for (uint64_t frame = 0; frame < 3000; frame++) {
    stream.set(7, /*field=*/0, frame * 0.5f);
    stream.end_frame(/*microseconds=*/frame * 20'000);
    recorder.push(stream, save, complain);
    if (frame == 2000 && !recorder.mark(/*tag=*/1)) std::puts("the mark was refused");
  }
  recorder.finish(save);

  replay::Player player(replay::bytes_of(saved));
  do std::printf("%g\n", player.get<float>(7, 0).value());
  while (player.next_frame());
}
```
Compile it with gcc or clang, and run it. It prints 750, 750.5 and so on up to 1050.

    c++ -std=c++20 -O2 -Idist/c -Ihosts/cpp dist/game.cpp dist/c/libreplay.a -pthread -o dist/game
    dist/game

- **Write** each frame's changes to a stream, as records. Objects and their fields have numbers that
  you choose. `set` records a plain value's own bytes, and doesn't compile for a pointer, a view or an
  iterator. Use `set_bytes` for text or a span. End each frame with the time, from a clock that never
  goes back, such as `std::chrono::steady_clock` counted from the game's start.
- **Push** the stream into the recorder, from one thread at a time. The push calls `save` with each
  clip that's ready. It calls `complain` for each record that it refuses, because that's malformed,
  names something that isn't there or would pass a limit.
- **Mark** the last frame that has ended when the tester asks. Tell them if `mark` returns false, since
  nothing will be saved. `try_mark` gives the reason. A mark joins an unsaved clip that it overlaps.
  Call `finish` before the game quits, to save the clips that are still waiting for their aftermath.
- **Play** a clip with a `Player`. Its `summary` says whether either end was cut short, and how many
  records had been refused.

hosts/cpp/demo.cpp is a larger example, which saves its clips to files and draws them. Compile it in
the same way, and run it with `record dist` and then `play dist/bug-1.clip`. hosts/cpp/replay.hpp
explains each call. It needs exceptions, so a game without them makes the C calls in dist/c/replay.h.

## What else a game can do
**Share a resource,** such as a mesh, by linking fields to it. A resource is forgotten when a frame
ends with no link to it, so use `link_shared`, which sends the contents just when they're needed. In C,
take its steps yourself: push, ask `has_resource`, write the resource if it's missing, link and push.
```cpp
recorder.link_shared(stream, enemy, /*field=*/1, /*resource=*/42, replay::bytes_of(mesh), save, complain);
```
**Leave the last level out** of later clips by calling `clear_history` just after the push that ends a
new level's first frame, or the last frame of its loading. There's no need to send anything again. A
mark that's waiting keeps its clip, and a new mark that overlaps it gets the old level too, unless you
call `finish` before you clear.

**Show how far back a clip would go** by asking `reach`, which is cheap enough for every frame. It gives
the oldest frame that's held, the last that has ended, and the history taken by those after the oldest.

**Keep only changes** by passing `replay::Keep::only_changes` as the recorder's third argument. Clips
show the same frames, but two kinds of record then take no history. A *repeat* gives a field or a
resource just what it has now. A *rewrite* is a set that replaces a value of the same length, in a field
that another set has changed or added in the same frame. When 200 of 8,000 fields change, a frame takes
4.5 KiB in place of 193. A game that only sends real changes pushes 10 to 40% slower with this.

## Memory and speed
A recorder takes all of its memory when it's made, so make it while the game loads. Besides the history,
that's about 80 bytes for each object, 150 for each field or resource, 32 for each mark, and up to five
times `field_bytes` and `resource_bytes`. Keeping only changes adds 16 bytes for each field.

A frame takes as much history as it took in the stream, unless only changes are kept. Give the history
room for a whole window. If it runs short, the oldest frames go first. But a marked clip's lead-in has
first call on three quarters of it, and the aftermath is cut if a record can't fit in any other way.

hosts/cpp/load.cpp moves 10,000 objects in every frame. On an x86-64 server, pushing a frame takes under
1 ms. Draining its clip of 162 MiB, which means writing it out of the recorder, takes under 0.1 s.
Clearing takes about 1 ms for each MiB of history.

## What's proved
These hold for any stream, limits and order of calls, whether or not only changes are kept. They're
measured against a model of what records mean (core/world.stet, playback.stet and stream.stet). The
claims to read first are in proved.stet, replay.stet and player.stet.

- **Just the good records are recorded,** however the stream is divided among pushes. Each other one is
  reported and counted, and changes no scene, frame or mark. A push only stops early for a bad record
  or a clip that's ready, and a loop that pushes and drains always gets through its bytes. A push of
  whole records never stops inside one, unless an earlier push left one unfinished.
- **No mark is lost.** One is refused just when no frame has ended, the queue is full, or the last end
  of frame was refused for its time. Any other stays queued until it's drained. A clip takes the oldest
  mark, and each one after it that overlaps the one before. A drain that fails changes nothing.
- **A clip shows what the game recorded.** It fits in `max_clip_size`, opens in a player, and has an
  unbroken run of frames that includes each marked one. Each frame has exactly the time, objects and
  fields that were recorded, and just the resources that they link to. A reused object number inherits
  no fields.
- **A clip says if it was cut.** It goes no further than the frame at each edge of its window. An end is
  called `whole` exactly when it covers its side, or is a lead-in that reaches the game's first frame or
  the last clear before its first mark. It's only `short_of_memory` after a record has found no room.
- **No frame is given up needlessly.** One only goes when it's too old for any clip, or a record needs
  its room and is then recorded. A marked lead-in either loses nothing or keeps three quarters of the
  history, and a clip that's ready loses nothing. A waiting clip only holds up a record that wouldn't
  fit without all the frames that it may give up.
- **A repeat or a rewrite takes no history** if only changes are kept, and is never held up. Any other
  change takes its size in the stream, unless its frame is the first or has outgrown the history.
- **Clearing changes nothing that was recorded,** nor which records are refused, nor the next clip of a
  waiting mark. A clip begins no earlier than the last clear before its first mark.
- **`reach` gives the frames of the clip** that you'd get by marking and draining at once, if nothing
  else is marked and the mark is accepted.
- **A player opens any sound clip, and refuses all other bytes.** A sound one has a valid header, a
  matching checksum, good records, and the frames that its header and marks name.
- **Every call ends, and none can panic,** unless memory runs out or a count of frames or refusals
  passes 2^56. Pushing, marking, clearing, draining and `reach` never allocate, apart from the vectors
  in replay.hpp.

## What's only tested
- **Nothing in replay.hpp is proved,** including which bytes `set` writes, callbacks and `link_shared`.
  The loop that's proved is a copy of the one there. test/hosts.sh tests the header and the example
  above, on Linux with gcc.
- **The rules about room are proved for one record at a time.** That a push spends room on each record
  just once is only tested. So are the size of a whole frame, the bytes that `reach` counts, and its
  newest frame while something is marked. Random games check those against a second model, which shares
  no code with the library or its claims.
- **The formats below are only tested,** since the claims read bytes with the library's own decoders.
  So is the reason that's given for a refused record or clip, that damage spoils a checksum, that the
  player's lists have no repeats, and that a clip has no bytes of a resource which only cleared frames had.
- **A recorder's memory is tested** to be resident from the start, and not to grow in five minutes of a
  game. Speed is only measured.

## Limits that can cost a tester a clip
- If `save` throws, its clip is gone, unless `save` kept it. After any callback throws, push the stream
  again before you mark, clear or ask `has_resource`.
- If the clock goes back or is negative, frames and marks are refused until it catches up. So one time
  far in the future stops all later ones, even after a clear. A gap longer than the window, as at a
  breakpoint, leaves one frame of lead-in. A paused clock holds a clip back until it moves on or you
  call `finish`.
- A level that replaces another in one frame needs room for the resources of both. A refused record
  leaves the old value showing, and the clip only has a count of them.
- Marks that overlap get separate clips once the first is drained, which replay.hpp does promptly.
- A pointer inside your own struct, a lambda or a class such as `std::error_code` is recorded as an
  address. `get` needs a type with a default constructor, and `describe` is only for refusals.
- If you encode records yourself, a wrong size in a header puts all that follows out of step. Marks may
  then land on an old frame with no warning, and the game needs a new recorder. If you push a record in
  pieces, push nothing else between them, even from a callback.
- Listing a frame's objects or resources is slow under very large limits. Replacing large resources can
  stall a push.
- The process aborts if there's no memory for a recorder or a player, and a forged clip can ask for about
  25 times its size. `replay_TRY` in dist/c/replay_rt.h can carry on, but only suits replay.hpp with a
  null heap.
- Windows is untested. It needs clang-cl or MinGW, `NOMINMAX`, and `--target x86_64-pc-windows` on the
  `stet release` line.

## Formats
Numbers are little-endian. A record is a tag (u8), the size of its body (u32), and the body. A push
may begin or end anywhere in one.

| Tag | Record | Body |
|-|-|-|
| 1 | create | object (u32) |
| 2 | set | object (u32), field (u16), the value's bytes |
| 3 | link | object (u32), field (u16), resource (u32) |
| 4 | remove | object (u32) |
| 5 | resource | resource (u32), its contents |
| 6 | end of frame | time in microseconds (u64), below 2^62 and no earlier than the last |

In a clip, a frame is named by its number and its time (two u64s).

| Offset | Contents |
|-|-|
| 0 | `RPLY`, and the version (u32), which is 1 |
| 8 | the scene's five limits, `before_ms` and `after_ms` (u32 each) |
| 36 | the first frame and the last |
| 68 | how many records had been refused (u64) |
| 76 | the lead-in and the aftermath (u8 each): 0 whole, 1 short of memory, 2 drained early |
| 78 | how many marks there are (u32), and then each one's frame and tag (u32) |
| then | records, whose first frame builds the whole starting scene |
| last | the CRC-32 of everything before it (u32) |
