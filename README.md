# replay
Keeps the last moments of a game's object changes in fixed memory, so that a tester can save the
seconds around a bug. It's a library for a game in C++, which keeps its own rendering and files.

The game pushes a stream of creations, changes, removals and frame endings. Frames that expire are
folded into a starting scene. When a moment is marked, the recorder waits for the aftermath, and
then gives a clip that plays by itself. A mark joins an earlier one's clip if their windows overlap
and that clip hasn't been drained yet.

## Build it, and try the demo
    stet release replay.stet --lib c -o dist/c
    c++ -std=c++20 -O2 -Idist/c hosts/cpp/demo.cpp dist/c/libreplay.a -pthread -o dist/demo
    dist/demo record dist
    dist/demo play dist/bug-1.clip

The demo is a tiny game in which one arrow passes through a wall, and a viewer that draws its clip.
A game needs dist/c and hosts/cpp/replay.hpp, and gcc or clang (on Windows, clang-cl or MinGW).
replay.hpp needs exceptions, so a game that turns them off has to make the C calls itself.

## Use it
```cpp
#include <cstdio>
#include <string>
#include "replay.hpp"

int main() {
  replay::Recorder recorder(
      {.scene = {.objects = 1000, .fields = 8000, .field_bytes = 1 << 17,
                 .resources = 100, .resource_bytes = 1 << 20},
       .history_bytes = 16 << 20, .marks = 16},
      {.before_ms = 10'000, .after_ms = 2000});

  replay::Clip saved;  // A real game writes each clip to a file.
  auto save = [&](replay::Clip clip) { saved = std::move(clip); };
  auto complain = [](replay_Refusal why) { std::puts(std::string(replay::describe(why)).c_str()); };

  replay::Stream stream;
  stream.create(7);
  for (uint64_t frame = 0; frame < 3000; frame++) {
    stream.set(7, /*field=*/0, frame * 0.5f);
    stream.end_frame(/*microseconds=*/frame * 20'000);
    recorder.push(stream, save, complain);
    if (frame == 2000 && !recorder.mark(/*tag=*/1)) std::puts("the mark was refused");
  }
  recorder.finish(save);

  replay::Player player(replay::bytes_of(saved));
  do std::printf("%g\n", player.get<float>(7, 0).value());  // 750, and so on up to 1050
  while (player.next_frame());
}
```
replay.hpp is a thin layer over the C calls, which dist/c/replay.h documents. Use a recorder from one
thread at a time.

- **Objects** have numbered fields. A field holds any bytes, or a link to a resource. `set` records
  a value's own bytes, so use `set_bytes` for text or a span.
- **`set` and `get` take a trivially copyable type, unless it's a pointer or stands in for one.** So
  they don't compile for a view (which includes an initializer list, and replay.h's text and slices),
  an iterator or a reference wrapper, even inside an array, optional, variant, pair or tuple. They
  can't see inside any other type. A pointer in your own struct, in a lambda or in a class such as
  `std::error_code` is recorded as an address, and so is one that you've cast to a number.
- **Resources** are bytes that objects share, such as a mesh or an asset's name. One is forgotten
  when a frame ends with no link to it, and sending one that's there replaces its contents. So link
  with `link_shared`, which sends the contents just when they're needed, whatever is in the stream.
  ```cpp
  stream.create(enemy);
  recorder.link_shared(stream, enemy, /*field=*/1, /*resource=*/42, replay::bytes_of(mesh), save, complain);
  ```
  It pushes the stream, asks `has_resource`, writes the resource if it's missing and then the link,
  and pushes again. In C, do the same. It's cheap enough for every spawn, at well under a microsecond
  if nothing has to be sent. If it throws, call it again. Don't just ask `has_resource`, which only
  knows of what has been pushed.
- **A record that's refused** is left out, because it's malformed, names something that isn't there,
  or would pass a limit. The push says why, and later clips say how many there have been.
- **Use a clock that never goes back,** even between levels, such as `std::chrono::steady_clock`
  counted from the game's start. An end of frame that's earlier than the last is refused, so if the
  clock restarts, no frame ends until it has caught up. Until then every mark is refused too, since
  its clip would show an old moment. A time of 2^62 or more, which a negative one becomes, is refused
  as `malformed`, and stops marks in the same way. No other malformed record does. Earlier marks keep
  their clips. One that's waiting goes on waiting until the clock reaches its window's end, memory
  runs short or you call `finish`.
- **If you encode records yourself, get their sizes right.** A wrong size in a header looks like a
  long record, and puts all that follows out of step. That can spoil later marks, which may be
  accepted on an old frame, with no refusal to warn you. The game then needs a new recorder.
- **A mark that's refused** saves nothing, so tell the tester. `mark` returns false, and `try_mark`
  gives the reason instead, as the C call does: `no_frame_yet`, `too_many_marks` or `clock_went_back`.
  If the queue is full and the clock has gone back, the reason is `too_many_marks`.
- **To show a tester how far back a clip would go,** ask `reach`, which is cheap enough for every
  frame. It gives the oldest frame that's held, the last that has ended, and the history that's taken
  by the frames after the oldest. Before any frame has ended, it gives nothing. While a clip is
  marked, the oldest frame is that clip's first.
  ```cpp
  if (auto reach = recorder.reach()) {
    std::printf("%.1f s in %.1f MiB\n", (reach->newest.time - reach->oldest.time) / 1e6,
                reach->history_bytes / 1048576.0);
  }
  ```
- **If a callback throws,** as on a full disk, the stream keeps what hasn't been pushed. Push it again
  before you mark, clear or ask `has_resource`. A clip is only passed to `save` once.
- **If a write throws,** as when memory runs out, the stream holds just what it held before.
- **You can push several streams** of whole records into one recorder, even from a callback or after
  one has thrown. Each stream's records keep their order. If you push a record in pieces, push nothing
  else between them, even from a callback. One that's too long is reported once, by the push that
  completes its header.
- **When memory runs short,** the oldest frames go first, but after a mark, the lead-in has first
  call on three quarters of the history. An aftermath uses all that's free. Then the clip gives up as
  few frames as will let a record fit, so long as its lead-in still takes three quarters. If that
  wouldn't be enough, it gives up none. The aftermath is cut instead, and the push stops with
  `drain_first` until the clip is drained, which replay.hpp does for you. The clip's summary says
  `short_of_memory` for each end that was cut.

## Leave the last level out
Clear the history once a level has loaded, so that clips don't open on the level before, or carry its
resources. Do it just after the push that ends the new level's first frame. In C, call
`replay_Recorder_clear_history`.
```cpp
if (is_new_level) write_level(stream);  // Removes the old level's objects, and creates the new one's.
stream.end_frame(now);
recorder.push(stream, save, complain);
if (is_new_level) recorder.clear_history();
```
The last frame that has ended becomes the oldest, and the history that ended frames took is free
again. If you clear before that push, the oldest frame is still one of the old level's. If a level
loads over several frames, clear after the last.

- **Later clips** begin at that frame or after it. A lead-in that reaches it counts as whole, and is
  only `short_of_memory` if memory then takes the frame.
- **Send nothing again.** The scene, the open frame, a record that's half pushed, the frames' numbers,
  the clock and the count of refusals all carry on. Before any frame has ended, clearing does nothing.
- **A mark that hasn't been drained keeps its clip,** with its lead-in, so a bug at the end of a level
  isn't lost. The earlier frames stay in the history, and in `reach`, until that clip is drained. A new
  mark that overlaps the clip still joins it, and so gets the old level too. To avoid that, call
  `finish` before you clear, which cuts the earlier mark's aftermath.
- **It allocates nothing, but takes time,** since it folds each frame that it forgets. That was about
  85 ms for load.cpp's 134 MiB, and up to 4 s for 4 GiB. If something is marked, the drain does that work.

## Keep only changes
If your game sends fields that haven't changed, or sets one several times in a frame, ask for a
recorder that keeps only changes. In C, call `replay_Recorder_keeping`.
```cpp
replay::Recorder recorder(limits, window, replay::Keep::only_changes);
```
Each frame of a clip shows just what it would have, the same records are refused, and older viewers
play the clips. But two kinds of good record take no history, and never hold up a push:

- **A repeat** sets a field to the bytes that it holds now, links a field to the resource that it
  links to now, or sends a resource that's there with the contents that it has. A value never equals
  a link, and a missing field isn't an empty one.
- **A rewrite** is a set that replaces a value of the same length, in a field that another set has
  changed or added in the open frame. So four positions in one frame cost one set, and the frame
  shows the last. The first set stays spent, even if a rewrite puts back the old value.

Every other record takes its size in the stream. Creating an object again removes its fields, so
sending them again after that does take history.

The option takes 16 more bytes of memory for each of the limit's `fields`, when the recorder is made.
That's 125 KiB for 8,000. hosts/cpp/changes.cpp sends 8,000 fields in each frame, of which 200 change.
The option takes a frame from 193 KiB of history to 4.5, and halves the time to push it. A game whose
every record is a real change pushes 10 to 20% slower with it, or about 40% for 200,000 objects in
random order.

## Memory and speed
Unless only changes are kept, a frame takes as many bytes of `history_bytes` as it did in the stream.
On top of the history, a recorder takes about 80 bytes for each object, 150 for each field or
resource, 32 for each mark, and up to five times `field_bytes` and `resource_bytes`. It takes all of it
when it's made, and writes to every page, so the process doesn't grow later. That takes about 0.1 s
for 256 MiB, so make it while the game loads. If the machine can't supply it, or a player's, the
process aborts (dist/c/replay_rt.h has `replay_TRY`, to carry on). A player takes a copy of its clip
and room for one scene, which for a forged header can come to about 25 times the clip's size.

Give the history room for a whole window. If the lead-in alone fills it, the aftermath gets at most a
quarter. When a lead-in takes over three quarters, a mark also has to count the frames that it can
spare, which took under 2 ms for 4 GiB of frames as large as load.cpp's.

hosts/cpp/load.cpp moves 10,000 objects in every frame, at 60 frames a second. On a recent x86-64
server a frame took 0.35 ms, and the worst under 3. Its clip of 12 seconds, which is 162 MiB, took
about 30 ms to drain.

## Formats
Numbers are little-endian. A record is a tag (u8), the size of its body (u32), and the body. A push
may begin or end anywhere in one.

| Tag | Record | Body |
|-|-|-|
| 1 | create | object (u32) |
| 2 | set | object (u32), field (u16), the value's bytes |
| 3 | link | object (u32), field (u16), resource (u32) |
| 4 | remove | object (u32) |
| 5 | resource | resource (u32), its contents |
| 6 | end of frame | time in microseconds (u64), below 2^62 and no earlier than the last |

In a clip, a frame is named by its number and its time (two u64s).

| Offset | Contents |
|-|-|
| 0 | `RPLY`, and the version (u32), which is 1 |
| 8 | the scene's five limits, `before_ms` and `after_ms` (u32 each) |
| 36 | the first frame and the last |
| 68 | how many records had been refused (u64) |
| 76 | the lead-in and the aftermath (u8 each): 0 whole, 1 short of memory, 2 drained early |
| 78 | how many marks there are (u32), and then each one's frame and tag (u32) |
| then | records, whose first frame builds the whole starting scene |
| last | the CRC-32 of everything before it (u32) |

## What's proved
These hold for any stream, limits and order of calls, whether or not only changes are kept. They're
measured against a model of what records mean (core/world.stet, playback.stet and stream.stet), which
is never built. The claims to read first are in proved.stet, replay.stet and player.stet.

Several of the rules below share two gaps:
- **The proofs begin at the bytes that are pushed.** Nothing in replay.hpp is proved, including
  which bytes `set` writes for a value.
- **The rules about room are proved for one record at a time,** by the history's own count. Those are
  the rules on what takes history, and on when a frame is given up or an end is cut. That a push
  spends room on each record just once is only tested, and so is the size of a whole frame.

**Recording**
- What's recorded is just the stream's good records, however it's divided among the pushes. A record
  is good if it's well formed, names only what's there, keeps the scene within its limits, and
  doesn't turn the clock back. Each other one is reported and counted, and changes no scene, frame
  or mark.
- A push only stops early for a bad record, or for a clip that's ready. Draining that clip into a
  buffer of its size can't fail, and a loop that pushes and drains always gets through its bytes.
- A push of whole records never stops inside one, unless an earlier push left a record unfinished. So
  whatever stopped it, another stream can come next, and each of its records is recorded or reported.
- A mark is refused just when no frame has ended, the queue is full, or the last end of frame was
  refused for its time, which went back or was 2^62 or more. Its reason is the first of those that
  applies. An end of frame of the wrong size doesn't count as one.
- Any other mark stays queued until it's drained. A clip takes the oldest mark, and then each queued
  one for as long as its window overlaps that of the one before. A drain that fails changes nothing.
- If only changes are kept, a repeat or a rewrite takes no history, costs no frame, is never held up
  and cuts no aftermath. Any other change takes its size in the stream, unless it's in the game's
  first frame, or in one that has outgrown the whole history.
- `reach` gives nothing just when no frame has ended. Otherwise it gives the oldest frame that's held
  and the last that has ended. If nothing is marked, a mark that's accepted and drained early at once
  gives a clip of exactly those frames. Its count of bytes is only tested, and so is its newest frame
  while something is marked.

**Clearing**
- It changes nothing that has been recorded, nor which records are refused, what's a repeat or a
  rewrite, or which marks are queued. Before a frame has ended, it does nothing, and clearing twice
  in a row is the same as once.
- If nothing is marked, the last frame that has ended becomes the oldest, and ended frames take no
  history. Otherwise every frame that's held stays, and the next clip is just what it was.
- A clip begins no earlier than the frame at which the game last cleared before the clip's first mark.
  So a later mark that joins a waiting clip can still get frames from before a clear.
- It never makes an end `short_of_memory`. Only a record that finds no room does.

**Clips**
- Every drained clip fits in `max_clip_size`, and opens in a player. It has its marks, and an
  unbroken run of the game's frames that includes each marked one.
- In each frame, the player gives exactly the time, objects, fields and resources that the game
  recorded. Its lists of them are in order.
- An object has only the fields that it has been given since it was last created.
- A frame has every resource that its fields link to, and no other.
- A clip calls its lead-in or its aftermath `whole` exactly when it covers that side of the window,
  or the lead-in reaches the game's first frame or the last clear before the clip's first mark. An end
  is only `short_of_memory` after a record has found no room in the history.
- A clip goes no further than the frame at each edge of its window.
- A frame is only given up when its time or a clear makes it too old for any clip, or when a record
  needs its room. That record is then recorded. A clip that's ready gives up no frame.
- From a mark until its clip is drained, the lead-in either loses no frame, or still takes at least
  three quarters of the history. A clip that's waiting only holds up a record that wouldn't fit even
  without all the frames that this lets it give up.
- A player opens any sound clip, and refuses all other bytes. A clip is sound if its header is valid,
  its checksum matches, its records are good, and it has the frames that its header and marks name.

**Crashes and memory**
- Every call ends, and none can panic, unless a count of frames or of refusals passes 2^56. The build
  still has run-time guards, but they're proved never to fail. Running out of memory isn't covered.
- Pushing, marking, clearing, draining and `reach` never allocate, apart from the vectors in
  replay.hpp.

## What's only tested
Random games are compared with a second model, which shares no code with the library or its claims.
That tests how much of the history each frame takes, which frames are given up, and all that `reach`
gives, with and without keeping only changes.

Other tests check:
- that the bytes are laid out as the tables above say. The claims read records and headers with the
  library's own decoders, which are only proved to agree with its encoders.
- that the contents of a resource which only cleared frames had are nowhere in a clip's bytes.
- which reason is given for a refused record or clip, and that the player's lists have no repeats.
- that damage spoils a clip's checksum. Damage that leaves a sound clip can't be noticed.
- that a recorder's memory is all resident from the start, and doesn't grow in five minutes of a
  game (hosts/cpp/memory.cpp). The system may still swap it out.
- that keeping only changes takes 16 bytes for each field. Its speed is only measured.
- the C++ side, on Linux with gcc only (test/hosts.sh). The loop that's proved is a copy of the one
  in replay.hpp, without its callbacks. So it's only tested that a callback can push a stream or
  throw, that `link_shared` sends just what's needed, that a write which throws changes nothing
  (all in hosts/cpp), and which types `set` and `get` take.
