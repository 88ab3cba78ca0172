# Reviews
Each describes the commit that it names. Both of the bugs below have since been fixed.

## 2027-01-09, at 85e65ff
One bug, in the C++ header. None was found in the recorder or the player.

### Bug: `Stream::set` takes some views, and records an address in place of the values
**Input.** With gcc 12, `-std=c++20 -Wall -Wextra -Werror`, and object 1 created:
```cpp
struct Enemy { int id; float x; };
std::vector<Enemy> enemies{{1, 10}, {2, 20}};
stream.set(1, 0, enemies | std::views::transform(&Enemy::x));
```
End the frame and push. Make the first `x` 11, and set, end and push again. Then mark, and `finish`.

**Right answer.** It doesn't compile, as with a `std::span` or `std::views::take`. README says that
`set` "refuses pointers and views", apart from one "inside your own struct". This is a standard view.

**What it did.** It compiled with no warning. In both frames, the field is the same 16 bytes: the
address of `enemies`, and the number 4. The clip has none of 10, 11 and 20, and says that no record was
refused. So the values are lost, and nobody learns it until they open a tester's clip.

A `std::initializer_list` (`auto p = {x, y, z, w}`) and a `std::optional<std::string_view>` also left
addresses in a clip. `set` also accepts `std::views::take_while`, `std::optional<const char*>`,
`std::variant<int, std::string_view>`, `std::cref(x)`, a vector's iterator and `replay_Str`.

### For the owner to decide
README or NOTES.md allows each of these, or is silent, but they could hurt. Each was tried.
1. **A mark after a clear can still get the last level.** In the ticket's case 8, mark frames 1,770
   and 1,860. They share one clip, of frames 1,170 to 1,980 and 43.6 MiB, which opens on the old
   level. The ticket has clips begin at the clear. With `finish` before the clear, the second mark
   gets 20.8 MiB, and the first loses its aftermath. This is the first question in NOTES.md.
2. **A mark can be accepted for a moment that's long past.** After frame 50, give negative times,
   which are malformed. A mark 100 frames later succeeds, and is on frame 50. Or put a size of 16 MiB
   in one record's header at frame 50. There's one refusal, and a mark 850 frames later succeeds, on
   frame 49. Neither clip came out until `finish`.
3. **One time that's far in the future ends the recording.** After a frame that ended at 2^50, all 949
   later ends of frame and marks were refused. Clearing doesn't help.
4. **If `save` throws, its clip is gone.** After one throw, as on a full disk, neither a later push
   nor `finish` offers that clip again.
5. **A level that loads in one frame, as in README's sample, needs room for both levels' resources.**
   With 20 MiB in each and `resource_bytes` of 32 MiB, 64 records were refused, and the new level's
   clip had 48 of its 80 resources. Only NOTES.md warns of this.
6. **A refused record leaves an old value.** A resource's new contents were refused as too large, and
   a new object that linked to it showed the old contents, even after a clear. The clip only has a count.
7. **A forged header can abort a viewer that's short of memory.** With its limits raised and its
   checksum mended, a clip of 12.9 MiB took 296 MiB to open, where it had taken 32.
8. **Large resources can make a push slow.** With 500 of 1 MiB, and one replaced in each frame by one
   of another size, the worst push took 79 ms. With 250 of them, and frames that are each larger than
   the history, every frame took 38 ms, against 0.6 with enough history.

### What else was tried
All of it used the release build, on Linux with gcc.
- 100,000 random games through the C calls, judged by a new model. They had limits from zero, the
  largest windows and times, tied times, late drains, and marks and clears in the middle of a record.
  All 1.1 million clips had the right frames, values and marks, and every refusal gave a true reason.
  Clips that were cut short or had a bit flipped were refused. 2,000 games also ran with the caller
  under ASan and UBSan.
- The ticket's case 8, README's first sample, the demo, a clip of over 4 GiB after a clear, 5 million
  marks in one clip, 200,000 objects at several strides, and four recorders on four threads.
- Four slips, planted in a copy. The prover passed three, which the tests caught: a push that records
  each resource twice, a `reach` that always gives 0 bytes, and one whose newest frame is wrong while
  something is marked. It didn't pass a push that clears.

## 2027-01-09, a second look, at 3b5dd33
This looked at how a game would use replay.hpp, at builds and at older versions. It found one more
bug, which needs two streams. The bug above is still open.

### Bug: pushing a second stream just after a record that's too long loses the rest of the game
**Input.** README's first sample, with a second `replay::Stream log`, and these changes. Each stream
only ever holds whole records.
```cpp
auto complain = [&](replay_Refusal why) {  // Puts the reason in the replay.
  log.set(7, 1, why);
  recorder.push(log, save, [](replay_Refusal) {});
};
// In the loop, before `set`. It's too large for the sample's `resource_bytes` of 1 MiB.
if (frame == 50) stream.resource(1, replay::bytes_of(std::vector<uint8_t>(2 << 20, 0xff)));
```

**Right answer.** The resource is refused, and the mark at frame 2,000 gives frames 1,500 to 2,100.
README says that a refused record "is left out", and rule 5 that a clip loses no frame to one. Neither
README nor NOTES.md limits a recorder to one stream, or what a callback may call. That clip does come
out if the resource is refused as `too_many_resource_bytes`, and not as `too_long`.

**What it did.** It reported one more refusal, and then recorded nothing for the remaining 2,950 frames.
`mark` returned true at frame 2,000, but no clip came out until `finish`. That one was frames 0 to 49,
with its mark on frame 49.

The same happens with no push inside a callback, if `complain` throws, and the game pushes `log` before
it pushes `stream` again. README only says to push again "before you mark, clear or ask `has_resource`".
It doesn't happen if `log` is pushed after the push of `stream` has returned.

### For the owner to decide
README or NOTES.md allows each of these, or is silent, but they could hurt. Each was tried.
1. **Asking `has_resource` before each link, as README and the demo do, can cost the lead-in.** It
   doesn't know of records that are still in the `Stream`. With the sample's limits, one frame spawned
   100 objects that share a new mesh of 256 KiB, and so sent it 100 times. A mark half a second later
   got 0.5 s of lead-in, `short_of_memory`, where sending it once gave all 10. With 40 objects, the
   clip took 10 MiB in place of 0.3. Keeping only changes avoids both. And if a game pushes two frames at
   a time, it can be told that a resource is there, and then have its link refused.
2. **A `Stream` that throws `bad_alloc` keeps part of the record.** With `operator new` made to fail
   once, in `resource` at frame 50, the game caught that and went on. No later frame was recorded, and
   nothing was refused. A mark at frame 900 succeeded, on frame 49.
3. **A long gap between frames empties the lead-in, and stalls a push.** After a gap of 15 s, as at a
   breakpoint with the clock that README recommends, a mark on the next frame had one frame of lead-in,
   called `whole`. That frame's push took 64 ms with 10,000 objects, where README's worst is under 3.
4. **A mark isn't saved while the game's clock is paused.** Nothing came out in 36,000 frames that
   shared a time, so the clip depends on the game resuming or calling `finish`.
5. **Marks that overlap often get separate clips,** since replay.hpp drains as soon as it can. In the
   sample, marks 3 s apart gave two clips that share 9 of their 12 s. SPEC.md has them merge.
6. **A viewer's cost goes by the recorder's limits, and not by the scene.** For a clip of 16 MiB with 200
   objects, listing each frame's objects and resources took 16 ms in all with limits of 1,000, and 6.8 s
   with limits of a million. That player took 195 MiB in place of 20, with no forged header.
7. **`replay_TRY`, which README suggests, only suits replay.hpp with a null heap.** A `Recorder` that
   was made with a `replay_Heap` aborted with "double free or corruption" when it was destroyed.
   replay_rt.h does say that every call has to use the value's heap.
8. **README's build line lacks `--target x86_64-pc-windows`, and replay.hpp doesn't compile under a
   `max` macro,** which windows.h has unless `NOMINMAX` is set. The macro was tried with gcc on Linux.
9. **Two small traps in replay.hpp.** `get` doesn't compile for a type that has no default constructor,
   though `set` takes it. `replay::describe(summary.lead_in)` compiles, and for `whole` it gives "the
   record's tag, size or time isn't valid".

### What else was tried
All of it used the release build, on Linux with gcc. The library builds for Windows, but wasn't run there.
- 20,000 random games that never clear, against the build from before the ticket (10b889e). All 255,868
  clips were the same to the byte, and so were the refusals. load.cpp's times were about the same.
- Those clips in the old viewer, the new one, and a reader in Python that follows README's tables and
  uses zlib's CRC. All three showed the same frames, as did both viewers after a rewind. 300 of the
  games also ran under valgrind.
- tests.cpp as C++23 with LTO, static, in a shared object, with `-ffast-math -fshort-enums`, with
  libstdc++'s debug mode, and under ASan, UBSan and TSan. Also a recorder that's used before `main`, the
  header in two files, a fiber with a stack of 32 KiB, and an empty clip.
- README's figures for a recorder's memory, one limit at a time, and an assertion that marks in each of
  300 frames.
