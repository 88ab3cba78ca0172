# Reviews

## 2027-01-09, at 85e65ff
One bug, in the C++ header. None was found in the recorder or the player.

### Bug: `Stream::set` takes some views, and records an address in place of the values
**Input.** With gcc 12, `-std=c++20 -Wall -Wextra -Werror`, and object 1 created:
```cpp
struct Enemy { int id; float x; };
std::vector<Enemy> enemies{{1, 10}, {2, 20}};
stream.set(1, 0, enemies | std::views::transform(&Enemy::x));
```
End the frame and push. Make the first `x` 11, and set, end and push again. Then mark, and `finish`.

**Right answer.** It doesn't compile, as with a `std::span` or `std::views::take`. README says that
`set` "refuses pointers and views", apart from one "inside your own struct". This is a standard view.

**What it did.** It compiled with no warning. In both frames, the field is the same 16 bytes: the
address of `enemies`, and the number 4. The clip has none of 10, 11 and 20, and says that no record was
refused. So the values are lost, and nobody learns it until they open a tester's clip.

A `std::initializer_list` (`auto p = {x, y, z, w}`) and a `std::optional<std::string_view>` also left
addresses in a clip. `set` also accepts `std::views::take_while`, `std::optional<const char*>`,
`std::variant<int, std::string_view>`, `std::cref(x)`, a vector's iterator and `replay_Str`.

### For the owner to decide
README or NOTES.md allows each of these, or is silent, but they could hurt. Each was tried.
1. **A mark after a clear can still get the last level.** In the ticket's case 8, mark frames 1,770
   and 1,860. They share one clip, of frames 1,170 to 1,980 and 43.6 MiB, which opens on the old
   level. The ticket has clips begin at the clear. With `finish` before the clear, the second mark
   gets 20.8 MiB, and the first loses its aftermath. This is the first question in NOTES.md.
2. **A mark can be accepted for a moment that's long past.** After frame 50, give negative times,
   which are malformed. A mark 100 frames later succeeds, and is on frame 50. Or put a size of 16 MiB
   in one record's header at frame 50. There's one refusal, and a mark 850 frames later succeeds, on
   frame 49. Neither clip came out until `finish`.
3. **One time that's far in the future ends the recording.** After a frame that ended at 2^50, all 949
   later ends of frame and marks were refused. Clearing doesn't help.
4. **If `save` throws, its clip is gone.** After one throw, as on a full disk, neither a later push
   nor `finish` offers that clip again.
5. **A level that loads in one frame, as in README's sample, needs room for both levels' resources.**
   With 20 MiB in each and `resource_bytes` of 32 MiB, 64 records were refused, and the new level's
   clip had 48 of its 80 resources. Only NOTES.md warns of this.
6. **A refused record leaves an old value.** A resource's new contents were refused as too large, and
   a new object that linked to it showed the old contents, even after a clear. The clip only has a count.
7. **A forged header can abort a viewer that's short of memory.** With its limits raised and its
   checksum mended, a clip of 12.9 MiB took 296 MiB to open, where it had taken 32.
8. **Large resources can make a push slow.** With 500 of 1 MiB, and one replaced in each frame by one
   of another size, the worst push took 79 ms. With 250 of them, and frames that are each larger than
   the history, every frame took 38 ms, against 0.6 with enough history.

### What else was tried
All of it used the release build, on Linux with gcc.
- 100,000 random games through the C calls, judged by a new model. They had limits from zero, the
  largest windows and times, tied times, late drains, and marks and clears in the middle of a record.
  All 1.1 million clips had the right frames, values and marks, and every refusal gave a true reason.
  Clips that were cut short or had a bit flipped were refused. 2,000 games also ran with the caller
  under ASan and UBSan.
- The ticket's case 8, README's first sample, the demo, a clip of over 4 GiB after a clear, 5 million
  marks in one clip, 200,000 objects at several strides, and four recorders on four threads.
- Four slips, planted in a copy. The prover passed three, which the tests caught: a push that records
  each resource twice, a `reach` that always gives 0 bytes, and one whose newest frame is wrong while
  something is marked. It didn't pass a push that clears.
