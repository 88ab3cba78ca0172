# Notes

## Rules that must always hold
Comments cite these by number.

1. Every frame in a clip shows exactly the values that the game recorded, with nothing but the clip.
2. A reused object number never inherits an earlier object's fields.
3. A frame has every resource that its objects refer to, and no other.
4. The recorder never takes more memory than it took at the start, whether that's counted as
   allocated or as resident.
5. When memory runs short, a clip loses only whole frames, at its ends, and says so. It loses none to
   a record that's refused or held up.
6. No mark is lost: each is in one clip, with the frame that was marked. A mark shares the clip of
   an earlier one that it overlaps, if that clip hasn't been drained.
7. A bad record or a damaged clip is refused, and never crashes the game or changes the scene. If a
   game writes only whole records, each one that it pushes is either recorded or reported as refused,
   whatever was refused or thrown before.
8. After a mark, nothing that the game records takes a frame from its clip's lead-in, if that would
   leave the lead-in less than three quarters of the history. Its aftermath is only cut when a record
   can't fit in any other way that's allowed.
9. A mark is never accepted between an end of frame that's refused for its time and the next one
   that's accepted.
10. Neither keeping only changes nor clearing alters what a frame shows, or which records are refused.
11. If only changes are kept, a repeat or a rewrite takes no history, costs no frame, and never holds
    up a push or cuts an aftermath.
12. If nothing is marked, and a game asks how far back the recorder reaches, marks and drains early at
    once, the clip has exactly the frames that it was told.
13. Clearing takes nothing from the clip of a mark that was made before it, and never makes a clip say
    that memory ran short when it didn't.

## Other rules
**Marks and clips**
- A clip begins with the frame that was showing when its window began, and ends with the first frame
  at or after its window's end. But it begins no earlier than its floor, which is the frame at which
  the game last cleared before the clip's first mark, or else the game's first frame.
- Windows that only touch count as overlapping. Clips are drained in the order of their marks.
- If a mark could be refused for several reasons, it gets the first of `no_frame_yet`,
  `too_many_marks` and `clock_went_back`.
- Clearing makes the last frame that has ended the oldest, and does nothing if there's none. The open
  frame, a half-pushed record, the frames' numbers, the clock and the count of refusals carry on. If
  something is marked, the earlier frames stay until its clip is drained, and that drain takes the time.
- `reach` gives nothing until a frame has ended. While something is marked, it goes from the first frame
  of the next clip to the last frame that has ended.
- The player checks a whole clip when it's opened. Its lists are in order of number.

**Room**
- A record that takes history only fits if there's also room for the 13 bytes that will end its frame.
  An aftermath uses all that's free. Then its clip gives up as few frames as will let the record fit,
  or none if rule 8 doesn't allow enough. A lead-in's size is that of the clip's frames after its first,
  up to and including its first marked one, and three quarters isn't rounded.
- A push stops with `drain_first` if it cuts an aftermath, or needs the room of a clip that's ready. A
  mark that joins a ready clip makes it wait again, unless a push has already stopped for it.
- A frame that's larger than the whole history is still recorded, and becomes the start of later
  clips. It ends the aftermath of any earlier mark, and a set in it can still be a rewrite.
- For a repeat, a value never equals a link, and a missing field isn't an empty one. The set that a
  rewrite replaces stays spent, even if the rewrite puts back the old value.

**The clock**
- Frames may share a time. An aftermath is measured by those times, and can still be cut for room while
  they stand still.
- If the end of a frame is refused, that frame stays open, and its changes count toward the next. A
  time of 2^62 or more is refused as `malformed`. An end of the wrong size, or one that's held up for a
  drain, neither stops marks nor lets them start again.

**Records and streams**
- Creating a number that's in use makes a new object, with no fields. A field can be given an empty
  value, but can't be removed without its object.
- Sending a resource that's there replaces its contents. It counts against the limits until the frame
  that unlinks it ends.
- `set` and `get` take a trivially copyable type, unless it's a pointer, a view (such as an initializer
  list, or replay.h's text and slices), an iterator or a reference wrapper, or an array, optional,
  variant, pair or tuple that holds one. `get` throws if the field has another size.
- A write that throws leaves its stream as it was. One whose body would be 2^32 bytes or more throws
  `std::length_error`. If a callback throws, the stream keeps what hasn't been pushed, and it's safe to
  call `link_shared` again.
- Several streams of whole records may be pushed into one recorder, even from a callback or after one
  has thrown, and each keeps its order. A record that's too long is reported once, by the push that
  completes its header.
- If a link from `link_shared` is held up for a drain, and another stream ends the frame meanwhile (as
  from the `save` callback), its resource can be forgotten first. The link is then reported as refused.
