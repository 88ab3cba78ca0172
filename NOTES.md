# Notes

## Rules that must always hold
Comments cite these by number.

1. Every frame in a clip shows exactly the values that the game recorded, with nothing but the clip.
2. A reused object number never inherits an earlier object's fields.
3. A frame has every resource that its objects refer to, and no other.
4. The recorder never takes more memory than it took at the start, whether that's counted as
   allocated or as resident.
5. When memory runs short, a clip loses only whole frames, at its ends, and says so. It loses none to
   a record that's refused or held up.
6. No mark is lost: each is in one clip, with the frame that was marked. A mark shares the clip of
   an earlier one that it overlaps, if that clip hasn't been drained.
7. A bad record or a damaged clip is refused, and never crashes the game or changes the scene. If a
   game writes only whole records, each one that it pushes is either recorded or reported as refused,
   whatever was refused or thrown before.
8. After a mark, nothing that the game records takes a frame from its clip's lead-in, if that would
   leave the lead-in less than three quarters of the history. Its aftermath is only cut when a record
   can't fit in any other way that's allowed.
9. A mark is never accepted between an end of frame that's refused for its time and the next one
   that's accepted.
10. Neither keeping only changes nor clearing alters what a frame shows, or which records are refused.
11. If only changes are kept, a repeat or a rewrite takes no history, costs no frame, and never holds
    up a push or cuts an aftermath.
12. If nothing is marked, and a game asks how far back the recorder reaches, marks and drains early at
    once, the clip has exactly the frames that it was told.
13. Clearing takes nothing from the clip of a mark that was made before it, and never makes a clip say
    that memory ran short when it didn't.

## Other rules
**Clips**
- A mark is on the last frame that has ended, which is the one that the tester saw.
- A clip begins with the frame that was showing when its window began, and ends with the first frame
  at or after its window's end. But it begins no earlier than its floor, which is the frame at which
  the game last cleared before the clip's first mark, or else the game's first frame.
- Windows that only touch count as overlapping. Clips are drained in the order of their marks.
- The player checks a whole clip when it's opened, and refuses all of it if any part is damaged.

**Room**
- Room is counted in the history that records really take, and a record that takes any only fits if
  there's also room for the 13 bytes that will end its frame. A lead-in's size is that of the clip's
  frames after its first, up to and including its first marked one. Three quarters isn't rounded.
- A clip that's ready loses no frames. If it isn't drained and its room is needed, the push stops.
  A mark that joins it makes it wait again, unless a push has already stopped for it.
- A frame that's larger than the whole history is still recorded, and becomes the start of later
  clips. It ends the aftermath of any earlier mark, and a set in it can still be a rewrite.

**The clock**
- Frames may share a time. An aftermath is measured by those times, so it never ends while the
  game's clock stands still, unless memory runs short.
- If the end of a frame is refused, that frame stays open, and its changes count toward the next. One
  of the wrong size, or one that's held up for a drain, neither stops marks nor lets them start again.

**Records**
- Creating a number that's in use makes a new object, with no fields. A field can be given an empty
  value, but can't be removed without its object.
- A refused record is left out and counted. So a field may show an older value, and the clip doesn't
  say which or when.
- A resource counts against the limits until the frame that unlinks it ends. So a level that replaces
  another within one frame needs room for the resources of both.
- If a link from `link_shared` is held up for a drain, and another stream ends the frame meanwhile (as
  from the `save` callback), its resource can be forgotten first. The link is then reported as refused.
