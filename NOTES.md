# Notes

## Open questions about the spec
- **What is "still referred to"?** We take it to mean that a field of some object links to the
  resource when a frame ends. So a resource that's sent ahead of its use is forgotten, and the game
  has to send it again.
- **How long can marks merge?** Until the earlier one's clip is drained. Holding every clip back
  until no later mark could overlap it would delay it by a whole lead-in. So a mark that's made
  after the drain gets a clip of its own, which repeats some frames.
- **What if only the marked frame is left to give up?** A clip without its bug is of no use, so the
  aftermath is cut instead, and the game has to drain the clip before it pushes more.
- **Is creating a number that's in use a mistake?** We take it as a new object with no fields. If it
  were refused, the new object's changes would land on the old one's fields.

## Rules that must always hold
1. Every frame in a clip shows exactly the values that the game recorded, with nothing but the clip.
2. A reused object number never inherits an earlier object's fields.
3. A frame has every resource that its objects refer to, and no other.
4. The recorder never takes more memory than it took at the start, whether that's counted as
   allocated or as resident.
5. When memory runs short, a clip loses only whole frames, at its ends, and says so.
6. No mark is lost: each is in one clip, with the frame that was marked. A mark shares the clip of
   an earlier one that it overlaps, if that clip hasn't been drained.
7. A bad record or a damaged clip is refused, and never crashes the game or changes the scene.

## Other rules
- A mark is on the last frame that has ended, which is the one that the tester saw.
- A clip begins with the frame that was showing when its window began, and ends with the first frame
  at or after its window's end. A lead-in that reaches the game's first frame counts as whole.
- Windows that only touch count as overlapping. Clips are drained in the order of their marks.
- Frames may share a time. An aftermath is measured by those times, so it never ends while the
  game's clock stands still, unless memory runs short.
- A clip that's ready loses no frames. If it isn't drained and its room is needed, the push stops.
- A frame that's larger than the whole history is still recorded, and becomes the start of later
  clips. It ends the aftermath of any earlier mark.
- If the end of a frame is refused, that frame stays open, and its changes count toward the next.
- A refused record is skipped by the size in its header. The stream has no other framing, so a wrong
  size puts all that follows out of step, and the game should then make a new recorder.
- A field can be given an empty value, but can't be removed without its object.
- The player checks a whole clip when it's opened, and refuses all of it if any part is damaged.
