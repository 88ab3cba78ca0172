// Plays a clip back, a frame at a time, with nothing but the clip's own bytes.

must only panic explicitly

import ./core/clip { BadClip, Replay, Summary, replay_in }
import ./core/marks { Mark }
import ./core/playback { frames_in }
import ./core/reel { Reel }
import ./core/scene { Value }
import ./core/timeline { Frame }
import ./core/world { World }

// Shows one frame of a clip.
pub type Player {
  about: Summary,
  mark_list: List<Mark>,
  reel: Reel,
  current: Frame,
  // All that the clip shows, which the methods' claims are about.
  pub readonly replay: ProofOnly<Replay>,
}
  claim @about == @replay.header.summary and @mark_list == @replay.marks
  claim @replay.is_consistent() and @replay.has(@current)
  claim @reel.scene.world == @replay.frames[@index()].world
  claim frames_in(World.empty(), @reel.scene.limits, @reel.stream) == @replay.frames
  claim frames_in(@reel.scene.world, @reel.scene.limits, @reel.rest())
    == @replay.frames[@index() + 1..]
  claim every method { @replay == old @replay }

// Which of the clip's frames is being shown.
pub spec fn Player.index(self) -> Int { @current.number - @about.first.number }

pub spec fn Player.world(self) -> World { @replay.frames[@index()].world }

// Copies a clip and shows its first frame. It checks every frame first, so playing can't fail.
export fn Player.open(bytes: [u8]) -> Player fails BadClip {
  claim never panics
  claim terminates
  claim succeeds == (replay_in(bytes) is not none)
  claim if succeeds { replay_in(bytes) == result.replay and result.index() == 0 }

  parsed = clip.parse(bytes)
  summary = parsed.header.summary
  var reel = Reel.new(parsed.header.limits, parsed.frames)
  times = reel.play_all() else fail :damaged
  spec replay = Replay {
    header: parsed.header,
    marks: parsed.marks,
    frames: frames_in(World.empty(), parsed.header.limits, parsed.frames) else never,
  }

  if not are_named_by(times, summary, parsed.marks) { fail :damaged }

  reel.rewind()
  _ = reel.play_frame()
  Player {
    about: summary,
    mark_list: parsed.marks,
    reel,
    current: summary.first,
    replay: proof_only(replay),
  }
}

// Whether frames with these times are the ones that a clip's summary and marks name.
fn are_named_by(times: [Int], summary: Summary, marks: [Mark]) -> Bool {
  Summary { first, last, .. } = summary
  times.size == last.number - first.number + 1
    and times.is_sorted()
    and times.first() == first.time
    and times.last() == last.time
    and marks.all(mark => times.get(mark.frame.number - first.number) == mark.frame.time)
}

// Goes back to the clip's first frame.
export fn Player.rewind(edit self) {
  claim never panics
  claim terminates
  claim @index() == 0

  @reel.rewind()
  @current = Frame { number: @about.first.number, time: @reel.play_frame() else never }
}

// Goes on to the next frame. After the last one, it returns false and stays there.
export fn Player.next_frame(edit self) -> Bool {
  claim never panics
  claim terminates
  claim result == ((old self).index() + 1 < @replay.frames.size)
  claim @index() == (old self).index() + Int(result)

  if @reel.is_at_end() { return false }
  @current = Frame { number: @current.number + 1, time: @reel.play_frame() else never }
  true
}

export fn Player.summary(self) -> Summary {
  claim result == @replay.header.summary

  @about
}

// The clip's marks, in the order that they were made.
export fn Player.marks(self) -> [Mark] {
  claim result == @replay.marks

  @mark_list
}

// The frame that's being shown.
export fn Player.frame(self) -> Frame {
  claim result.number == @replay.header.summary.first.number + @index()
  claim result.time == @replay.frames[@index()].time

  @current
}

// The numbers of this frame's objects, from the lowest.
export fn Player.objects(self) -> List<u32> {
  claim never panics
  claim terminates
  claim every number: u32 { result.has(number) == @world().objects[number] }
  claim result.is_sorted()

  @reel.scene.object_numbers().sorted()
}

// The numbers of the fields that an object has been given, from the lowest.
export fn Player.fields(self, object: u32) -> List<u16> {
  claim never panics
  claim terminates
  claim every number: u16 {
    result.has(number) == (@world().field(object, number) is not none)
  }

  claim result.is_sorted()

  @reel.scene.field_numbers(object).sorted()
}

// The numbers of this frame's resources, from the lowest.
export fn Player.resources(self) -> List<u32> {
  claim never panics
  claim terminates
  claim every number: u32 {
    result.has(number) == (@world().resources[number] is not none)
  }

  claim result.is_sorted()

  @reel.scene.resource_numbers().sorted()
}

// A field's value, whose bytes last until the player moves to another frame.
export fn Player.value(self, object: u32, field: u16) -> Value? {
  claim never panics
  claim terminates
  claim @world().field(object, field) == if result is some(value) { value.content() } else { none }

  @reel.scene.value(object, field)
}

// A resource's contents, which last until the player moves to another frame.
export fn Player.resource(self, number: u32) -> [u8]? {
  claim never panics
  claim terminates
  claim result == @world().resources[number]

  @reel.scene.resource(number)
}
