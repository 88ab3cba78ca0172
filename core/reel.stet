// Plays a stream of frames into a scene, checking each record.

must only panic explicitly

import ./playback { Shot, first_record, frames_in, next_frame }
import ./record { Time }
import ./scene { Scene, SceneLimits }
import ./world { World, change_adds_at_most_its_size, size_limits_contents }

// `played` is how many bytes of `stream` are in `scene`.
pub type Reel { pub readonly stream: List<u8>, played: Size = 0, pub readonly scene: Scene }
  where played <= stream.size
  claim every method {
    @stream == old @stream and @scene.limits == old @scene.limits
  }

pub fn Reel.new(limits: SceneLimits, stream: [u8]) -> Reel {
  claim result.stream == stream and result.is_at_start()

  // The smaller limits change nothing.
  claim frames_in(World.empty(), result.scene.limits, stream)
    == frames_in(World.empty(), limits, stream)

  proof needed_limits_play_the_same(World.empty(), limits, stream.size, stream)
  Reel { stream, scene: Scene.new(needed_limits(limits, stream.size)) }
}

// A short clip can't fill a large scene, so the player's memory is in proportion to the clip's
// size.
fn needed_limits(limits: SceneLimits, stream_size: Size) -> SceneLimits {
  SceneLimits {
    objects: u32(min(Int(limits.objects), stream_size / record.create_size)),
    fields: u32(min(Int(limits.fields), stream_size / record.set_size)),
    field_bytes: u32(min(Int(limits.field_bytes), stream_size)),
    resources: u32(min(Int(limits.resources), stream_size / record.resource_size)),
    resource_bytes: u32(min(Int(limits.resource_bytes), stream_size)),
  }
}

pub spec fn Reel.rest(self) -> [u8] { @stream[@played..] }

pub spec fn Reel.is_at_start(self) -> Bool { @rest() == @stream and @scene.world == World.empty() }

pub fn Reel.is_at_end(self) -> Bool {
  claim result == @rest().is_empty()

  @played == @stream.size
}

pub fn Reel.rewind(edit self) {
  claim @is_at_start()

  @scene.clear()
  @played = 0
}

// Applies the next frame's records and returns its time, or none if one of them is bad.
pub fn Reel.play_frame(edit self) -> Time? {
  spec wanted = next_frame(old @scene.world, old @scene.limits, (old self).rest())
  claim if wanted is some(step) {
    result == step.shot.time
      and @scene.world == step.shot.world
      and @rest() == (old self).rest()[step.size..]
  } else {
    result is none
  }

  loop {
    invariant if next_frame(@scene.world, @scene.limits, @stream[@played..]) is some(step) {
      wanted is some(whole)
        and whole.shot == step.shot
        and whole.size == @played - old @played + step.size
    } else {
      wanted is none
    }

    decreases @stream.size - @played

    rest = @stream[@played..]
    encoded = try rest.slice(0, try record.announced_size(rest))
    change = try record.decode(encoded)
    prove first_record(rest) == change and rest[encoded.size..] == @stream[@played + encoded.size..]
    if @scene.refusal(change) is not none { return none }
    @scene.apply(change)
    @played += encoded.size
    if change is :end_frame(time) { return time }
  }
}

// Plays to the end, and returns the time of each frame, or none if any is bad.
pub fn Reel.play_all(edit self) -> List<Int>? {
  spec wanted = frames_in(old @scene.world, old @scene.limits, (old self).rest())
  claim if wanted is some(frames) {
    result == frames.map(shot => shot.time)
  } else {
    result is none
  }

  var times = List<Int>()
  spec var done: [Shot] = []
  while not @is_at_end() {
    invariant times == done.map(shot => shot.time)
    invariant if frames_in(@scene.world, @scene.limits, @rest()) is some(frames) {
      wanted == done + frames
    } else {
      wanted is none
    }

    decreases @stream.size - @played

    time = try @play_frame()
    times.push(time)
    spec done = done + [Shot { world: @scene.world, time }]
  }

  times
}

proof fn needed_limits_play_the_same(world: World, limits: SceneLimits, room: Size, bytes: [u8]) {
  require world.encoded_size() + bytes.size <= room
  decreases bytes.size

  claim frames_in(world, needed_limits(limits, room), bytes) == frames_in(world, limits, bytes)

  needed_limits_play_a_frame(world, limits, room, bytes)
  if next_frame(world, limits, bytes) is some(step) {
    needed_limits_play_the_same(step.shot.world, limits, room, bytes[step.size..])
  }
}

proof fn needed_limits_play_a_frame(world: World, limits: SceneLimits, room: Size, bytes: [u8]) {
  require world.encoded_size() + bytes.size <= room
  decreases bytes.size

  claim next_frame(world, needed_limits(limits, room), bytes) == next_frame(world, limits, bytes)
  claim if next_frame(world, limits, bytes) is some(step) {
    step.shot.world.encoded_size() <= world.encoded_size() + step.size
  }

  if first_record(bytes) is some(change) {
    next = world.after(change)
    change_adds_at_most_its_size(world, change)
    size_limits_contents(next)
    needed_limits_play_a_frame(next, limits, room, bytes[change.size()..])
  }
}
