// Plays a clip back, a frame at a time, with nothing but the clip's own bytes.

import ./core/clip { BadClip, Summary }
import ./core/marks { Mark }
import ./core/record
import ./core/scene { Scene, SceneLimits, Value }
import ./core/timeline { Frame }

// Shows one frame of a clip. `played` is how many bytes of `stream` are in `scene`.
pub type Player {
  about: Summary,
  mark_list: List<Mark>,
  stream: List<u8>,
  played: Size = 0,
  scene: Scene,
  current: Frame,
}

// Copies a clip and shows its first frame. It checks every frame first, so playing can't fail.
export fn Player.open(bytes: [u8]) -> Player fails BadClip {
  parsed = clip.parse(bytes)
  summary = parsed.header.summary
  var player = Player {
    about: summary,
    mark_list: parsed.marks,
    stream: parsed.frames,
    scene: Scene.new(needed_limits(parsed.header.limits, parsed.frames.size)),
    current: summary.first,
  }

  if not player.is_sound() { fail :damaged }
  player.rewind()
  player
}

// A short clip can't fill a large scene, so its header can't make the player take much memory.
fn needed_limits(limits: SceneLimits, stream_size: Size) -> SceneLimits {
  SceneLimits {
    objects: u32(min(Int(limits.objects), stream_size / record.create_size)),
    fields: u32(min(Int(limits.fields), stream_size / record.set_size)),
    field_bytes: u32(min(Int(limits.field_bytes), stream_size)),
    resources: u32(min(Int(limits.resources), stream_size / record.resource_size)),
    resource_bytes: u32(min(Int(limits.resource_bytes), stream_size)),
  }
}

// Plays the whole stream, and returns whether its frames are those that the header and marks name.
fn Player.is_sound(edit self) -> Bool {
  var times = List<Int>()
  while @played < @stream.size { times.push(@play_frame() else return false) }

  Summary { first, last, .. } = @about
  times.size == last.number - first.number + 1
    and times.is_sorted()
    and ([first, last] + @mark_list.map(mark => mark.frame)).all(frame => {
      times.get(frame.number - first.number) == frame.time
    })
}

// Applies the next frame's records and returns its time, or none if one of them is bad.
fn Player.play_frame(edit self) -> record.Time? {
  loop {
    rest = @stream[@played..]
    encoded = try rest.slice(0, try record.announced_size(rest))
    change = try record.decode(encoded)
    if @scene.refusal(change) is not none { return none }
    @scene.apply(change)
    @played += encoded.size
    if change is :end_frame(time) { return time }
  }
}

// Goes back to the clip's first frame.
export fn Player.rewind(edit self) {
  @scene.clear()
  @played = 0
  @show(@about.first.number)
}

// Goes on to the next frame. After the last one, it returns false and stays there.
export fn Player.next_frame(edit self) -> Bool {
  if @played == @stream.size { return false }
  @show(@current.number + 1)
  true
}

fn Player.show(edit self, number: Size) {
  @current = Frame { number, time: @play_frame() else panic("opening a clip checks its frames") }
}

export fn Player.summary(self) -> Summary { @about }

// The clip's marks, in the order that they were made.
export fn Player.marks(self) -> [Mark] { @mark_list }

// The frame that's being shown.
export fn Player.frame(self) -> Frame { @current }

// The numbers of this frame's objects, from the lowest.
export fn Player.objects(self) -> List<u32> {
  var numbers = List<u32>()
  @scene.each_object(object => numbers.push(object))
  numbers.sorted()
}

// The numbers of the fields that an object has been given, from the lowest.
export fn Player.fields(self, object: u32) -> List<u16> {
  var numbers = List<u16>()
  @scene.each_field(object, (field, _) => numbers.push(field))
  numbers.sorted()
}

// The numbers of this frame's resources, from the lowest.
export fn Player.resources(self) -> List<u32> {
  var numbers = List<u32>()
  @scene.each_resource((resource, _) => numbers.push(resource))
  numbers.sorted()
}

// A field's value, whose bytes last until the player moves to another frame.
export fn Player.value(self, object: u32, field: u16) -> Value? { @scene.value(object, field) }

// A resource's contents, which last until the player moves to another frame.
export fn Player.resource(self, number: u32) -> [u8]? { @scene.resource(number) }
