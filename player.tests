import ./core/marks { Window }
import ./core/scene { SceneLimits }
import ./helpers { encoded }

const most: u32 = 0xffff_ffff

// A clip that says it has frames 5 and 6, at times 50 and 60, and asks for the largest scene.
fn clip_of(stream: [u8], marked: Frame = Frame { number: 6, time: 60 }) -> List<u8> {
  limits = SceneLimits {
    objects: most,
    fields: most,
    field_bytes: most,
    resources: most,
    resource_bytes: most,
  }

  summary = Summary {
    first: Frame { number: 5, time: 50 },
    last: Frame { number: 6, time: 60 },
    window: Window { before_ms: 0, after_ms: 0 },
    lead_in: :whole,
    aftermath: :whole,
    refused_records: 0,
  }

  var bytes = concat([List.filled(clip.frames_start(1), u8(0)), stream, [0, 0, 0, 0]])
  header = clip.Header { limits, summary, mark_count: 1 }
  clip.seal(edit bytes, header, [Mark { frame: marked, tag: 3 }])
  bytes
}

fn two_frames() -> List<u8> {
  encoded([:resource(9, "mesh"), :create(8), :create(2), :set(2, 4, "a"), :link(2, 1, 9)])
    + encoded([:end_frame(50), :remove(8), :set(2, 1, "b"), :end_frame(60)])
}

test "a clip plays to its end, and again after a rewind" {
  var player = Player.open(clip_of(two_frames()))
  expect player.marks() == [Mark { frame: player.summary().last, tag: 3 }]
  for _ in 0..2 {
    expect player.frame() == Frame { number: 5, time: 50 } and player.objects() == [2, 8]
    expect player.fields(2) == [1, 4] and player.fields(8) == [] and player.fields(3) == []
    expect player.value(2, 1) == :link(9) and player.resource(9) == "mesh".bytes
    expect player.resources() == [9]

    expect player.next_frame() and not player.next_frame()
    expect player.frame() == Frame { number: 6, time: 60 } and player.objects() == [2]
    expect player.value(2, 1) == :bytes("b") and player.value(2, 4) == :bytes("a")
    expect player.resources() == []
    player.rewind()
  }
}

test "each list has its numbers once, from the lowest, whatever order they came in" (
  numbers: List<u16>,
) {
  stream = numbers.flat_map(n => encoded([:create(n), :resource(n, "")]))
    + encoded([:create(0)])
    + numbers.flat_map(n => encoded([:link(0, n, n)]))
  player = Player.open(clip_of(stream + encoded([:end_frame(50), :end_frame(60)])))

  wanted = Set.of(numbers).keys().sorted()
  expect player.fields(0) == wanted and player.resources() == wanted.map(n => u32(n))
  expect player.objects() == Set.of(numbers + [0]).keys().sorted().map(n => u32(n))
}

test "a clip whose frames aren't what its header says is refused" {
  stream = each(
    encoded([]),
    encoded([:end_frame(50)]),
    encoded([:end_frame(49), :end_frame(60)]),
    encoded([:end_frame(50), :end_frame(61)]),
    encoded([:end_frame(50), :end_frame(60), :end_frame(60)]),
    encoded([:end_frame(50), :end_frame(60), :create(1)]),
    encoded([:end_frame(50), :remove(1), :end_frame(60)]),
  )

  expect Player.open(clip_of(stream)) fails :damaged
}

test "a mark has to be on one of the clip's frames" {
  (number, time) = each((4, 50), (7, 60), (6, 50))
  expect Player.open(clip_of(two_frames(), Frame { number, time })) fails :damaged
}

// The checksum hides damaged frames from the player, so this makes it afresh.
test "no change to a clip's frames makes the player panic" (changes: List<(u8, u8)>) {
  var stream = two_frames()
  for (at, byte) in changes.first_items(3) { stream[Int(at) % stream.size] = byte }
  var player = Player.open(clip_of(stream)) catch problem {
    expect problem == :damaged
    return
  }

  expect player.next_frame() and not player.next_frame()
}
