// Returns the tags of each clip's marks, which are their positions in `times`.
fn clips_of(window: Window, times: [Int]) -> List<List<u32>> {
  var marks = Marks.new(window, u32(times.size)), clips = List<List<u32>>()
  for i, time in times {
    marks.add(Mark { frame: Frame { number: i, time }, tag: u32(i) })
  }

  expect marks.is_full()
  while not marks.all().is_empty() {
    clips.push(marks.of_next_clip().map(mark => mark.tag))
    marks.remove_next_clip()
  }

  clips
}

const short = Window { before_ms: 3, after_ms: 2 }

test "marks share a clip if their windows touch, directly or through other marks" {
  expect clips_of(short, [0, 5000]) == [[0, 1]]
  expect clips_of(short, [0, 5001]) == [[0], [1]]
  expect clips_of(short, [0, 4000, 8000, 20_000, 21_000, 40_000]) == [[0, 1, 2], [3, 4], [5]]
}

test "ties, no marks and the largest times are handled" {
  expect clips_of(Window { before_ms: 0, after_ms: 0 }, [7, 7, 8]) == [[0, 1], [2]]
  expect clips_of(short, []).is_empty()

  widest = Window { before_ms: 0xffff_ffff, after_ms: 0xffff_ffff }
  expect clips_of(widest, [0, (1 << 62) - 2, (1 << 62) - 1]) == [[0], [1, 2]]
}
