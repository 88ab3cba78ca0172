import codec

type Body = List<u8> where it.size <= 6
type ChunkSize = Int where 1 <= it <= 30
type Answer = accept | refuse | wait_once

fn with_header(body: [u8]) -> List<u8> { concat([[1, u8(body.size), 0, 0, 0], body]) }

fn Splitter.feed(edit self, bytes: [u8], offer: fn([u8]) -> Outcome) -> Progress {
  var used = 0
  while used < bytes.size {
    step = @step(bytes[used..], offer)
    used += step.used
    if step.outcome != :accepted { return Progress { used, outcome: step.outcome } }
  }

  Progress { used, outcome: :accepted }
}

test "each record is taken once, however the stream is cut" (
  records: List<(Body, Answer)>,
  chunk_size: ChunkSize,
) {
  stream = records.flat_map(((body, _)) => with_header(body))
  var splitter = Splitter.new(9), seen = List<Text>(), has_waited = false
  for chunk in stream.chunks(chunk_size) {
    var rest = chunk
    while not rest.is_empty() {
      progress = splitter.feed(rest, bytes => {
        answer = records[seen.size].1
        has_waited = answer == :wait_once and not has_waited
        if has_waited { return :drain_first }
        seen.push(codec.hex(bytes))
        if answer == :refuse { :refused(:malformed) } else { :accepted }
      })

      if progress.outcome == :refused(:too_long) { seen.push("too long") }
      rest = rest[progress.used..]
    }
  }

  expect seen == records.map(((body, _)) => if body.size > 4 {
    "too long"
  } else {
    codec.hex(with_header(body))
  })
}

test "a push stops just after a refused record" {
  var splitter = Splitter.new(9)
  stream = concat([with_header("a"), with_header("bb"), with_header("c")])
  progress =
    splitter.feed(stream, bytes => if bytes.size == 7 { :refused(:malformed) } else { :accepted })
  expect progress == Progress { used: 13, outcome: :refused(:malformed) }
}

test "a record that's too long is reported as soon as its header has come" {
  var splitter = Splitter.new(9)
  size = each(5, 6)
  progress = splitter.feed([u8(2), 0xff, 0xff, 0xff, 0xff, 0][..size], _ => :accepted)
  expect progress == Progress { used: size, outcome: :refused(:too_long) }
}

test "a push stops just after a record that's too long" {
  var splitter = Splitter.new(9)
  progress = splitter.feed(concat([with_header("abcde"), with_header("f")]), _ => :accepted)
  expect progress == Progress { used: 10, outcome: :refused(:too_long) }
}
