// Cuts a stream of bytes into records, however it was divided among the calls.

must only panic explicitly

import ./memory
import ./record { announced_size, header_size }
import ./refusal { Refusal }
import ./stream { size_needed }

pub type Outcome =
  // Everything was taken.
  | accepted
  // A record was left out. The bytes after it are still to be pushed.
  | refused(Refusal)
  // The next record needs the room that a marked clip is in. Drain that, and then push the rest.
  | drain_first

// How many of a push's bytes were used, and why it stopped there.
pub data Progress { used: Size, outcome: Outcome }

// `partial[..filled]` is the start of a record whose end hasn't come yet. `to_skip` is what's still
// to come of one that's too long to keep.
pub type Splitter {
  partial: List<u8>,
  filled: Size = 0,
  to_skip: Size = 0,
  // All that has been used of that record, whether it's kept or not.
  pub readonly unfinished: ProofOnly<List<u8>> = proof_only([]),
} where header_size <= partial.size and filled <= partial.size
  claim @filled < (announced_size(@partial[..@filled]) else header_size) <= @partial.size
  claim if @to_skip == 0 {
    @unfinished == @partial[..@filled]
  } else {
    @filled == 0 and size_needed(@unfinished) == @unfinished.size + @to_skip > @partial.size
  }

pub spec fn Splitter.longest_record(self) -> Int { @partial.size }

pub fn Splitter.new(longest_record: Size) -> Splitter {
  require longest_record >= header_size

  claim result.longest_record() == longest_record and result.unfinished.is_empty()

  Splitter { partial: memory.resident(longest_record, u8(0)) }
}

// Uses some of the bytes, up to the end of one record, and passes that to `offer` if it's now
// whole. If the answer is `drain_first`, none are counted as used, so giving them again offers it
// again.
pub fn Splitter.step(edit self, bytes: [u8], offer: fn([u8]) -> Outcome) -> Progress {
  require not bytes.is_empty()

  claim result.used <= bytes.size
  claim (result.used == 0) == (result.outcome is :drain_first)

  spec begun = old @unfinished + bytes[..result.used]
  claim begun.size <= size_needed(begun) and @longest_record() == (old self).longest_record()
  claim @unfinished == if begun.size < size_needed(begun) { begun } else { [] }

  // A record that's all there is passed whole or not at all, even if it's too long.
  claim if (old @unfinished).is_empty() and size_needed(bytes) <= bytes.size {
    result.used == 0 or result.used == size_needed(bytes)
  }

  // Nearly every record lies whole in one push, and isn't copied. The sum is zero between records,
  // and is quicker to test than its two parts.
  if @filled + @to_skip == 0
      and announced_size(bytes) is some(size)
      and size <= min(bytes.size, @partial.size) {
    outcome = offer(bytes[..size])
    return Progress { used: if outcome is :drain_first { 0 } else { size }, outcome }
  }

  if @to_skip > 0 {
    return Progress { used: @skip(bytes, @to_skip), outcome: :accepted }
  }

  @gather(bytes, offer)
}

// Passes as much as `bytes` has of a record that's too long, of which `left` bytes are still to
// come. Returns how many that was.
fn Splitter.skip(edit self, bytes: [u8], left: Size) -> Size {
  proved require size_needed(@unfinished + bytes[..min(left, bytes.size)])
    == @unfinished.size + left
    > @partial.size

  used = min(left, bytes.size)
  (@filled, @to_skip) = (0, left - used)
  @unfinished = proof_only(if @to_skip > 0 { @unfinished + bytes[..used] } else { [] })
  used
}

// Copies in as much as there is of a record's header, or else of its body.
fn Splitter.gather(edit self, bytes: [u8], offer: fn([u8]) -> Outcome) -> Progress {
  proved require @to_skip == 0

  wanted = announced_size(@partial[..@filled]) else header_size
  used = min(wanted - @filled, bytes.size)
  filled = @filled + used
  @partial[@filled..filled].copy_from(bytes[..used])
  prove @partial[..filled] == @unfinished + bytes[..used]

  size = announced_size(@partial[..filled]) else header_size
  if size > @partial.size {
    // The push stops here, so it first passes all that it has of the record.
    return Progress { used: @skip(bytes, size - @filled), outcome: :refused(:too_long) }
  }

  if filled < size {
    @filled = filled
    @unfinished = proof_only(@partial[..filled])
    return Progress { used, outcome: :accepted }
  }

  outcome = offer(@partial[..size])
  if outcome is :drain_first { return Progress { used: 0, outcome } }
  @filled = 0
  @unfinished = proof_only([])
  Progress { used, outcome }
}
