// Plays random games into a recorder, and into a model that remembers every frame in full. Each
// clip is then judged against the model. The model uses none of the library's code.

import random
import ../core/clip { Summary }
import ../core/marks { Window }
import ../core/record { Record }
import ../core/recording { Limits }
import ../core/refusal { Refusal }
import ../core/scene { SceneLimits }
import ../core/timeline { Keep }
import ../helpers { encoded }
import ../player { Player }
import ../replay { Recorder, max_clip_size }

type Content = bytes(List<u8>) | link(u32)

data World { objects: Map<u32, Map<u16, Content>> = Map(), resources: Map<u32, List<u8>> = Map() }

fn World.contents(self) -> List<Content> { @objects.values().flat_map(fields => fields.values()) }

// Returns the world after a record, or none if the record names something that isn't there.
fn World.after(self, change: Record) -> World? {
  var next = copy self
  match change {
    :create(object) => next.objects[object] = Map()
    :set(object, field, value) => {
      edit fields = try next.objects.get(object)
      fields[field] = :bytes(value)
    }
    :link(object, field, resource) => {
      if not @resources.has(resource) { return none }
      edit fields = try next.objects.get(object)
      fields[field] = :link(resource)
    }
    :remove(object) => _ = try next.objects.swap_remove(object)
    :resource(resource, contents) => next.resources[resource] = contents
    :end_frame(_) => next.resources.retain((number, _) => @contents().has(:link(number)))
  }

  next
}

fn World.fits(self, limits: SceneLimits) -> Bool {
  contents = @contents()
  @objects.size <= limits.objects
    and contents.size <= limits.fields
    and contents.sum(held => if held is :bytes(bytes) { bytes.size } else { 0 })
      <= limits.field_bytes
    and @resources.size <= limits.resources
    and @resources.values().sum(bytes => bytes.size) <= limits.resource_bytes
}

fn shown_by(player: Player) -> World {
  var world = World {}
  for number in player.resources() { world.resources[number] = player.resource(number) else never }
  for object in player.objects() {
    world.objects[object] = Map.of(player.fields(object), field => {
      content: Content = match player.value(object, field) else never {
        :bytes(bytes) => :bytes(bytes)
        :link(resource) => :link(resource)
      }

      (field, content)
    })
  }

  world
}

// `sent` is how many bytes of history all the records had taken when the frame ended.
data PastFrame { world: World, time: Int, sent: Int }
data PastMark { frame: Int, time: Int, tag: u32 }

// A clear at the end of `frame`, which affects each mark but the first `earlier_marks` of the game.
data PastClear { frame: Int, earlier_marks: Int }

data Game {
  limits: Limits,
  keep: Keep,
  before: Int,
  after: Int,
  recorder: Recorder,
  world: World = World {},
  // The fields that a set has changed or added since the last frame ended.
  set_fields: Set<(u32, u16)> = Set(),
  frames: List<PastFrame> = [],
  marks: List<PastMark> = [],
  drained_marks: Int = 0,
  clears: List<PastClear> = [],
  // The frame that the next clip should begin with.
  oldest: Int = 0,
  sent: Int = 0,
  refused: Int = 0,
  // The game has drawn a frame since the last one in `frames`, and that's what the tester sees.
  is_showing_lost_frame: Bool = false,
  // The kinds of clip that this game has made.
  seen: Set<Text> = Set(),
}

// Whether a record takes no history, if it's good.
fn Game.is_free(self, change: Record) -> Bool {
  is_repeat =
    change is :set(_, _, _) | :link(_, _, _) | :resource(_, _) and @world.after(change) == @world
  is_rewrite = change is :set(object, field, value)
    and @set_fields.has((object, field))
    and @world.objects.get(object)?.get(field) is some(:bytes(held))
    and held.size == value.size
  @keep == :only_changes and (is_repeat or is_rewrite)
}

// Pushes one record in chunks, and returns the refusals that it got. `room` is what it would add to
// the open frame, apart from its end, or none if it needs no room and so mustn't be held up.
fn Game.push(edit self, bytes: [u8], chunk_size: Int, room: Int?) -> List<Refusal> {
  var refusals = List<Refusal>(), used = 0
  while used < bytes.size {
    progress = @recorder.push(bytes[used..].first_items(chunk_size))
    used += progress.used
    match progress.outcome {
      :accepted => {}
      :refused(reason) => refusals.push(reason)
      :drain_first => {
        expect room is not none
        @drain(held_up: room)
      }
    }
  }

  refusals
}

fn Game.send(edit self, change: Record, chunk_size: Int) {
  bytes = encoded([change])
  is_free = @is_free(change)
  room: Int? = if is_free { none } else if change is :end_frame(_) { 0 } else { bytes.size }
  refusals = @push(bytes, chunk_size, room)

  goes_back = change is :end_frame(time) and @frames.any(frame => frame.time > time)
  if @world.after(change) is some(next) and next.fits(@limits.scene) and not goes_back {
    expect refusals.is_empty()
    @accept(change, next, size: if is_free { 0 } else { bytes.size })
  } else {
    expect refusals.size == 1
    @refused += 1
  }

  if change is :end_frame(_) { @is_showing_lost_frame = goes_back }
}

// Updates the model for a good record, which leads to `next` and takes `size` bytes of history.
fn Game.accept(edit self, change: Record, next: World, size: Int) {
  latest_start = @latest_start()
  match change {
    :set(object, field, _) if next != @world => @set_fields.add((object, field))
    :create(object) => @set_fields.retain(((owner, _)) => owner != object)
    :end_frame(_) => @set_fields.clear()
    else => {}
  }

  @world = next
  @sent += size
  if change is :end_frame(time) { @frames.push(PastFrame { world: next, time, sent: @sent }) }
  @make_room()
  expect @oldest <= (latest_start else @oldest)
  @expire()
}

// Ends a frame with a time that's too large to be one, or else with a body that's a byte short.
fn Game.send_malformed_end(edit self, edit rng: random.Rng) {
  size = 7 + rng.below(2)
  time = List.filled_by(8, at => u8(if at == 7 { 0x40 + rng.below(0xc0) } else { rng.below(256) }))
  bytes = concat([[6, u8(size), 0, 0, 0], time[..size]])
  expect @push(bytes, any_chunk_size(edit rng), room: none) == [:malformed]
  @refused += 1
  if size == 8 { @is_showing_lost_frame = true }
}

// A record is pushed a byte at a time, in a few pieces, or whole.
fn any_chunk_size(edit rng: random.Rng) -> Int { [1, 7, 99][rng.below(3)] }

fn Game.mark(edit self, tag: u32) {
  if @frames.is_empty() {
    expect @recorder.mark(tag) fails :no_frame_yet
  } else if @marks.size == @limits.marks {
    expect @recorder.mark(tag) fails :too_many_marks
  } else if @is_showing_lost_frame {
    expect @recorder.mark(tag) fails :clock_went_back
    @seen.add("clock went back")
  } else {
    @recorder.mark(tag)
    @marks.push(PastMark { frame: @frames.size - 1, time: @frames[@frames.size - 1].time, tag })
  }
}

fn Game.clear(edit self) {
  @recorder.clear_history()
  if @frames.is_empty() { return }
  @clears.push(PastClear { frame: @frames.size - 1, earlier_marks: @drained_marks + @marks.size })
  @expire()
  if not @marks.is_empty() { @seen.add("cleared while marked") }
}

// The frame at which the game last cleared before the next clip's first mark, or else frame 0.
fn Game.floor(self) -> Int {
  @clears.last_where(clear => clear.earlier_marks <= @drained_marks)?.frame else 0
}

// The oldest mark, and every mark whose window overlaps that of one that's included.
fn Game.merged_marks(self) -> List<PastMark> {
  var merged = copy @marks.first_items(1)
  for mark in @marks[merged.size..] {
    if merged.any(other => mark.time - @before <= other.time + @after) { merged.push(mark) }
  }

  merged
}

fn Game.has_aftermath(self) -> Bool {
  @merged_marks().all(mark => @frames.any(frame => frame.time >= mark.time + @after))
}

// The room for all that has been accepted since a frame, and for the end of any that's still open.
fn Game.room_needed_from(self, frame: Int) -> Int {
  is_open = @frames.last()?.sent != @sent
  @sent - @frames[frame].sent + (if is_open { 13 } else { 0 })
}

// The last frame that a marked clip may begin with, so that a record can have the room before it.
fn Game.latest_start(self) -> Int? {
  marked = try @marks.first()?.frame
  if @has_aftermath() { return @oldest }
  found = @frames[..marked].find_last_where(frame => {
    4 * (@frames[marked].sent - frame.sent) >= 3 * Int(@limits.history_bytes)
  })

  max(@oldest, found else 0)
}

// Gives up as few frames as will hold all that has been accepted.
fn Game.make_room(edit self) {
  while @oldest < @frames.size - 1 and @room_needed_from(@oldest) > @limits.history_bytes {
    @oldest += 1
    if not @marks.is_empty() { @seen.add("gave up some lead-in") }
  }
}

// Forgets the frames from before the floor or the window of the next clip, or else those of a mark
// made now.
fn Game.expire(edit self) {
  @oldest = max(@oldest, @floor())
  marked = @marks.first()?.frame else (@frames.size - 1)
  while @oldest < marked and @frames[@oldest + 1].time <= @frames[marked].time - @before {
    @oldest += 1
  }
}

// Drains a clip and judges it. `held_up` is the room that a record is waiting for, as in `push`.
fn Game.drain(edit self, held_up: Int? = none) {
  var out = List.filled(@recorder.clip_size() else panic("no clip"), u8(0))
  is_early = held_up is none and not @has_aftermath()
  size = if is_early { @recorder.drain_early(edit out) } else { @recorder.drain(edit out) }
  expect size == out.size and size <= max_clip_size(@limits)

  var player = Player.open(out)
  summary = player.summary()
  @check_frames(edit player)
  @check_marks(player)
  @check_lead_in(summary)
  @check_aftermath(summary, is_early)
  if held_up is some(room) { @check_hold_up(room) }
  @seen.add("{summary.lead_in.name} {summary.aftermath.name}")
  @forget_clip()
}

// The clip begins at the oldest frame, shows the game's own frames, and counts its refusals.
fn Game.check_frames(self, edit player: Player) {
  summary = player.summary()
  expect summary.first.number == @oldest and summary.refused_records == @refused
  for number in summary.first.number..=summary.last.number {
    expect player.frame().number == number and player.frame().time == @frames[number].time
    expect shown_by(player) == @frames[number].world
    expect player.next_frame() == (number < summary.last.number)
  }
}

fn Game.check_marks(self, player: Player) {
  (merged, summary) = (@merged_marks(), player.summary())
  expect merged.all(mark => summary.first.number <= mark.frame <= summary.last.number)
  expect merged == player.marks().map(mark => {
    PastMark { frame: mark.frame.number, time: mark.frame.time, tag: mark.tag }
  })
}

// The clip should begin with the frame that was showing as its window began. It may only lack
// frames that were cleared or really didn't fit.
fn Game.check_lead_in(edit self, summary: Summary) {
  (first, earliest) = (summary.first.number, @marks[0])
  showing =
    @frames[..earliest.frame + 1].find_last_where(frame => frame.time <= earliest.time - @before)

  wanted_first = max(showing else 0, @floor())
  if summary.lead_in == :whole {
    expect first == wanted_first
    if first > (showing else 0) { @seen.add("began at a clear") }
  } else {
    expect summary.lead_in == :short_of_memory and first > wanted_first
    expect @room_needed_from(first - 1) > @limits.history_bytes
  }
}

// The clip should end with the first frame that ended once its window was over, or else the newest.
fn Game.check_aftermath(self, summary: Summary, is_early: Bool) {
  latest = @merged_marks().last() else never
  if @frames[latest.frame..].find_where(frame => frame.time >= latest.time + @after) is some(n) {
    expect summary.aftermath == :whole and summary.last.number == latest.frame + n
  } else {
    expect summary.last.number == @frames.size - 1
    expect summary.aftermath == if is_early { :drained_early } else { :short_of_memory }
  }
}

// A clip only holds the game up if nothing that it may give up would make room.
fn Game.check_hold_up(edit self, room: Int) {
  overflow = @sent + room + 13 - @limits.history_bytes
  expect @frames[@latest_start() else never].sent < overflow
  if @frames[@marks[0].frame].sent >= overflow and not @has_aftermath() {
    @seen.add("kept its lead-in")
  }
}

// Updates the model once the next clip has been drained.
fn Game.forget_clip(edit self) {
  (first, count) = (@oldest, @merged_marks().size)
  @marks.remove_range(0, count)
  @drained_marks += count
  @expire()
  if count > 1 { @seen.add("merged") }
  if not @marks.is_empty() { @seen.add("queued") }
  if @oldest == @floor() > first and @clears.last()?.frame != @floor() {
    @seen.add("queued between clears")
  }
}

// Sends all that an object has, as a game does that doesn't track what changed.
fn Game.send_again(edit self, object: u32, chunk_size: Int) {
  for field, content in copy (@world.objects.get(object) else return) {
    match content {
      :bytes(value) => @send(:set(object, field, value), chunk_size)
      :link(resource) => {
        contents = copy (@world.resources.get(resource) else never)
        @send(:resource(resource, contents), chunk_size)
        @send(:link(object, field, resource), chunk_size)
      }
    }
  }
}

// Gives each of an object's values a new one of the same length, as a step of physics does.
fn Game.move(edit self, edit rng: random.Rng, object: u32, chunk_size: Int) {
  for field, content in copy (@world.objects.get(object) else return) {
    :bytes(value) = content else continue
    @send(:set(object, field, value.map(_ => u8(rng.below(3)))), chunk_size)
  }
}

fn Game.check_reach(self) {
  expect (@recorder.reach() is none) == @frames.is_empty()
  told = @recorder.reach() else return
  (oldest, newest) = (@frames[@oldest], @frames[@frames.size - 1])
  expect (told.oldest.number, told.oldest.time) == (@oldest, oldest.time)
  expect (told.newest.number, told.newest.time) == (@frames.size - 1, newest.time)
  expect told.history_bytes == newest.sent - oldest.sent
}

fn Game.take_turn(edit self, edit rng: random.Rng, turn: Int) {
  // There are few numbers, so that they're often reused, and they include the extremes.
  numbers: [u32; 4] = [0, 1, 0x1_0000, 0xffff_ffff]
  (object, resource) = (numbers[rng.below(4)], numbers[rng.below(4)])
  field = [u16(0), 1, 0xffff][rng.below(3)]
  value = List.filled_by([0, 1, 4, 4, 9, 30][rng.below(6)], _ => u8(rng.below(256)))
  time = (@frames.last()?.time else 5000) + [0, 500, 1000, 1000, 1000, 9000, -1][rng.below(7)]
  chunk_size = any_chunk_size(edit rng)

  match rng.below(40) {
    0..=3 => @send(:create(object), chunk_size)
    4..=5 => @send(:remove(object), chunk_size)
    6..=16 => @send(:set(object, field, value), chunk_size)
    17..=18 => @send(:link(object, field, resource), chunk_size)
    19..=22 => {
      @send(:resource(resource, value), chunk_size)
      @send(:link(object, field, resource), chunk_size)
    }
    23..=34 => @send(:end_frame(time), chunk_size)
    35..=36 => @mark(u32(turn))
    37..=38 => if @recorder.clip_state() == :ready { @drain() }
    else => if rng.below(3) == 0 and not @marks.is_empty() { @drain() }
  }

  @check_reach()
  expect @recorder.has_resource(resource) == @world.resources.has(resource)
  expect @recorder.clip_state()
    == if @marks.is_empty() { :unmarked } else if @has_aftermath() { :ready } else { :waiting }
}

// Now and then, sends records that a game which tracked its changes wouldn't.
fn Game.be_wasteful(edit self, edit rng: random.Rng) {
  object = rng.choice(@world.objects.keys()) else return
  chunk_size = any_chunk_size(edit rng)
  match rng.below(16) {
    0..=1 => @send_again(object, chunk_size)
    2..=3 => for _ in 0..=rng.below(3) { @move(edit rng, object, chunk_size) }
    else => {}
  }

  @check_reach()
}

// Returns the kinds of clip that the game made.
fn play_game(seed: Int, keep: Keep, is_wasteful: Bool, does_clear: Bool = false) -> Set<Text> {
  var rng = random.new(seed)
  scene = if rng.below(2) == 0 {
    SceneLimits { objects: 3, fields: 5, field_bytes: 24, resources: 2, resource_bytes: 10 }
  } else {
    SceneLimits { objects: 4, fields: 12, field_bytes: 360, resources: 4, resource_bytes: 120 }
  }

  limits = Limits { scene, history_bytes: [u32(0), 13, 60, 150, 400, 9000][rng.below(6)], marks: 3 }
  (before_ms, after_ms) = (rng.below(6), rng.below(6))
  window = Window { before_ms: u32(before_ms), after_ms: u32(after_ms) }
  recorder = Recorder.keeping(limits, window, keep)
  var game = Game { limits, keep, before: before_ms * 1000, after: after_ms * 1000, recorder }
  for turn in 0..300 {
    game.take_turn(edit rng, turn)
    if rng.below(40) == 0 { game.send_malformed_end(edit rng) }
    if is_wasteful { game.be_wasteful(edit rng) }
    if does_clear and rng.below(12) == 0 {
      game.clear()
      game.check_reach()
    }
  }

  while not game.marks.is_empty() { game.drain() }
  game.seen
}

test "every clip is what the model says it should be" (seed: Int) {
  _ = play_game(seed, each(Keep.all), is_wasteful: each(false, true), does_clear: each(false, true))
}

// The rarest kind, in which a clip gives up some lead-in, comes in about one game in 30.
test "the random games reach every kind of clip" {
  keep = each(Keep.all)
  var seen = Set<Text>()
  for seed in 0..200 {
    seen.add_all(play_game(seed, keep, is_wasteful: keep == :only_changes))
  }

  expect seen.keys().sorted() == [
    "clock went back",
    "gave up some lead-in",
    "kept its lead-in",
    "merged",
    "queued",
    "short_of_memory drained_early",
    "short_of_memory short_of_memory",
    "short_of_memory whole",
    "whole drained_early",
    "whole short_of_memory",
    "whole whole",
  ]
}

test "the random games clear at every kind of moment" {
  keep = each(Keep.all)
  var seen = Set<Text>()
  for seed in 0..30 {
    seen.add_all(play_game(seed, keep, is_wasteful: true, does_clear: true))
  }

  for kind in ["began at a clear", "cleared while marked", "queued between clears"] {
    expect seen.has(kind)
  }
}
