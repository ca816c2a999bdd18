// The receiving end of a link. It keeps the bodies of the last `delay + 1` ticks in a ring.
//
// A header says all that's needed to find its record, and each slot of the ring says whether its
// frame arrived. So a gap costs just the records that touch it, even if it lies between a record
// and its header.
//
// With repair, a notice says the same `delay` ticks sooner, so a record is offered as soon as it's
// whole. `receive` and its larger helpers are inline, or a link without repair would be a tenth
// slower. Those that refuse an old frame aren't, since a caller that inlines too much is more than
// the prover will follow, and its program then keeps every guard.
//
// A damaged tick can put the receiver far ahead of its sender, so it steps back to a row of three
// old frames that aren't repeats. It then withholds the ticks that it has offered.

must not panic

import ./history { History }
import ./layout { Entry, Header, Layout, Span, checksum, checksum_of, no_record }
import ./notices { Notices, Status }
import ./position { origin }
import ./record { Record, is_well_formed }
import ./ring { Held, Ring }

part proofs/receiver

const max_count = 1 << 62

// A number of frames, which stops rising at 2^62.
pub type FrameCount = Int where 0 <= it <= max_count

// How many old frames in a row make the receiver step back.
const full_row = 3

// The `out_of_order` frames that have just come, each with a tick one more than the last one's.
data Row { length: Int where 0 <= it < full_row, last_tick: u32 }

const no_row = Row { length: 0, last_tick: 0 }

// Another frame with the row's last tick doesn't lengthen it, and one that doesn't follow begins a
// new row.
fn Row.length_with(self, tick: u32) -> Int {
  match tick -% @last_tick {
    0 => max(@length, 1)
    1 => @length + 1
    else => 1
  }
}

pub type Receiver {
  pub readonly layout: Layout,
  ring: Ring,

  // This is none without repair.
  notices: Notices?,
  last_tick: u32?,
  row: Row,
  history: History,

  // The missed frames that aren't in a receipt yet. They wait here when `deliver` fails.
  uncounted: FrameCount,
  last_call: CallLog,
}
  where ring.layout == layout
    and if notices is some(kept) {
      kept.layout == layout and layout.span > 0
    } else {
      layout.span == 0
    }
  claim if @last_tick is none { @ring.held().is_empty() }
  claim if @notices is some(kept) { kept.is_valid() }

// What became of the record whose header was in a frame. It's `lost` if some of its bytes were in a
// frame that didn't arrive, and `garbled` if they all arrived but don't match the header's
// checksum, or aren't a series of sections. With repair, rebuilt bytes count as arrived. A record
// that an earlier frame offered is `delivered`, or `garbled` if its notice differed from this
// header. One that's withheld after a step back is `lost`, unless the receiver remembers offering
// it.
pub type Outcome = idle | delivered | lost | garbled

// `missed_frames` counts all those that no earlier receipt has counted. Any records whose headers
// they carried are lost too.
pub data Receipt { outcome: Outcome, missed_frames: FrameCount }

// `reused_tick` means that the ring had another body for the frame's tick, so the sender has
// restarted at a tick that it had already sent.
pub type BadFrame = wrong_size | bad_header | out_of_order | reused_tick

BadFrame is Shown {
  fn text(self) -> Text {
    match self {
      :wrong_size => "the frame isn't the size that the layout gives"
      :bad_header => "the frame's header is impossible in this layout"
      :out_of_order => "the frame's tick isn't later than the last one that was accepted"
      :reused_tick => "a different frame with this tick has already been accepted"
    }
  }
}

// A receiver can join a link at any frame.
pub fn Receiver.new(layout: Layout) -> Receiver {
  claim result.layout == layout and result.newest_tick() is none and result.uncounted_frames() == 0
  claim result.held().is_empty() and every age: Int { result.status(age) is :blank }
  claim result.row_length() == 0 and result.withholds_nothing() and result.lead() == 0
  claim result.distance_from_origin() == 0
  claim every age: u32 { not result.has_run_at(age) }

  Receiver {
    layout,
    ring: Ring.new(layout),
    notices: if layout.span > 0 { Notices.new(layout) } else { none },
    last_tick: none,
    row: no_row,
    history: History.new(layout),
    uncounted: 0,
    last_call: CallLog { offered: proof_only([]) },
  }
}

// Takes in a frame. For each record that's now whole, oldest first, it calls `deliver` with the
// tick at which the record was added, and the record as a slice of the ring. Without repair, that
// can only be the one whose header is in the frame.
//
// It steps back to the third of three frames in a row that would be `out_of_order`, if their ticks
// are consecutive. It takes that one as a new receiver would, but offers no tick a second time. A
// *repeat*, which is an old frame at a tick that it has accepted, is no part of any row.
//
// A frame that's refused changes only that row, except that `reused_tick` discards the ring's
// bodies and the notices. If `deliver` fails, the call stops. The next accepted frame then offers
// the rest, if they're still in time, and the next receipt counts the frames that this one would
// have.
pub inline fn Receiver.receive<E>(
  edit self,
  frame: [u8],
  deliver: fn(u32, Record) fails E,
) -> Receipt fails BadFrame | E {
  claim @layout == old @layout
  claim if fails :reused_tick {
    @last_tick == old @last_tick
      and @uncounted == old @uncounted
      and identical(@history, old @history)
      and @held().is_empty()
      and @remembers_only_offers_of(old self)
  } else if fails BadFrame(_) {
    @differs_only_in_row_from(old self)
  }

  // An `out_of_order` frame lengthens the row or begins a new one, unless it's a repeat or has the
  // row's last tick. Any other frame breaks the row.
  claim if fails :out_of_order {
    if frame.le32(0) is some(tick) and (old self).is_repeat(tick) {
      @row == old @row
    } else {
      @row.last_tick == frame.le32(0) and @row.length == (old self).row_length_with(@row.last_tick)
    }
  } else {
    @row.length == 0
  }

  // Just these frames are refused. Any other is taken in, even if `deliver` then fails.
  claim if frame.size != @layout.frame_size() {
    fails :wrong_size
  } else if Header.read(frame, @layout) is some(found) and @layout.notice_in(frame) is not none {
    gap = (old self).gap_before(found.tick)
    is_old = gap >= 0x7fff_ffff
    missed = min(old @uncounted + (if is_old { 0 } else { gap }), 1 << 62)
    if (old self).body_at(found.tick) is some(held) and held != @layout.body_in(frame) {
      fails :reused_tick
    } else if is_old
        and ((old self).is_repeat(found.tick) or (old self).row_length_with(found.tick) < 3) {
      fails :out_of_order
    } else {
      not fails BadFrame(_)
        and (if succeeds { result.missed_frames == missed })
        and @uncounted == (if succeeds { 0 } else { missed })
        and @last_tick == found.tick
        and (old self).takes_in(frame, @held())
    }
  } else {
    fails :bad_header
  }

  // Records are read from the ring. So whether or not a frame is refused, the ring is left with no
  // other bytes for its tick, which its sender's later headers would point at.
  claim if frame.size == @layout.frame_size()
      and Header.read(frame, @layout) is some(found)
      and @layout.notice_in(frame) is not none
      and @body_at(found.tick) is some(held) {
    held == @layout.body_in(frame)
  }

  // Just these records are offered. If `deliver` fails, the younger ones are left as they were.
  claim if not fails BadFrame(_) {
    arrival = Arrival { before: old self, frame, held: @held() }
    if succeeds {
      @has_offered(arrival, down_to: 0) and result.outcome == arrival.outcome()
    } else {
      @offered().last() is some(last) and @has_offered(arrival, down_to: last.age)
    }
  }

  claim if not fails BadFrame(_) { @has_noted_offers(old self, frame) }

  header = @accept(frame)
  spec arrival = Arrival { before: old self, frame, held: @held() }
  outcome: Outcome = match @judge(header) {
    :offer(offer) => {
      prove offer.age == @layout.delay and @has_offered(arrival, down_to: offer.age)
      deliver(offer.added_at, offer.record_in(@ring))
      :delivered
    }
    :report(other) => other
  }

  prove outcome == arrival.outcome()
  prove arrival.header() == header
  var below = @layout.delay
  while @layout.span > 0 {
    invariant below <= @layout.delay
    invariant @held() == arrival.held and @has_offered(arrival, down_to: below)
    invariant @has_noted_offers(old self, frame)
    decreases below

    offer = @take_early_offer(header.tick, below) else break
    prove @has_offered(arrival, down_to: offer.age)
    deliver(offer.added_at, offer.record_in(@ring))
    below = offer.age
  }

  // With this said first, the next step is quick and steady.
  prove every age in 0..below { arrival.offer(age) is none }
  prove @held() == arrival.held and @has_offered(arrival, down_to: 0)
  @issue_receipt(outcome)
}

// A record that has passed every check, and where it starts in the ring's buffer.
data Offer { added_at: u32, age: Span, is_trimmed: Bool, checksum: u32, start: Size, size: Span }

fn Offer.is_inside(self, ring: Ring) -> Bool { @start + @size <= ring.buffer.size }

fn Offer.record_in(self, ring: Ring) -> Record {
  require @is_inside(ring)

  Record.of_packed(ring.buffer[@start..@start + @size], @is_trimmed)
}

type Verdict = offer(Offer) | report(Outcome)

// Decides about the record whose header is in the newest frame.
inline fn Receiver.judge(edit self, header: Header) -> Verdict {
  spec sought = Sought { entry: header.entry, age: (old @layout).delay, now: header.tick }
  spec status = (old self).status(sought.age)

  claim @held() == (old self).held()
  claim if result is :offer(offer) { offer.is_inside(@ring) }
  claim if header.entry.kind is :idle {
    result == :report(:idle)
  } else if status is :offered(notice) {
    result == :report(if notice == header.entry { :delivered } else { :garbled })
  } else if (old @history).is_withheld(sought.age) and sought.whole_in(@held()) is not none {
    is_same_record = (old @history).offered_checksum(sought.age) == header.entry.checksum
    result == :report(if is_same_record { :delivered } else { :lost })
  } else {
    result.is_about(sought, @ring)
  }

  claim @history.keeps_all_of(old @history)
  claim if result is :offer(offer) { @history.may_have_offered(offer.age) }
  claim @lead() == if result is :offer(_) { 0 } else { (old self).lead() }

  claim @offered() == if result is :offer(offer) { [offer.logged(@ring)] } else { [] }

  @last_call.offered = proof_only([])
  if header.entry.kind is :idle { return :report(:idle) }
  if @notices is some(notices) and notices.status(@layout.delay) is :offered(notice) {
    return :report(if notice == header.entry { :delivered } else { :garbled })
  }

  verdict = look_for(header.entry, age: @layout.delay, header.tick, edit @ring)
  :offer(offer) = verdict else return verdict
  if @history.withholds(offer.age) {
    return :report(
      if @history.remembers_offer(offer.age, offer.checksum) { :delivered } else { :lost }
    )
  }

  @history.note_offer(offer.age, offer.checksum)
  @last_call.offered = proof_only([offer.logged(@ring)])
  verdict
}

fn Receiver.take_early_offer(edit self, now: u32, below: Span) -> Offer? {
  require below <= @layout.delay

  spec held = (old self).held()

  claim @held() == held and @history.keeps_all_of(old @history)
  claim if result is some(offer) { @history.may_have_offered(offer.age) }
  claim @lead() == if result is none { (old self).lead() } else { 0 }

  // Bounds have lines of their own, so that `stet add` can use them without proving the rest.
  claim if result is some(offer) { offer.age < below }
  claim if result is some(offer) { offer.is_inside(@ring) }
  claim if result is some(offer) {
    early_offer((old self).status(offer.age), offer.age, now, held) == offer.logged(@ring)
      and @offered() == (old self).offered() + [offer.logged(@ring)]
  } else {
    @offered() == (old self).offered()
  }

  claim every age in (result?.age else -1) + 1..below {
    early_offer((old self).status(age), age, now, held) is none
  }

  claim every age: Int {
    status = (old self).status(age)
    @status(age)
      == if (result?.age else 0) <= age < below { settled(status, age, now, held) } else { status }
  }

  edit notices = try @notices
  offer = try take_oldest_whole(edit notices, edit @ring, now, below)
  @history.note_offer(offer.age, offer.checksum)
  @last_call.offered = proof_only(@last_call.offered + [offer.logged(@ring)])
  offer
}

// Finds the oldest record below this age that's whole under its notice, and marks it as offered.
fn take_oldest_whole(edit notices: Notices, edit ring: Ring, now: u32, below: Span) -> Offer? {
  require below <= ring.layout.delay, notices.layout == ring.layout
  proved require notices.is_valid()

  spec held = (old ring).held()

  claim ring.held() == held and notices.is_valid() and notices.layout == ring.layout
  claim if result is some(offer) { offer.age < below }
  claim if result is some(offer) { offer.is_inside(ring) }
  claim if result is some(offer) {
    early_offer((old notices).at(offer.age), offer.age, now, held) == offer.logged(ring)
  }

  claim every age in (result?.age else -1) + 1..below {
    early_offer((old notices).at(age), age, now, held) is none
  }

  claim every age: Int {
    status = (old notices).at(age)
    notices.at(age)
      == if (result?.age else 0) <= age < below { settled(status, age, now, held) } else { status }
  }

  var age = below
  loop {
    invariant age <= below
    invariant ring.held() == held and notices.is_valid() and notices.layout == ring.layout
    invariant every other in age..below {
      early_offer((old notices).at(other), other, now, held) is none
    }

    invariant every other: Int {
      status = (old notices).at(other)
      notices.at(other)
        == if age <= other < below { settled(status, other, now, held) } else { status }
    }

    decreases age

    proof only_due_notices_matter(notices, now, held)
    age = try notices.oldest_due(below: age)

    // This never skips one. With `else never`, each user's build would have to prove that again.
    prove notices.at(age) is :awaited(_)
    :awaited(notice) = notices.status(age) else continue
    match look_for(notice, age, now, edit ring) {
      :offer(offer) => {
        notices.mark_offered(age, notice)
        return offer
      }
      // It stays due while a later frame could still rebuild one of its pieces.
      :report(:lost) if age < notice.due_age(ring.layout) + ring.layout.span => {}
      :report(_) => notices.discard(age)
    }
  }
}

// Checks the record that was added `age` ticks before `now`, which is the newest frame's tick.
inline fn look_for(entry: Entry, age: Span, now: u32, edit ring: Ring) -> Verdict {
  require age <= ring.layout.delay

  claim if result is :offer(offer) { offer.age == age }
  claim if result is :offer(offer) { offer.is_inside(ring) }
  claim ring.held() == (old ring).held() and result.is_about(Sought { entry, age, now }, ring)

  start = ring.gather(entry.position(age, ring.layout), entry.size) else return :report(:lost)
  bytes = ring.buffer[start..start + entry.size]
  added_at = now -% u32(age)
  if checksum(added_at, entry.kind, bytes) != entry.checksum { return :report(:garbled) }
  is_trimmed = entry.kind is :trimmed
  if Record.parse(bytes, is_trimmed) is none { return :report(:garbled) }
  :offer(Offer { added_at, age, is_trimmed, checksum: entry.checksum, start, size: entry.size })
}

fn Receiver.issue_receipt(edit self, outcome: Outcome) -> Receipt {
  Receipt { outcome, missed_frames: replace(edit @uncounted, 0) }
}

// Refuses the frame, or notes how many were missed before it and takes it in.
inline fn Receiver.accept(edit self, frame: [u8]) -> Header fails BadFrame {
  claim if succeeds { result.entry.back <= @layout.max_back() }
  claim if succeeds { result.entry.size <= result.entry.back + @layout.body_size }

  claim if succeeds {
    Header.read(frame, @layout) == result and (old self).takes_in(frame, @held())
  }

  claim if succeeds {
    gap = (old self).gap_before(result.tick)
    if gap < 0x7fff_ffff {
      @uncounted == min(old @uncounted + gap, max_count)
    } else {
      @uncounted == old @uncounted
        and not (old self).is_repeat(result.tick)
        and (old self).row_length_with(result.tick) == full_row
    }
  }

  claim if succeeds {
    @layout.notice_in(frame) is not none and @last_tick == result.tick
  }

  claim if succeeds and (old self).body_at(result.tick) is some(held) {
    held == @layout.body_in(frame)
  }

  claim if succeeds {
    every age in 0..=@layout.delay { @status(age) == (old self).status_on(frame, age) }
  }

  claim if succeeds {
    @history.is_moved_from(old @history, (old self).step_to(result.tick))
  }

  // Which refusal it is, so that `receive` needn't work that out again for each `deliver`.
  claim (fails :wrong_size) == (frame.size != @layout.frame_size())
  claim if frame.size == @layout.frame_size() {
    (fails :bad_header) == (Header.read(frame, @layout) is none or @layout.notice_in(frame) is none)
  }

  claim if fails :reused_tick | :out_of_order {
    tick = frame.load_le32(0)
    if (old self).body_at(tick) is some(held) and held != @layout.body_in(frame) {
      fails :reused_tick
    } else {
      fails :out_of_order
        and (old self).gap_before(tick) >= 0x7fff_ffff
        and ((old self).is_repeat(tick) or (old self).row_length_with(tick) < full_row)
    }
  }

  claim if fails :reused_tick { @held().is_empty() and @remembers_only_offers_of(old self) }
  claim if fails and not fails :reused_tick { @differs_only_in_row_from(old self) }
  claim never allocates
  claim terminates

  // Every frame breaks the row, unless it's `out_of_order`.
  row = replace(edit @row, no_row)
  (header, notice) = read_frame(frame, @layout)
  step = @step_for(header.tick)
  if step > 0 {
    @uncounted = min(@uncounted + (step - 1), max_count)
  } else {
    @refuse_reused_tick(step, @layout.body_in(frame))
    @refuse_unless_row_is_full(row, header.tick, step)
  }

  step_to_row_end = if row.length > 0 { some(@step_for(row.last_tick)) } else { none }
  @last_tick = header.tick
  is_lap_back = @history.position.goes_a_lap_back(step)
  @history.move_by(step, step_to_row_end)
  @store(frame, notice, step, is_lap_back)
  header
}

// Returns the frame's header and its notice.
inline fn read_frame(frame: [u8], layout: Layout) -> (Header, Entry) fails BadFrame {
  if frame.size != layout.frame_size() { fail :wrong_size }
  header = Header.read(frame, layout) else fail :bad_header
  notice = layout.notice_in(frame) else fail :bad_header
  (header, notice)
}

// A tick's *step* is how much later it is than the last one that was accepted. Ticks wrap, so
// that's measured the shorter way around, and an old tick's is 0 or less. The first frame's is 1.
fn Receiver.step_for(self, tick: u32) -> i32 {
  claim result == @step_to(tick)

  if @last_tick is some(last) { i32.wrap(tick -% last) } else { 1 }
}

// If the ring has another body for an old frame's tick, those are an earlier sender's bytes. They
// have to go, since this sender's headers would point at them.
fn Receiver.refuse_reused_tick(edit self, step: i32, body: [u8]) fails BadFrame {
  require step <= 0

  if not @ring.has_other_body(age: u32(-Int(step)), body) { return }
  @ring.clear()
  if edit @notices is some(notices) { notices.discard_all() }
  fail :reused_tick
}

// Decides whether to step back to an old frame. If not, it keeps the row for the next one.
fn Receiver.refuse_unless_row_is_full(edit self, row: Row, tick: u32, step: i32) fails BadFrame {
  if @history.takes_for_repeat(@history.age_at(step)) {
    @row = row
  } else {
    length = row.length_with(tick)
    if length == full_row { return }
    @row = Row { length, last_tick: tick }
  }

  fail :out_of_order
}

// Gives the ring and the notices a frame that the history has just moved to.
inline fn Receiver.store(edit self, frame: [u8], notice: Entry, step: i32, is_lap_back: Bool) {
  require frame.size == @layout.frame_size(), notice.fits(@layout)
  proved require @last_tick is not none, notice.is_possible_in(@layout)

  // These only go forward. So to them a step back is a gap of most of a lap, which empties them.
  gap = u32.wrap(Int(step) - 1)
  @ring.push(gap, @layout.body_in(frame))

  // A record can only be offered early under its notice.
  kept_notice = if @history.withholds(age: 0) { no_record } else { notice }
  if edit @notices is some(notices) {
    // A short gap can show that the awaited records are on a lap where they've been offered.
    if is_lap_back and @history.withholds_any(@layout.delay) { notices.discard_all() }
    notices.push(gap, kept_notice)
    @ring.repair(@layout.parity_in(frame))
  }
}

// ## What the receiver holds, as claims state it

internal spec fn Receiver.newest_tick(self) -> u32? { @last_tick }

internal spec fn Receiver.uncounted_frames(self) -> Int { @uncounted }

// How many frames were sent between the last one that was accepted and the one with this tick.
internal spec fn Receiver.gap_before(self, tick: u32) -> Int {
  if @last_tick is some(last) { Int(tick -% last -% 1) } else { 0 }
}

// How much later this tick is than the last one that was accepted. It's 0 or less for an old one.
internal spec fn Receiver.step_to(self, tick: u32) -> Int {
  gap = @gap_before(tick)
  if gap < 0x7fff_ffff { gap + 1 } else { gap + 1 - (1 << 32) }
}

// The same, between the ticks of the history. It may be a lap more or less.
internal spec fn Receiver.distance_to(self, tick: u32) -> Int {
  @history.position.distance_of(@step_to(tick))
}

// How far its steps have taken it in all, counting whole laps.
internal spec fn Receiver.distance_from_origin(self) -> Int {
  Int(@history.accepted.newest_tick()) - origin
}

// How far the newest frame is ahead of the anchor, which position.stet explains.
internal spec fn Receiver.lead(self) -> Int { @history.position.lead }

// What that will be once a frame with this tick is taken in, unless it offers a record.
internal spec fn Receiver.lead_at(self, tick: u32) -> Int {
  @history.position.lead_after(@step_to(tick))
}

// Whether one of its runs has the tick that's this far behind the newest, on any lap.
internal spec fn Receiver.has_run_at(self, age: u32) -> Bool { @history.accepted.has_run_at(age) }

// Whether each later tick that it would take for a repeat is in one of its runs.
internal spec fn Receiver.has_only_runs_ahead(self) -> Bool {
  @last_tick is not none and @history.accepted.has_only_runs_ahead()
}

internal spec fn Receiver.has_accepted_nothing_since(self, before: Receiver) -> Bool {
  identical(@history.accepted, before.history.accepted)
}

// Whether its memory of accepted ticks has gone on from what it was, by one frame with this tick.
internal spec fn Receiver.has_noted_tick(self, before: Receiver, tick: u32) -> Bool {
  @history.accepted.follows(before.history.accepted, before.step_to(tick))
}

// Whether an old frame with this tick is taken for a repeat.
internal spec fn Receiver.is_repeat(self, tick: u32) -> Bool {
  @history.is_repeat(-@distance_to(tick))
}

internal spec fn Receiver.row_length(self) -> Int { @row.length }

// How long the row is if a frame with this tick is `out_of_order`.
internal spec fn Receiver.row_length_with(self, tick: u32) -> Int {
  if @row.length > 0 and tick == @row.last_tick { return @row.length }
  if tick -% @row.last_tick == 1 { @row.length + 1 } else { 1 }
}

internal spec fn Receiver.differs_only_in_row_from(self, before: Receiver) -> Bool {
  identical(self, Receiver { ..before, row: @row })
}

internal spec fn Receiver.past(self) -> History { @history }

internal spec fn Receiver.withholds_nothing(self) -> Bool { @history.withholds_nothing() }

// Whether the tick of this age is withheld once a frame with tick `now` is taken in.
internal spec fn Receiver.withholds_at(self, now: u32, age: Int) -> Bool {
  @history.withholds_after(@step_to(now), age)
}

// Whether its history has all that it had before this frame, and the frame's offers.
internal spec fn Receiver.has_noted_offers(self, before: Receiver, frame: [u8]) -> Bool {
  now = frame.le32(0) else return false
  step = before.step_to(now)
  ticks = before.distance_to(now)
  (every item in @offered() { @history.may_have_offered(item.age) })
    and @lead() == (if @offered().size > 0 { 0 } else { before.lead_at(now) })
    and (every age: i128 {
      if before.history.may_have_offered(age - ticks) { @history.may_have_offered(age) }
    })
    and (every age: i128 {
      if before.withholds_at(now, age) { @history.is_withheld(age) }
    })
    and @history.has_noted_frame(before.history, step)
    and if step > 0 and ticks > 0 and before.withholds_nothing() { @withholds_nothing() }
}

spec fn Receiver.body_at(self, tick: u32) -> [u8]? { @held().body(Int((try @last_tick) -% tick)) }

internal spec fn Receiver.held(self) -> Held { @ring.held() }

internal spec fn Receiver.status(self, age: Int) -> Status {
  if @notices is some(notices) { notices.at(age) } else { :blank }
}

internal spec fn Receiver.discards_notices_at(self, now: u32) -> Bool {
  @distance_to(now) < @step_to(now) and any age in 0..=@layout.delay { @withholds_at(now, age) }
}

// What a tick's status will be once this frame is taken in, and before anything is offered.
internal spec fn Receiver.status_on(self, frame: [u8], age: Int) -> Status {
  opaque

  if frame.size != @layout.frame_size() { return :blank }
  now = frame.load_le32(0)
  if age != 0 {
    status = @status(age - @gap_before(now) - 1)
    return if status is :awaited(_) and @discards_notices_at(now) { :blank } else { status }
  }

  if @withholds_at(now, age: 0) { return :blank }
  if @layout.notice_in(frame) is some(notice) and notice.kind is not :idle {
    :awaited(notice)
  } else {
    :blank
  }
}

internal spec fn Receiver.takes_in(self, frame: [u8], held: Held) -> Bool {
  opaque

  frame.size == @layout.frame_size()
    and held.follows(
      @held(),
      @gap_before(frame.load_le32(0)) + 1,
      @layout.body_in(frame),
      @layout.parity_in(frame),
    )
}

spec fn Receiver.remembers_only_offers_of(self, before: Receiver) -> Bool {
  every age: Int {
    @status(age) == if before.status(age) is :awaited(_) { :blank } else { before.status(age) }
  }
}

// ## What it offers, as claims state it

// What `deliver` is given, and the age of that tick.
internal spec data Offered { age: Int, added_at: u32, is_trimmed: Bool, bytes: List<u8> }

// A claim can't name the calls of a closure, so the last accepted frame's offers are noted here.
// This takes no memory, and link.stet proves that they're just what `deliver` was given.
type CallLog { offered: ProofOnly<List<Offered>> }

CallLog is Equal {
  fn equals(self, _other: CallLog) -> Bool { true }
}

internal spec fn Receiver.offered(self) -> [Offered] { @last_call.offered }

spec fn Offer.logged(self, ring: Ring) -> Offered {
  bytes = ring.buffer.slice(@start, @start + @size) else []
  Offered { age: @age, added_at: @added_at, is_trimmed: @is_trimmed, bytes }
}

// The record that an entry describes, `age` ticks after it was added. `now` is the newest tick.
internal spec data Sought { entry: Entry, age: Int, now: u32 }

internal spec fn Sought.added_at(self) -> u32 { u32((@now - @age).floor_mod(1 << 32)) }

internal spec fn Sought.bytes_in(self, held: Held) -> [u8]? {
  opaque

  from = (held.layout.delay - @age) * held.layout.body_size + held.layout.max_back() - @entry.back
  if held.has_all(from, @entry.size) { held.bytes(from, @entry.size) } else { none }
}

// None unless its bytes are all there, match the checksum and are a series of sections.
internal spec fn Sought.whole_in(self, held: Held) -> Offered? {
  bytes = try @bytes_in(held)
  if checksum_of(@added_at(), @entry.kind, bytes) != @entry.checksum or not is_well_formed(bytes) {
    return none
  }

  Offered { age: @age, added_at: @added_at(), is_trimmed: @entry.kind is :trimmed, bytes }
}

internal spec fn Sought.outcome_in(self, held: Held) -> Outcome {
  if @bytes_in(held) is none {
    :lost
  } else if @whole_in(held) is none {
    :garbled
  } else {
    :delivered
  }
}

spec fn Verdict.is_about(self, sought: Sought, ring: Ring) -> Bool {
  match self {
    :offer(offer) => sought.whole_in(ring.held()) == offer.logged(ring)
    :report(outcome) => outcome == sought.outcome_in(ring.held()) and outcome is not :delivered
  }
}

internal spec fn early_offer(status: Status, age: Int, now: u32, held: Held) -> Offered? {
  opaque

  claim if result is some(offered) { offered.age == age and status is :awaited(_) }

  :awaited(entry) = status else return none
  Sought { entry, age, now }.whole_in(held)
}

// A tick's status once its record has been looked for. A notice is kept while it may yet be whole.
internal spec fn settled(status: Status, age: Int, now: u32, held: Held) -> Status {
  opaque

  :awaited(entry) = status else return status
  match (Sought { entry, age, now }).outcome_in(held) {
    :delivered => :offered(entry)
    :lost if age < entry.due_age(held.layout) + held.layout.span => status
    else => :blank
  }
}

// An accepted frame, the receiver that it came to, and the bytes that are held after it.
internal spec data Arrival { before: Receiver, frame: List<u8>, held: Held }

internal spec fn Arrival.header(self) -> Header {
  opaque

  found = if @frame.size == @before.layout.frame_size() {
    Header.read(@frame, @before.layout)
  } else {
    none
  }

  found else Header { tick: 0, entry: no_record }
}

internal spec fn Arrival.status(self, age: Int) -> Status { @before.status_on(@frame, age) }

internal spec fn Arrival.offer(self, age: Int) -> Offered? {
  opaque

  Header { tick, entry } = @header()
  if age != @before.layout.delay { return early_offer(@status(age), age, tick, @held) }
  if entry.kind is :idle or @status(age) is :offered(_) { return none }
  if @before.withholds_at(tick, age) { return none }
  Sought { entry, age, now: tick }.whole_in(@held)
}

internal spec fn Arrival.outcome(self) -> Outcome {
  Header { tick, entry } = @header()
  age = @before.layout.delay
  if entry.kind is :idle { return :idle }
  if @status(age) is :offered(notice) {
    return if notice == entry { :delivered } else { :garbled }
  }

  outcome = Sought { entry, age, now: tick }.outcome_in(@held)
  if outcome is not :delivered or not @before.withholds_at(tick, age) { return outcome }
  remembered = @before.history.offered_checksum(age - @before.distance_to(tick))
  if remembered == entry.checksum { :delivered } else { :lost }
}

// Whether it has dealt with each tick from the header's down to this age, and with no other.
internal spec fn Receiver.has_offered(self, arrival: Arrival, down_to: Int) -> Bool {
  offered = @offered()
  (every item in offered {
    down_to <= item.age <= @layout.delay and arrival.offer(item.age) == item
  })
    and (every j in 0..offered.size {
      every i in 0..j { offered[i].age > offered[j].age }
    })
    and (every age in down_to..=@layout.delay {
      if arrival.offer(age) is some(item) { offered.has(item) }
    })
    and every age in 0..@layout.delay {
      status = arrival.status(age)
      @status(age)
        == if age < down_to {
          status
        } else {
          settled(status, age, arrival.header().tick, arrival.held)
        }
    }
}
