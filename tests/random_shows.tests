// Runs random recitals through a chaotic evening. An observer keeps her own notes, from the reports
// and the calls alone, and checks the rules after every step.
import random { Rng }
import ./shows { arrives, dressed, excuse_from, restore, trade }
import /backstage { Show, StageView, approval }
import /src/child { Call }
import /src/events { Arrival, Decision, Report, Restore }
import /src/proposal { Remedy }
import /src/recital { Costume, Dance, Dancer, Helper, Recital, Role }
import /src/refusal { Refusal }
import /src/roster { Absence }
import /src/swaps { Swap }

const dancer_count = 8
const costume_count = 3

fn random_recital(edit rng: Rng, helper_count: Size) -> Recital {
  dancers =
    List.filled_by(dancer_count, _ => Dancer { name: "", min_change: u32(rng.below(5) * 30) })
  costumes = List.filled_by(costume_count, _ => Costume {
    name: "",
    station: "",
    dressing_time: u32(rng.below(5) * 25),
    needs_helper: rng.below(2) == 0,
  })

  dances = List.filled_by(1 + rng.below(14), _ => random_dance(edit rng))
  Recital { dancers, helpers: List.filled(helper_count, Helper { name: "" }), costumes, dances }
}

fn random_dance(edit rng: Rng) -> Dance {
  var cast = List<Role>()
  for dancer in 0..dancer_count {
    if rng.below(4) == 0 {
      cast.push(Role { dancer, costume: rng.below(costume_count) })
    }
  }

  Dance { title: "", length: u32(20 + rng.below(8) * 20), cast, is_pinned: rng.below(6) == 0 }
}

data Danced { dance: Int, costume: Int, came_off: Int }

// The costume that she was sent back from, and when.
data Recall { from: Int, at: Int }

// What the observer knows of one child.
data ChildNotes {
  is_here: Bool = false,
  is_excused: Bool = false,
  excused_from: List<Int> = [],
  expected_at: Int? = none,
  wearing: Int? = none,
  // The costume that she's called to put on.
  putting_on: Int? = none,
  // Her last dance. While she's on stage, she counts as coming off whenever she's seen there.
  danced: Danced? = none,
  // The last time that she has been sent back since then.
  sent_back: Recall? = none,
}

fn ChildNotes.may_miss(self, dance: Int) -> Bool { @is_excused or @excused_from.has(dance) }

data WentOn { dance: Int, at: Int }

data Evening {
  recital: Recital,
  show: Show,
  children: List<ChildNotes>,
  now: Int = 0,
  // The last time that the show was seen to be held.
  last_held: Int = 0,
  helpers_here: Set<Int> = Set(),
  cut: List<Int> = [],
  starts: List<WentOn> = [],
  endings: List<Int> = [],
  swaps: List<Swap> = [],
  postponements: Map<Int, Int> = Map(),
}

fn Evening.new(edit rng: Rng, helper_count: Size) -> Evening {
  recital = random_recital(edit rng, helper_count)
  Evening.of(recital, edit rng)
}

// Most children and all of the helpers check in, and the show opens.
fn Evening.of(recital: Recital, edit rng: Rng) -> Evening {
  var evening = Evening {
    recital,
    show: Show.new(recital),
    children: List.filled(dancer_count, ChildNotes {}),
  }

  for helper in 0..recital.helpers.size { evening.report(:helper_checked_in(helper)) }
  for dancer in 0..dancer_count {
    if rng.below(6) > 0 { evening.report(arrives(dancer)) }
  }

  evening.decide(:go)
  evening
}

fn Evening.report(edit self, report: Report) {
  before = @show
  @show.report(u32(@now), report) catch _ { return }
  expect @show.running_order() == before.running_order()

  match report {
    :checked_in(arrival) => {
      edit child = @children[arrival.dancer]
      if not child.is_here { child.wearing = arrival.wearing }
      child.is_here = true
      child.is_excused = false
      child.excused_from.clear()
      child.expected_at = none
    }
    :went_missing(dancer) => {
      @children[dancer].is_here = false
      @children[dancer].expected_at = none
    }
    :expected(arrival) => {
      @children[arrival.dancer].expected_at = Int(arrival.at)
      var untold = copy before
      untold.report(u32(@now), :tick)
      expect @show.calls() == untold.calls()
    }
    :helper_checked_in(helper) => @helpers_here.add(helper)
    :helper_left(helper) => @helpers_here.retain(other => other != helper)
    :change_finished(change) => @children[change.dancer].wearing = change.costume
    :dance_ended(_) => @endings.push(@now)
    :tick => {}
  }

  @observe(before)
}

fn Evening.decide(edit self, decision: Decision) {
  before = @show
  @show.decide(u32(@now), decision) catch refusal {
    if decision is :swap(swap) { @observe_refused_swap(swap, refusal) }
    if decision is :restore(asked) { expect not @can_restore(asked, before) }
    return
  }

  if decision is :swap(swap) { @observe_swap(swap, before) }
  if decision is :cut(dance) { @cut.push(dance) }
  if decision is :restore(asked) { @observe_restore(asked, before) }
  if decision is :excuse_from(absence) {
    @children[absence.dancer].excused_from.push(absence.dance)
  }

  if decision is :excuse(dancer) {
    @children[dancer].is_here = false
    @children[dancer].is_excused = true
  }

  for sent in @sent_back_by(before, @show.running_order()) {
    @children[sent.dancer].sent_back = Recall { from: sent.from, at: @now }
  }

  @observe(before)
}

fn Evening.observe(edit self, before: Show) {
  if before.stage().is_held or @show.stage().is_held { @last_held = @now }
  for call in before.calls().filter(call => call.task is :go_on) {
    costume = @children[call.dancer].wearing else panic("undressed")
    @children[call.dancer].danced = Danced { dance: call.dance, costume, came_off: @now }
  }

  if @show.stage().next_position > @starts.size { @observe_entrance() }

  calls = @show.calls()
  for edit child in @children { child.putting_on = none }
  for call in calls {
    :dress(change) = call.task else continue
    @children[call.dancer].wearing = none
    @children[call.dancer].putting_on = change.costume
  }

  helpers = calls.filter_map(call => call.helper())
  expect Set.of(calls.map(call => call.dancer)).size == calls.size
  expect Set.of(helpers).size == helpers.size
  expect calls.all(call => @children[call.dancer].is_here and not @cut.has(call.dance))
  expect helpers.all(helper => @helpers_here.has(helper))
  expect (@show.running_order() + @cut).sorted() == List.filled_by(@recital.dances.size, id => id)
  @observe_uncalled(calls, is_helper_free: helpers.size < @helpers_here.size)
  @observe_helpers(before)
}

// A child who's here is left without a call only for a reason.
fn Evening.observe_uncalled(self, calls: [Call], is_helper_free: Bool) {
  coming = @show.running_order()[@starts.size..].map(id => @recital.dances[id].cast)
  for dancer, child in @children {
    if not child.is_here or calls.any(call => call.dancer == dancer) { continue }

    for ahead, cast in coming {
      role = cast.first_where(role => role.dancer == dancer) else continue
      if child.wearing == role.costume {
        expect ahead >= 2
      } else {
        // A free helper may be kept back, but only for an earlier dance.
        expect @recital.costumes[role.costume].needs_helper and (ahead > 0 or not is_helper_free)
      }

      break
    }
  }
}

// A child who needs a helper gets one just when enough would stay free for the quick changes that
// need one meanwhile.
fn Evening.observe_helpers(self, before: Show) {
  order = @show.running_order()
  calls = @show.calls()
  under_way = before.calls().map(call => (call.dancer, call.task))
  begun =
    calls.filter(call => call.helper() is not none and not under_way.has((call.dancer, call.task)))

  // Earlier dances are served first, so this is how many are free at each child's turn.
  var free = @helpers_here.size - calls.count(call => call.helper() is not none) + begun.size
  for position in @starts.size..order.size {
    for role in @recital.dances[order[position]].cast {
      child = @children[role.dancer]
      costume = @recital.costumes[role.costume]
      is_served = begun.any(call => call.dancer == role.dancer)
      if not is_served and calls.any(call => call.dancer == role.dancer) { continue }
      if not child.is_here or not costume.needs_helper or child.wearing == role.costume { continue }
      if free == 0 or @dance_before(position, role.dancer) is not none { continue }

      expect is_served == (free > @helpers_to_keep(position, until: @now + costume.dressing_time))
      if is_served { free -= 1 }
    }
  }
}

// How many quick changes, for the dances before a position, have their last moment before a time.
fn Evening.helpers_to_keep(self, before: Int, until: Int) -> Int {
  if @is_stalled() { return 0 }

  order = @show.running_order()
  times = @timetable(order, @show.stage())
  var ends = times[..@starts.size].map(time => time.end), stage_free = times[@starts.size].start
  var needed = 0
  for position in @starts.size..before {
    dance = @recital.dances[order[position]]
    var start = stage_free
    for role in dance.cast.filter(role => @children[role.dancer].is_here) {
      previous = @dance_before(position, role.dancer) else {
        start = max(start, @could_be_ready(role))
        continue
      }

      if previous.costume == role.costume { continue }
      start = max(start, ends[previous.position] + @time_needed(role.dancer, role.costume))
      costume = @recital.costumes[role.costume]
      last_moment = max(ends[previous.position], stage_free - costume.dressing_time)
      if costume.needs_helper and last_moment < until { needed += 1 }
    }

    stage_free = start + dance.length
    ends.push(stage_free)
  }

  needed
}

// When a child who's backstage could go on in her next role, with helpers to spare.
fn Evening.could_be_ready(self, role: Role) -> Int {
  child = @children[role.dancer]
  var ready = @now
  if child.wearing != role.costume { ready += @recital.costumes[role.costume].dressing_time }
  for call in @show.calls() {
    if call.dancer == role.dancer and call.task is :dress(change) { ready = change.due }
  }

  if child.danced is some(last) and last.costume != role.costume {
    ready = max(ready, last.came_off + @recital.dancers[role.dancer].min_change)
  }

  ready
}

data EarlierRole { position: Int, costume: Int }

// Her last dance before this position, if she has yet to come off it.
fn Evening.dance_before(self, position: Int, dancer: Int) -> EarlierRole? {
  order = @show.running_order()
  is_on_stage = @show.calls().any(call => call.dancer == dancer and call.task is :go_on)
  for earlier in reverse (if is_on_stage { @starts.size - 1 } else { @starts.size })..position {
    hers = @role_in(order[earlier], dancer) else continue
    return EarlierRole { position: earlier, costume: hers.costume }
  }

  none
}

// The stage is empty for a hold or an absent child.
fn Evening.is_stalled(self) -> Bool {
  stage = @show.stage()
  if stage.activity is not :empty { return false }
  if stage.is_held { return true }

  next = @show.running_order().get(@starts.size) else return false
  cast = @recital.dances[next].cast.map(role => @children[role.dancer])
  cast.all(child => not child.is_here)
    or cast.any(child => not child.is_here and not child.may_miss(next))
}

fn Evening.observe_entrance(edit self) {
  dance = @show.running_order()[@starts.size]
  @starts.push(WentOn { dance, at: @now })

  cast = @recital.dances[dance].cast.filter(role => not @children[role.dancer].may_miss(dance))
  on_stage = @show.calls().filter(call => call.task is :go_on)
  expect on_stage.map(call => call.dancer) == cast.map(role => role.dancer)
  for role in cast {
    child = @children[role.dancer]
    expect child.is_here and child.wearing == role.costume
    if child.danced is some(last) and last.costume != role.costume {
      expect @now - last.came_off >= @recital.dancers[role.dancer].min_change
    }

    @children[role.dancer].sent_back = none
  }
}

fn Evening.can_restore(self, asked: Restore, before: Show) -> Bool {
  if not @cut.has(asked.dance) { return false }
  next = asked.ahead_of else return true
  before.running_order()[@starts.size..].has(next)
}

fn Evening.observe_restore(edit self, asked: Restore, before: Show) {
  expect @can_restore(asked, before)
  @cut.retain(dance => dance != asked.dance)

  order = @show.running_order()
  expect order.filter(dance => dance != asked.dance) == before.running_order()
  expect order.get(position_in(order, asked.dance) + 1) == asked.ahead_of

  activity = before.stage().activity
  if activity is :dance(_) or (activity is :announcement(end) and end > @now) {
    expect @show.stage().activity == activity
    expect before.calls().all(call => call.task is not :go_on or @show.calls().has(call))
  }
}

fn Evening.observe_swap(edit self, swap: Swap, before: Show) {
  @swaps.push(swap)
  @postponements.increment(swap.postpone)
  expect @made_late(swap, before, @show.running_order()) is none
  for position, dance in before.running_order() {
    if @recital.dances[dance].is_pinned { expect @show.running_order()[position] == dance }
  }

  // A change that's too short must replace one at least as short, between the same two dances. The
  // child may have had a third dance between them, which the swap moved away.
  order = before.running_order()
  earlier_shortfalls = @shortfalls(order, before.stage())
  for short in @shortfalls(@show.running_order(), before.stage()) {
    expect earlier_shortfalls.any(was => {
      was.role == short.role
        and was.seconds >= short.seconds
        and position_in(order, short.from) <= position_in(order, was.from)
        and position_in(order, was.to) <= position_in(order, short.to)
    })
  }

  expect not @hurries_someone_sent_back(before, @show.running_order())
  expect @sent_back_by(before, @show.running_order()).all(sent => sent.has_time)
}

// A swap of two coming dances is refused only if it would move a pinned number, rush a child or
// make one late.
fn Evening.observe_refused_swap(self, swap: Swap, refusal: Refusal) {
  var order = @show.running_order()
  first = order.find(swap.postpone) else return
  second = order.find(swap.bring_forward) else return
  if first < @starts.size or second <= first { return }

  order.swap(first, second)
  has_another_reason = @recital.dances[swap.postpone].is_pinned
    or @recital.dances[swap.bring_forward].is_pinned
    or @squeezes_a_change(order)
    or @sent_back_by(@show, order).any(sent => not sent.has_time)
    or @hurries_someone_sent_back(@show, order)
  expect has_another_reason == (refusal is not :not_in_time(_))
  if refusal is :not_in_time(dancer) { expect @made_late(swap, @show, order) == dancer }
}

fn Evening.expected_at(self, dancer: Int) -> Int? {
  if @children[dancer].expected_at is some(at) and at > @now { at } else { none }
}

// The first child who's late for the dance that's brought forward, or for one that she wasn't.
fn Evening.made_late(self, swap: Swap, before: Show, order: [Int]) -> Int? {
  for dancer in 0..dancer_count {
    was_late_for = @late_for(dancer, before.running_order(), before.stage())
    for dance in @late_for(dancer, order, before.stage()) {
      if dance == swap.bring_forward or not was_late_for.has(dance) { return dancer }
    }
  }

  none
}

fn Evening.late_for(self, dancer: Int, order: [Int], stage: StageView) -> List<Int> {
  at = @expected_at(dancer) else return []
  times = @timetable(order, stage)
  order[@starts.size..].filter(id => {
    role = @role_in(id, dancer) else return false
    not @children[dancer].may_miss(id)
      and times[position_in(order, id)].start - at < @recital.costumes[role.costume].dressing_time
  })
}

// Two of a child's dances in different costumes would be too close, and closer than they are.
fn Evening.squeezes_a_change(self, order: [Int]) -> Bool {
  present = @gaps(@show.running_order())
  for pair, gap in @gaps(order) {
    if present.get(pair) is some(was) and was <= gap { continue }
    for on in @recital.dances[pair.to].cast {
      off = @role_in(pair.from, on.dancer) else continue
      if off.costume != on.costume and gap < @time_needed(on.dancer, on.costume) { return true }
    }
  }

  false
}

data DancePair { from: Int, to: Int }

// The seconds from each dance to each coming one after it.
fn Evening.gaps(self, order: [Int]) -> Map<DancePair, Int> {
  times = @timetable(order, @show.stage())
  var gaps = Map<DancePair, Int>()
  for later in @starts.size..order.size {
    for earlier in 0..later {
      pair = DancePair { from: order[earlier], to: order[later] }
      gaps[pair] = times[later].start - times[earlier].end
    }
  }

  gaps
}

// A child who's dressed or dressing has to change again, and may have her whole time from now.
data SendingBack { dancer: Int, from: Int, has_time: Bool }

fn Evening.sent_back_by(self, before: Show, order: [Int]) -> List<SendingBack> {
  var sent = List<SendingBack>()
  for dancer, child in @children {
    is_on_stage = before.calls().any(call => call.dancer == dancer and call.task is :go_on)
    if not child.is_here or is_on_stage { continue }

    was = @next_entrance(dancer, before.running_order(), before.stage()) else continue
    next = @next_entrance(dancer, order, before.stage()) else continue
    if (child.putting_on else child.wearing) == was.costume and next.costume != was.costume {
      has_time = next.due - @now >= @time_needed(dancer, next.costume)
      sent.push(SendingBack { dancer, from: was.costume, has_time })
    }
  }

  sent
}

// A child who has been sent back has to keep her time, or else as much of it as she had before.
fn Evening.hurries_someone_sent_back(self, before: Show, order: [Int]) -> Bool {
  stage = before.stage()
  for dancer, child in @children {
    sent = child.sent_back else continue
    was = @next_entrance(dancer, before.running_order(), stage) else continue
    next = @next_entrance(dancer, order, stage) else panic("a dance is lost")
    if next.costume == sent.from and child.wearing == sent.from { continue }
    if next.costume == was.costume and next.due >= was.due { continue }
    if next.due - sent.at < @time_needed(dancer, next.costume) { return true }
  }

  false
}

fn Evening.time_needed(self, dancer: Int, costume: Int) -> Int {
  max(@recital.dancers[dancer].min_change, @recital.costumes[costume].dressing_time)
}

// The costume for a child's next dance, and when that dance is due on.
data NextEntrance { costume: Int, due: Int }

fn Evening.next_entrance(self, dancer: Int, order: [Int], stage: StageView) -> NextEntrance? {
  for position in @starts.size..order.size {
    hers = @role_in(order[position], dancer) else continue
    return NextEntrance { costume: hers.costume, due: @timetable(order, stage)[position].start }
  }

  none
}

fn Evening.role_in(self, dance: Int, dancer: Int) -> Role? {
  @recital.dances[dance].cast.first_where(role => role.dancer == dancer)
}

fn position_in(order: [Int], dance: Int) -> Int { order.find(dance) else panic("a dance is lost") }

data Span { start: Int, end: Int }

// When each dance in the order starts and ends, or did.
fn Evening.timetable(self, order: [Int], stage: StageView) -> List<Span> {
  var times = List<Span>()
  var clock = if stage.activity is :announcement(end) { max(end, @now) } else { @now }
  for position, id in order {
    if position == @starts.size { clock += stage.next_announcement else 0 }
    start = @starts.get(position)?.at else clock
    end = @endings.get(position) else max(@now, start + @recital.dances[id].length)
    clock = max(clock, end)
    times.push(Span { start, end })
  }

  times
}

// A coming change between two dances, and how many seconds too short it is.
data Shortfall { role: Role, from: Int, to: Int, seconds: Int }

fn Evening.shortfalls(self, order: [Int], stage: StageView) -> List<Shortfall> {
  var shortfalls = List<Shortfall>(), last_dances = Map<Int, Danced>()
  for position, time in @timetable(order, stage) {
    id = order[position]
    for role in @recital.dances[id].cast {
      needed = @time_needed(role.dancer, role.costume)
      if position >= @starts.size
          and last_dances.get(role.dancer) is some(last)
          and last.costume != role.costume {
        seconds = last.came_off + needed - time.start
        if seconds > 0 {
          shortfalls.push(Shortfall { role, from: last.dance, to: id, seconds })
        }
      }

      last_dances[role.dancer] = Danced { dance: id, costume: role.costume, came_off: time.end }
    }
  }

  shortfalls
}

// Moves the clock on, and reports whatever should be over by then.
fn Evening.pass_time(edit self, seconds: Int) {
  @now += seconds
  @report(:tick)
  if @show.stage().activity is :dance(on) and on.due <= @now { @report(:dance_ended(on.dance)) }
  for call in @show.calls() {
    if call.task is :dress(change) and change.due <= @now {
      @report(dressed(call.dancer, change.costume))
    }
  }
}

// Each proposal has to be accepted, and they mustn't go round in circles.
fn Evening.approve_everything(edit self) {
  @report(:tick)
  for _ in 0..20 {
    proposal = @show.proposal() else return
    var trial = copy @show
    trial.decide(u32(@now), approval(proposal.remedy))
    if proposal.remedy is :swap(swap) { expect 1 <= @distance(swap) <= 3 }
    @observe_proposal()
    @decide(approval(proposal.remedy))
  }

  panic("the proposals never settle")
}

fn Evening.observe_proposal(self) {
  proposal = @show.proposal() else return
  trouble = proposal.trouble
  is_expected = @expected_at(trouble.dancer) is not none
  if trouble.cause is :late(_) | :changing(_) { expect is_expected == (trouble.cause is :late(_)) }

  match proposal.remedy {
    :swap(swap) => {
      expect not @swaps.has(swap)
      postponements = @postponements.get(trouble.dance) else 0
      expect postponements < 3 or is_expected or @children[trouble.dancer].is_here
      @observe_stop(swap, trouble.dance)
    }
    :announce(_) => expect @way_to_go_without() is none
    :excuse_from(_) | :cut(_) => {
      expect @way_to_go_without() == proposal.remedy and trouble.cause is :missing
    }
  }
}

// A proposed swap that leaves a stopped dance in its place adds no waiting before it. If that dance
// is the reason for the swap, the forecast gets past it.
fn Evening.observe_stop(self, swap: Swap, reason: Int) {
  forecast = @show.forecast()
  stopped = forecast.stuck?.dance else return
  if stopped == swap.postpone or stopped == swap.bring_forward { return }

  var trial = copy @show
  trial.decide(u32(@now), :swap(swap))
  order = trial.running_order()
  starts = trial.forecast().starts
  sooner = starts.filter(start => position_in(order, start.dance) < position_in(order, stopped))
  expect sooner.sum(start => Int(start.wait())) <= forecast.starts.sum(start => Int(start.wait()))
  if reason == stopped { expect starts.any(start => start.dance == stopped) }
}

// What should be proposed for the next dance in place of an announcement.
fn Evening.way_to_go_without(self) -> Remedy? {
  order = @show.running_order()
  id = order[@starts.size]
  times = @timetable(order, @show.stage())
  var deadline = max(times[@starts.size].start, @last_held + 120)
  for time in times[..@starts.size] { deadline = max(deadline, time.end + 120) }

  cast = @recital.dances[id].cast.map(role => role.dancer)
  if cast.all(dancer => not @children[dancer].is_here) {
    is_hopeless = cast.filter_map(dancer => @expected_at(dancer)).all(at => at - @now > 300)
    return if @now >= deadline and is_hopeless { Remedy.cut(id) } else { none }
  }

  for dancer in cast {
    if @children[dancer].is_here or @children[dancer].may_miss(id) { continue }
    is_too_late = @expected_at(dancer) is some(at) and at > deadline
    if @now >= deadline or (@recital.dances[id].is_pinned and is_too_late) {
      return Remedy.excuse_from(Absence { dancer, dance: id })
    }
  }

  none
}

fn Evening.distance(self, swap: Swap) -> Int {
  order = @show.running_order()
  position_in(order, swap.bring_forward) - position_in(order, swap.postpone)
}

// The ids run one past each end of their lists.
fn Evening.do_anything(edit self, edit rng: Rng) {
  dancer = rng.below(dancer_count + 2) - 1
  helper = rng.below(@recital.helpers.size + 2) - 1
  costume = rng.below(costume_count + 2) - 1
  dance = rng.below(@recital.dances.size + 2) - 1
  swap = trade(dance, rng.below(@recital.dances.size))

  match rng.below(28) {
    0 | 1 => @report(arrives(dancer))
    2 | 3 => @report(arrives(dancer, costume))
    4 => @report(:went_missing(dancer))
    5 | 6 => @report(:helper_checked_in(helper))
    7 => @report(:helper_left(helper))
    8 => @report(dressed(dancer, costume))
    9 => @report(:dance_ended(dance))
    10 | 11 => @decide(:go)
    12 => @decide(if rng.below(2) == 0 { :hold } else { :cut(dance) })
    13 => @decide(:excuse(dancer))
    14 => @decide(:swap(swap))
    15 => @decide(:decline(swap))
    16 => @decide(:announce(u32(rng.below(3) * 20)))
    17 => @decide(:end_announcement)
    18 => @now += rng.below(200)
    19..=21 => @approve_everything()
    else => @pass_time(rng.below(60))
  }
}

// The stage manager tries to swap two of the next five dances.
fn Evening.swap_by_hand(edit self, edit rng: Rng) {
  coming = copy @show.running_order()[@starts.size..].first_items(5)
  if coming.size < 2 { return }
  second = 1 + rng.below(coming.size - 1)
  @decide(:swap(trade(coming[rng.below(second)], coming[second])))
}

// The stage manager tries to cut a dance, or to restore one, which is most often one that's cut.
fn Evening.cut_or_restore(edit self, edit rng: Rng) {
  dance = rng.below(@recital.dances.size + 2) - 1
  ahead_of: Int? = if rng.below(3) == 0 { none } else { rng.below(@recital.dances.size + 2) - 1 }
  match rng.below(5) {
    0 | 1 => @decide(:cut(dance))
    2 => @decide(restore(dance, ahead_of))
    else => @decide(restore(rng.choice(@cut) else dance, ahead_of))
  }
}

// A child wanders off, a parent phones, or the stage manager excuses a child from a dance.
fn Evening.hear_of_an_absence(edit self, edit rng: Rng) {
  dancer = rng.below(dancer_count)
  match rng.below(6) {
    0 => @report(:went_missing(dancer))
    1 => @decide(excuse_from(dancer, rng.below(@recital.dances.size)))
    else => @report(:expected(Arrival { dancer, at: u32(@now + rng.below(50) * 10) }))
  }
}

fn Evening.gather_everyone(edit self) {
  for helper in 0..@recital.helpers.size { @report(:helper_checked_in(helper)) }
  for dancer in 0..dancer_count { @report(arrives(dancer)) }
  @decide(:go)
}

fn Evening.play_to_the_end(edit self) {
  midnight = @now + 20_000
  while not @show.stage().is_over {
    expect @now < midnight
    @approve_everything()
    @pass_time(35)
  }
}

// Takes the forecast, and then repeats a step until its dances have gone on.
fn expect_forecast_comes_true(take evening: Evening, step: fn(edit Evening)) {
  started = evening.starts.size
  expected =
    evening.show.forecast().starts.map(start => WentOn { dance: start.dance, at: start.at })
  evening.pass_time(0)
  while evening.starts.size < started + expected.size { step(edit evening) }
  expect evening.starts[started..] == expected
}

fn chaotic_evening(seed: Int) -> Evening {
  var rng = random.new(seed)
  var evening = Evening.new(edit rng, 1 + rng.below(3))
  for _ in 0..150 { evening.do_anything(edit rng) }

  evening.gather_everyone()
  evening.play_to_the_end()
  evening
}

test "the rules hold through any evening, and the show can always be finished" {
  evening = chaotic_evening(each(0..1000))
  expect evening.starts.map(start => start.dance) == evening.show.running_order()
}

test "the random evenings make plenty of swaps" {
  expect List.filled_by(100, seed => chaotic_evening(seed).swaps.size).sum() >= 100
}

test "the rules hold when children keep wandering off, and one swap follows another" {
  var rng = random.new(each(0..500))
  var evening = Evening.new(edit rng, 1 + rng.below(3))
  evening.gather_everyone()
  for _ in 0..40 {
    dancer = rng.below(dancer_count)
    evening.report(:went_missing(dancer))
    evening.approve_everything()
    evening.report(arrives(dancer, evening.children[dancer].wearing))
    evening.decide(:end_announcement)
    evening.pass_time(rng.below(30))
  }
}

test "the rules hold when the stage manager keeps making swaps of her own" {
  var rng = random.new(each(0..500))
  var evening = Evening.new(edit rng, 1 + rng.below(3))
  evening.gather_everyone()
  for _ in 0..60 {
    evening.swap_by_hand(edit rng)
    evening.do_anything(edit rng)
  }
}

test "the rules hold when many things are reported in the same second" {
  var rng = random.new(each(0..1000))
  var recital = random_recital(edit rng, 1)

  // Only one child dances, since with more there's nearly always some reason to refuse a swap.
  for edit dance in recital.dances {
    dance.cast = List.filled(rng.below(2), Role { dancer: 0, costume: rng.below(2) })
  }

  var evening = Evening.of(recital, edit rng)
  evening.gather_everyone()
  for _ in 0..20 {
    for _ in 0..10 { evening.swap_by_hand(edit rng) }
    for call in evening.show.calls() {
      if call.task is :dress(change) { evening.report(dressed(call.dancer, change.costume)) }
    }

    // Just one dance goes on, and it ends at once.
    evening.decide(:go)
    evening.decide(:hold)
    if evening.show.stage().activity is :dance(on) {
      evening.report(:dance_ended(on.dance))
    } else {
      evening.pass_time(60)
    }
  }
}

test "the rules hold when swaps come hard on the heels of cuts and restores" {
  var rng = random.new(each(0..500))
  var recital = random_recital(edit rng, 1)

  // Only two children dance, so that few swaps are refused for any other reason.
  for edit dancer in recital.dancers { dancer.min_change *= 2 }
  for edit dance in recital.dances {
    dance.cast = List.filled(rng.below(2), Role { dancer: rng.below(2), costume: rng.below(2) })
  }

  var evening = Evening.of(recital, edit rng)
  evening.gather_everyone()
  for _ in 0..20 {
    for _ in 0..2 { evening.cut_or_restore(edit rng) }
    evening.pass_time(rng.below(20))
    for _ in 0..4 { evening.swap_by_hand(edit rng) }
  }
}

test "the rules hold when helpers are short, and announcements come and go" {
  var rng = random.new(each(0..500))
  var recital = random_recital(edit rng, 1 + rng.below(2))
  for edit costume in recital.costumes { costume.needs_helper = true }

  var evening = Evening.of(recital, edit rng)
  evening.gather_everyone()
  for _ in 0..40 {
    // She comes back out of costume, and so wants a helper at any point in a dance.
    dancer = rng.below(dancer_count)
    evening.report(:went_missing(dancer))
    evening.report(arrives(dancer))
    evening.decide(:announce(u32(rng.below(120))))
    if rng.below(2) == 0 { evening.decide(:end_announcement) }
    evening.pass_time(rng.below(100))
  }
}

test "if the show stops for long enough, everyone who's here gets dressed for her next dance" {
  var rng = random.new(each(0..300))
  var evening = Evening.new(edit rng, 1 + rng.below(3))
  for _ in 0..rng.below(40) { evening.do_anything(edit rng) }

  evening.gather_everyone()
  if each(true, false) {
    evening.decide(:hold)
  } else {
    evening.report(:went_missing(rng.below(dancer_count)))
  }

  // Each step is long enough for any dance or change.
  for _ in 0..100 { evening.pass_time(200) }

  order = evening.show.running_order()
  for dancer, child in evening.children {
    next = evening.next_entrance(dancer, order, evening.show.stage()) else continue
    if child.is_here { expect child.wearing == next.costume }
  }
}

test "with helpers to spare, a forecast comes true if everything takes its usual time" {
  var rng = random.new(each(0..500))
  var evening = Evening.new(edit rng, 2 * dancer_count)
  evening.gather_everyone()
  expect_forecast_comes_true(evening, (edit later) => later.pass_time(5))
}

// In a tie, the dance's ending is reported before any change, as the forecast supposes.
test "with few helpers, a forecast comes true if everything is reported on the second" {
  var rng = random.new(each(0..1000))
  var evening = Evening.new(edit rng, 1 + rng.below(2))
  evening.gather_everyone()
  for _ in 0..rng.below(60) { evening.pass_time(7) }

  expect_forecast_comes_true(evening, (edit later) => {
    // A change may take no time.
    is_one_due =
      later.show.calls().any(call => call.task is :dress(change) and change.due <= later.now)
    later.pass_time(if is_one_due { 0 } else { 1 })
  })
}

test "the rules hold when children are late, and the show ends even if they never come" {
  var rng = random.new(each(0..500))
  var evening = Evening.new(edit rng, 1 + rng.below(3))
  for _ in 0..40 {
    evening.hear_of_an_absence(edit rng)
    evening.swap_by_hand(edit rng)
    evening.do_anything(edit rng)
  }

  evening.report(:helper_checked_in(0))
  evening.decide(:go)
  evening.play_to_the_end()
}

test "the rules hold for each swap that's proposed in turn while children trickle in" {
  var rng = random.new(each(0..3000))
  var recital = random_recital(edit rng, 1 + rng.below(2))

  // Small casts let most swaps through, and slow costumes make the stage wait.
  for edit costume in recital.costumes { costume.dressing_time *= 3 }
  for edit dance in recital.dances {
    dance.cast = [Role { dancer: rng.below(dancer_count), costume: rng.below(costume_count) }]
  }

  var evening = Evening.of(recital, edit rng)
  if rng.below(3) == 0 { evening.decide(:hold) }
  for _ in 0..10 {
    evening.pass_time(rng.below(60))
    evening.hear_of_an_absence(edit rng)
    evening.report(arrives(rng.below(2 * dancer_count)))

    var declining = copy evening
    while declining.show.proposal()?.remedy is some(:swap(swap)) {
      declining.observe_proposal()
      declining.decide(:decline(swap))
    }
  }
}

test "the rules hold when dances are cut and restored, and in the end each can be danced once" {
  var rng = random.new(each(0..500))
  var evening = Evening.new(edit rng, 1 + rng.below(3))
  for _ in 0..40 {
    evening.cut_or_restore(edit rng)
    evening.hear_of_an_absence(edit rng)
    evening.swap_by_hand(edit rng)
    evening.do_anything(edit rng)
  }

  evening.gather_everyone()
  for dance in copy evening.cut { evening.decide(restore(dance)) }
  evening.play_to_the_end()
  expect evening.starts.map(start => start.dance) == evening.show.running_order()
  expect evening.starts.size == evening.recital.dances.size
}

// In a tie, a child checks in before anything else is reported, as the forecast supposes.
test "a forecast comes true if each expected child checks in at her time" {
  var rng = random.new(each(0..500))
  var evening = Evening.new(edit rng, 2 * dancer_count)
  for dancer in 0..dancer_count {
    if rng.below(3) == 0 { evening.report(:went_missing(dancer)) }
    if rng.below(6) == 0 { evening.decide(:excuse(dancer)) }
    evening.decide(excuse_from(dancer, rng.below(3)))

    // No two arrive together, since a dance could go on between their check-ins.
    at = u32(5 + 5 * (dancer + rng.below(6) * dancer_count))
    evening.report(:expected(Arrival { dancer, at }))
  }

  expect_forecast_comes_true(evening, (edit later) => {
    later.now += 5
    if later.children.find_where(child => child.expected_at == later.now) is some(dancer) {
      later.report(arrives(dancer))
    }

    later.pass_time(0)
  })
}
