// A show, and an observer who keeps her own notes of it, from the reports and the calls alone. Each
// report and decision goes through her, and she checks the rules after it. She works everything out
// for herself, since a slip in code that she shared with the library would go unseen.
import ./observing_calls { observe_calls }
import ./observing_swaps { observe_refused_swap, observe_swap, sent_back_by }
import /backstage { Show, StageView }
import /src/events { Decision, Report, Restore }
import /src/recital { Recital, Role }
import /src/swaps { Swap }

pub data Danced { dance: Int, costume: Int, came_off: Int }

// The costume that she was sent back from, and when.
pub data Recall { from: Int, at: Int }

// What the observer knows of one child.
pub data ChildNotes {
  is_here: Bool = false,
  is_excused: Bool = false,
  excused_from: List<Int> = [],
  expected_at: Int? = none,
  wearing: Int? = none,
  // The costume that she's called to put on.
  putting_on: Int? = none,
  // Her last dance. While she's on stage, she counts as coming off whenever she's seen there.
  danced: Danced? = none,
  // The last time that she has been sent back since then.
  sent_back: Recall? = none,
}

pub fn ChildNotes.may_miss(self, dance: Int) -> Bool { @is_excused or @excused_from.has(dance) }

pub data WentOn { dance: Int, at: Int }

pub data Evening {
  recital: Recital,
  show: Show,
  children: List<ChildNotes>,
  now: Int = 0,
  // The last time that the show was seen to be held.
  last_held: Int = 0,
  helpers_here: Set<Int> = Set(),
  cut: List<Int> = [],
  starts: List<WentOn> = [],
  endings: List<Int> = [],
  swaps: List<Swap> = [],
  postponements: Map<Int, Int> = Map(),
}

pub fn Evening.report(edit self, report: Report) {
  before = @show
  @show.report(u32(@now), report) catch _ { return }
  expect @show.running_order() == before.running_order()

  match report {
    :checked_in(arrival) => {
      edit child = @children[arrival.dancer]
      if not child.is_here { child.wearing = arrival.wearing }
      child.is_here = true
      child.is_excused = false
      child.excused_from.clear()
      child.expected_at = none
    }
    :went_missing(dancer) => {
      @children[dancer].is_here = false
      @children[dancer].expected_at = none
    }
    :expected(arrival) => {
      @children[arrival.dancer].expected_at = Int(arrival.at)
      var untold = copy before
      untold.report(u32(@now), :tick)
      expect @show.calls() == untold.calls()
    }
    :helper_checked_in(helper) => @helpers_here.add(helper)
    :helper_left(helper) => @helpers_here.retain(other => other != helper)
    :change_finished(change) => @children[change.dancer].wearing = change.costume
    :dance_ended(_) => @endings.push(@now)
    :tick => {}
  }

  @observe(before)
}

pub fn Evening.decide(edit self, decision: Decision) {
  before = @show
  @show.decide(u32(@now), decision) catch refusal {
    if decision is :swap(swap) { observe_refused_swap(self, swap, refusal) }
    if decision is :restore(asked) { expect not @can_restore(asked, before) }
    return
  }

  if decision is :swap(swap) {
    @swaps.push(swap)
    @postponements.increment(swap.postpone)
    observe_swap(self, swap, before)
  }

  if decision is :cut(dance) { @cut.push(dance) }
  if decision is :restore(asked) { @observe_restore(asked, before) }
  if decision is :excuse_from(absence) {
    @children[absence.dancer].excused_from.push(absence.dance)
  }

  if decision is :excuse(dancer) {
    @children[dancer].is_here = false
    @children[dancer].is_excused = true
  }

  for sent in sent_back_by(self, before, @show.running_order()) {
    @children[sent.dancer].sent_back = Recall { from: sent.from, at: @now }
  }

  @observe(before)
}

fn Evening.observe(edit self, before: Show) {
  if before.stage().is_held or @show.stage().is_held { @last_held = @now }
  for call in before.calls().filter(call => call.task is :go_on) {
    costume = @children[call.dancer].wearing else panic("undressed")
    @children[call.dancer].danced = Danced { dance: call.dance, costume, came_off: @now }
  }

  if @show.stage().next_position > @starts.size { @observe_entrance() }

  for edit child in @children { child.putting_on = none }
  for call in @show.calls() {
    :dress(change) = call.task else continue
    @children[call.dancer].wearing = none
    @children[call.dancer].putting_on = change.costume
  }

  expect (@show.running_order() + @cut).sorted() == List.filled_by(@recital.dances.size, id => id)
  observe_calls(self, before)
}

fn Evening.observe_entrance(edit self) {
  dance = @show.running_order()[@starts.size]
  @starts.push(WentOn { dance, at: @now })

  cast = @recital.dances[dance].cast.filter(role => not @children[role.dancer].may_miss(dance))
  on_stage = @show.calls().filter(call => call.task is :go_on)
  expect on_stage.map(call => call.dancer) == cast.map(role => role.dancer)
  for role in cast {
    child = @children[role.dancer]
    expect child.is_here and child.wearing == role.costume
    if child.danced is some(last) and last.costume != role.costume {
      expect @now - last.came_off >= @recital.dancers[role.dancer].min_change
    }

    @children[role.dancer].sent_back = none
  }
}

fn Evening.can_restore(self, asked: Restore, before: Show) -> Bool {
  if not @cut.has(asked.dance) { return false }
  next = asked.ahead_of else return true
  before.running_order()[@starts.size..].has(next)
}

fn Evening.observe_restore(edit self, asked: Restore, before: Show) {
  expect @can_restore(asked, before)
  @cut.retain(dance => dance != asked.dance)

  order = @show.running_order()
  expect order.filter(dance => dance != asked.dance) == before.running_order()
  expect order.get(position_in(order, asked.dance) + 1) == asked.ahead_of

  activity = before.stage().activity
  if activity is :dance(_) or (activity is :announcement(end) and end > @now) {
    expect @show.stage().activity == activity
    expect before.calls().all(call => call.task is not :go_on or @show.calls().has(call))
  }
}

pub fn Evening.expected_at(self, dancer: Int) -> Int? {
  if @children[dancer].expected_at is some(at) and at > @now { at } else { none }
}

pub fn Evening.time_needed(self, dancer: Int, costume: Int) -> Int {
  max(@recital.dancers[dancer].min_change, @recital.costumes[costume].dressing_time)
}

pub fn Evening.role_in(self, dance: Int, dancer: Int) -> Role? {
  @recital.dances[dance].cast.first_where(role => role.dancer == dancer)
}

// The costume for a child's next dance, and when that dance is due on.
pub data NextEntrance { costume: Int, due: Int }

pub fn Evening.next_entrance(self, dancer: Int, order: [Int], stage: StageView) -> NextEntrance? {
  for position in @starts.size..order.size {
    hers = @role_in(order[position], dancer) else continue
    return NextEntrance { costume: hers.costume, due: @timetable(order, stage)[position].start }
  }

  none
}

pub data Span { start: Int, end: Int }

// When each dance in the order starts and ends, or did.
pub fn Evening.timetable(self, order: [Int], stage: StageView) -> List<Span> {
  var times = List<Span>()
  var clock = if stage.activity is :announcement(end) { max(end, @now) } else { @now }
  for position, id in order {
    if position == @starts.size { clock += stage.next_announcement else 0 }
    start = @starts.get(position)?.at else clock
    end = @endings.get(position) else max(@now, start + @recital.dances[id].length)
    clock = max(clock, end)
    times.push(Span { start, end })
  }

  times
}

pub fn position_in(order: [Int], dance: Int) -> Int {
  order.find(dance) else panic("a dance is lost")
}
