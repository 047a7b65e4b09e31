// What the observer checks of each swap that's accepted or refused.
import ./evening { Danced, Evening, position_in }
import /backstage { Show, StageView }
import /src/recital { Role }
import /src/refusal { Refusal }
import /src/swaps { Swap }

pub fn observe_swap(evening: Evening, swap: Swap, before: Show) {
  expect made_late(evening, swap, before, evening.show.running_order()) is none
  for position, dance in before.running_order() {
    if evening.recital.dances[dance].is_pinned {
      expect evening.show.running_order()[position] == dance
    }
  }

  // A change that's too short must replace one at least as short, between the same two dances. The
  // child may have had a third dance between them, which the swap moved away.
  order = before.running_order()
  earlier_shortfalls = shortfalls(evening, order, before.stage())
  for short in shortfalls(evening, evening.show.running_order(), before.stage()) {
    expect earlier_shortfalls.any(was => {
      was.role == short.role
        and was.seconds >= short.seconds
        and position_in(order, short.from) <= position_in(order, was.from)
        and position_in(order, was.to) <= position_in(order, short.to)
    })
  }

  expect not hurries_someone_sent_back(evening, before, evening.show.running_order())
  expect sent_back_by(evening, before, evening.show.running_order()).all(sent => sent.has_time)
}

// A swap of two coming dances is refused only if it would move a pinned number, rush a child or
// make one late.
pub fn observe_refused_swap(evening: Evening, swap: Swap, refusal: Refusal) {
  var order = evening.show.running_order()
  first = order.find(swap.postpone) else return
  second = order.find(swap.bring_forward) else return
  if first < evening.starts.size or second <= first { return }

  order.swap(first, second)
  has_another_reason = evening.recital.dances[swap.postpone].is_pinned
    or evening.recital.dances[swap.bring_forward].is_pinned
    or squeezes_a_change(evening, order)
    or sent_back_by(evening, evening.show, order).any(sent => not sent.has_time)
    or hurries_someone_sent_back(evening, evening.show, order)
  expect has_another_reason == (refusal is not :not_in_time(_))
  if refusal is :not_in_time(dancer) {
    expect made_late(evening, swap, evening.show, order) == dancer
  }
}

// The first child who's late for the dance that's brought forward, or for one that she wasn't.
fn made_late(evening: Evening, swap: Swap, before: Show, order: [Int]) -> Int? {
  for dancer in 0..evening.children.size {
    was_late_for = late_for(evening, dancer, before.running_order(), before.stage())
    for dance in late_for(evening, dancer, order, before.stage()) {
      if dance == swap.bring_forward or not was_late_for.has(dance) { return dancer }
    }
  }

  none
}

fn late_for(evening: Evening, dancer: Int, order: [Int], stage: StageView) -> List<Int> {
  at = evening.expected_at(dancer) else return []
  times = evening.timetable(order, stage)
  order[evening.starts.size..].filter(id => {
    role = evening.role_in(id, dancer) else return false
    due = times[position_in(order, id)].start
    not evening.children[dancer].may_miss(id)
      and due - at < evening.recital.costumes[role.costume].dressing_time
  })
}

// Two of a child's dances in different costumes would be too close, and closer than they are.
fn squeezes_a_change(evening: Evening, order: [Int]) -> Bool {
  present = gaps(evening, evening.show.running_order())
  for pair, gap in gaps(evening, order) {
    if present.get(pair) is some(was) and was <= gap { continue }
    for on in evening.recital.dances[pair.to].cast {
      off = evening.role_in(pair.from, on.dancer) else continue
      if off.costume != on.costume and gap < evening.time_needed(on.dancer, on.costume) {
        return true
      }
    }
  }

  false
}

data DancePair { from: Int, to: Int }

// The seconds from each dance to each coming one after it.
fn gaps(evening: Evening, order: [Int]) -> Map<DancePair, Int> {
  times = evening.timetable(order, evening.show.stage())
  var gaps = Map<DancePair, Int>()
  for later in evening.starts.size..order.size {
    for earlier in 0..later {
      pair = DancePair { from: order[earlier], to: order[later] }
      gaps[pair] = times[later].start - times[earlier].end
    }
  }

  gaps
}

// A coming change between two dances, and how many seconds too short it is.
data Shortfall { role: Role, from: Int, to: Int, seconds: Int }

fn shortfalls(evening: Evening, order: [Int], stage: StageView) -> List<Shortfall> {
  var shortfalls = List<Shortfall>(), last_dances = Map<Int, Danced>()
  for position, time in evening.timetable(order, stage) {
    id = order[position]
    for role in evening.recital.dances[id].cast {
      needed = evening.time_needed(role.dancer, role.costume)
      if position >= evening.starts.size
          and last_dances.get(role.dancer) is some(last)
          and last.costume != role.costume {
        seconds = last.came_off + needed - time.start
        if seconds > 0 {
          shortfalls.push(Shortfall { role, from: last.dance, to: id, seconds })
        }
      }

      last_dances[role.dancer] = Danced { dance: id, costume: role.costume, came_off: time.end }
    }
  }

  shortfalls
}

// A child who's dressed or dressing has to change again, and may have her whole time from now.
pub data SendingBack { dancer: Int, from: Int, has_time: Bool }

pub fn sent_back_by(evening: Evening, before: Show, order: [Int]) -> List<SendingBack> {
  var sent = List<SendingBack>()
  for dancer, child in evening.children {
    is_on_stage = before.calls().any(call => call.dancer == dancer and call.task is :go_on)
    if not child.is_here or is_on_stage { continue }

    was = evening.next_entrance(dancer, before.running_order(), before.stage()) else continue
    next = evening.next_entrance(dancer, order, before.stage()) else continue
    if (child.putting_on else child.wearing) == was.costume and next.costume != was.costume {
      has_time = next.due - evening.now >= evening.time_needed(dancer, next.costume)
      sent.push(SendingBack { dancer, from: was.costume, has_time })
    }
  }

  sent
}

// A child who has been sent back has to keep her time, or else as much of it as she had before.
fn hurries_someone_sent_back(evening: Evening, before: Show, order: [Int]) -> Bool {
  stage = before.stage()
  for dancer, child in evening.children {
    sent = child.sent_back else continue
    was = evening.next_entrance(dancer, before.running_order(), stage) else continue
    next = evening.next_entrance(dancer, order, stage) else panic("a dance is lost")
    if next.costume == sent.from and child.wearing == sent.from { continue }
    if next.costume == was.costume and next.due >= was.due { continue }
    if next.due - sent.at < evening.time_needed(dancer, next.costume) { return true }
  }

  false
}
