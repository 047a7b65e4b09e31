// What's needed to prove that playing forward comes to an end. A change may take no time, so the
// clock alone doesn't show it.
part of forecast

// The clock hasn't gone back, or passed a change that should have been finished.
spec fn has_nothing_overdue(floor: Floor, present: Time, now: Int) -> Bool {
  present <= now and every child in floor.roster.children {
    if child.change() is some(change) { expected_finish(change, present) >= now }
  }
}

spec fn has_something_due(floor: Floor, present: Time) -> Bool {
  (floor.stage.activity is :dance(on) and on.due <= floor.now)
    or any child in floor.roster.children {
      child.change() is some(change) and expected_finish(change, present) <= floor.now
    }
}

// Each child is as she was, or has arrived and has no call yet.
spec fn only_checks_in(before: Roster, after: Roster) -> Bool {
  after.has_same_people_as(before) and every dancer, child in after.children {
    child == before.children[dancer]
      or (child.status is :waiting and not before.children[dancer].is_here())
  }
}

proof fn fewer_are_undressed(before: Floor, after: Floor, recital: Recital) {
  require every dancer in 0..recital.dancers.size {
    if is_undressed(after, recital, dancer) { is_undressed(before, recital, dancer) }
  }

  claim undressed_count(after, recital) <= undressed_count(before, recital)
  claim if any dancer in 0..recital.dancers.size {
    is_undressed(before, recital, dancer) and not is_undressed(after, recital, dancer)
  } {
    undressed_count(after, recital) < undressed_count(before, recital)
  }
}

spec fn is_undressed(floor: Floor, recital: Recital, dancer: DancerId) -> Bool {
  floor.stage.started() <= floor.order.dances.size
    and floor.roster.children.get(dancer) is some(child)
    and not is_dressed_for_next(child, dancer, recital, floor.order.dances[floor.stage.started()..])
}

spec fn undressed_count(floor: Floor, recital: Recital) -> Int {
  range_list(0, recital.dancers.size).count(dancer => is_undressed(floor, recital, dancer))
}
