import ./shows { arrives, dressed, excuse_from, go_on, trade }
import ./studio { ava, bea, leotard }
import ./without_ava { hoops, jig, opening, solo, swans, without_ava }
import /backstage { Show }
import /src/child { Call }
import /src/forecast { Trouble }

fn on_stage(show: Show) -> List<Call> { show.calls().filter(call => call.task is :go_on) }

test "a child can be excused from a dance only if she's absent, and it's a coming one of hers" {
  var show = without_ava(1100)
  expect show.decide(1010, excuse_from(bea, swans)) fails :already_here(1)
  expect show.decide(1010, excuse_from(ava, jig)) fails :not_in_cast(0)
  expect show.decide(1010, excuse_from(6, swans)) fails :no_such_dancer(6)

  show.decide(1010, :cut(solo))
  expect show.decide(1010, excuse_from(ava, each(opening, solo, 7, -1))) fails :not_upcoming(_)

  show.decide(1010, :excuse(ava))
  show.decide(1010, excuse_from(ava, swans))
}

test "a child who's excused from one dance, once or twice, still holds up her others" {
  var show = without_ava()
  for _ in 0..each(1, 2) { show.decide(1010, excuse_from(ava, swans)) }
  show.report(1150, :dance_ended(opening))
  expect on_stage(show) == [go_on(bea, swans)]
  expect show.forecast().stuck == Trouble { dance: solo, dancer: ava, cause: :missing }
}

test "if she checks in first, the dance waits for her after all" {
  var show = without_ava()
  show.decide(1010, excuse_from(ava, swans))
  show.report(1140, arrives(ava))
  show.report(1150, :dance_ended(opening))
  expect on_stage(show).is_empty()
  show.report(1200, dressed(ava, leotard))
  expect on_stage(show) == [go_on(ava, swans), go_on(bea, swans)]
}

test "being reported missing doesn't end her excuse, or bring back one that a check-in ended" {
  var show = without_ava()
  show.decide(1010, excuse_from(ava, swans))
  has_checked_in = each(true, false)
  if has_checked_in { show.report(1020, arrives(ava)) }
  show.report(1030, :went_missing(ava))
  show.report(1150, :dance_ended(opening))
  expect on_stage(show).is_empty() == has_checked_in
}

test "her excuse follows the dance when it moves" {
  var show = without_ava()
  show.decide(1010, excuse_from(ava, swans))
  show.decide(1010, :swap(trade(swans, hoops)))
  show.report(1150, :dance_ended(opening))
  show.report(1300, :dance_ended(hoops))
  show.report(1450, :dance_ended(jig))
  expect on_stage(show) == [go_on(bea, swans)]
}

test "a dance doesn't go on if its whole cast is excused, one way or the other" {
  var show = without_ava()
  show.decide(1010, excuse_from(ava, swans))
  show.decide(1010, :excuse(bea))
  show.report(1150, :dance_ended(opening))
  expect show.stage().activity is :empty
  show.report(1160, arrives(bea, leotard))
  expect on_stage(show) == [go_on(bea, swans)]
}
