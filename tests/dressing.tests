// Calls to dress, and who helps with each.
import ./shows { arrives, dress, dressed, go_on, line_up }
import ./studio {
  ava, bea, cape, cy, dance, gown, leotard, opened, pat, pinned, sam, studio, tails,
}

test "a child is called to change as she comes off, and gets her minimum even if she's quick" {
  var show = opened(studio([dance([ava]), dance([ava], cape)]))
  show.report(1160, :dance_ended(0))
  expect show.calls() == [dress(ava, 1, cape, due: 1190)]
  show.report(1180, dressed(ava, cape))
  show.report(1219, :tick)
  expect show.calls() == [line_up(ava, 1)]
  show.report(1220, :tick)
  expect show.calls() == [go_on(ava, 1)]
}

test "a helper dresses one child at a time, earliest dance first, until each is reported done" {
  var show = opened(studio([dance([bea], gown), dance([ava], gown)]), absent: [ava, bea])
  for dancer in [ava, bea] { show.report(1000, arrives(dancer)) }
  expect show.calls().is_empty()

  show.report(1010, :helper_checked_in(pat))
  show.report(1150, :tick)
  expect show.calls() == [dress(bea, 0, gown, due: 1100, helper: pat)]
  show.report(1160, dressed(bea, gown))
  expect show.calls() == [dress(ava, 1, gown, due: 1250, helper: pat), go_on(bea, 0)]
}

test "another helper takes over from one who leaves" {
  var show = opened(studio([dance([ava], gown)]), absent: [ava])
  for helper in [pat, sam] { show.report(1000, :helper_checked_in(helper)) }
  show.report(1000, arrives(ava))
  show.report(1020, :helper_left(pat))
  expect show.calls() == [dress(ava, 0, gown, due: 1110, helper: sam)]
}

test "a change can't be finished by a child who's on stage or isn't here" {
  var show = opened(studio([dance([ava])]))
  expect show.report(1000, dressed(ava, cape)) fails :still_dancing(0)
  expect show.report(1000, dressed(bea, cape)) fails :not_checked_in(1)
  expect show.report(1000, dressed(6, cape)) fails :no_such_dancer(6)
  expect show.report(1000, dressed(ava, 5)) fails :no_such_costume(5)
  expect show.report(1000, :helper_checked_in(2)) fails :no_such_helper(2)
  expect show.report(1000, :helper_left(-1)) fails :no_such_helper(-1)
}

test "a report or a check-in that has a lined-up child out of her costume is believed" {
  var show = opened(studio([pinned(dance([cy])), dance([ava], tails)]))
  if each(true, false) {
    show.report(1140, dressed(ava, leotard))
  } else {
    show.report(1130, :went_missing(ava))
    show.report(1140, arrives(ava))
  }

  expect show.calls().has(dress(ava, 1, tails, due: 1200))
  expect show.forecast().starts[0].at == 1200
}
