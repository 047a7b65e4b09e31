import ./shows { arrives, dress, excuse_from, go_on, line_up, restore, trade }
import ./studio { ava, bea, cape, cy, dance, di, leotard, opened, pinned, studio }
import /backstage { Show }
import /src/forecast { Trouble }
import /src/refusal { Refusal }

const opening = 0
const solo = 1
const jig = 2
const hoops = 3
const finale = 4

// It's 1000, Opening has just gone on, and Ava is missing from Solo.
fn with_solo_next() -> Show {
  dances = [pinned(dance([cy])), dance([ava]), dance([bea]), dance([di]), pinned(dance([cy]))]
  opened(studio(dances, min_change: 120), absent: [ava])
}

fn with_solo_cut() -> Show {
  var show = with_solo_next()
  show.decide(1010, :cut(solo))
  show
}

fn forecast_times(show: Show) -> List<(Int, Int)> {
  show.forecast().starts.map(start => (start.dance, Int(start.at)))
}

test "a late child is called to dress once her dance is restored, and the forecast has it" {
  var show = with_solo_cut()
  show.report(1020, arrives(ava))
  expect show.calls().all(call => call.dancer != ava)

  show.decide(1030, restore(solo, finale))
  expect show.running_order() == [opening, jig, hoops, solo, finale]
  expect show.calls().has(dress(ava, solo, leotard, due: 1090))
  expect forecast_times(show) == [(jig, 1150), (hoops, 1300), (solo, 1450), (finale, 1600)]
}

test "a dance that's restored as the next changes who lines up, and waits for the stage" {
  var show = with_solo_cut()
  show.report(1020, arrives(ava, leotard))
  expect show.calls().has(line_up(di, hoops))

  stage = show.stage()
  show.decide(1030, restore(solo, jig))
  expect show.stage() == stage
  expect show.calls() == [line_up(ava, solo), line_up(bea, jig), go_on(cy, opening)]
  show.report(1150, :dance_ended(opening))
  expect show.calls().has(go_on(ava, solo))
}

test "a dance can be restored last when the show is over, and goes on at once" {
  var show = with_solo_cut()
  for at, ended in [opening, jig, hoops, finale] {
    show.report(u32(1150 + 150 * at), :dance_ended(ended))
  }

  show.report(1610, arrives(ava, leotard))
  expect show.stage().is_over

  show.decide(1620, restore(solo))
  expect show.running_order() == [opening, jig, hoops, finale, solo]
  expect show.calls() == [go_on(ava, solo)] and not show.stage().is_over
  show.report(1800, :tick)
  expect not show.stage().is_over
  show.report(1800, :dance_ended(solo))
  expect show.stage().is_over
}

test "a dance can be restored while its child is missing, and cut and restored again" {
  var show = with_solo_cut()
  show.decide(1030, restore(solo, hoops))
  expect forecast_times(show) == [(jig, 1150)]
  expect show.forecast().stuck == Trouble { dance: solo, dancer: ava, cause: :missing }
  expect show.proposal()?.remedy == :swap(trade(solo, hoops))

  show.decide(1040, :cut(solo))
  show.decide(1050, restore(solo))
  expect show.running_order() == [opening, jig, hoops, finale, solo]
}

test "a restore that can't be made is refused with its reason, and changes nothing" {
  (decision, reason) = each(
    (restore(5, jig), Refusal.no_such_dance(5)),
    (restore(-1, opening), Refusal.no_such_dance(-1)),
    (restore(solo, opening), Refusal.not_upcoming(opening)),
    (restore(solo, solo), Refusal.not_upcoming(solo)),
    (restore(solo, 5), Refusal.not_upcoming(5)),
    (restore(opening), Refusal.not_cut(opening)),
    (restore(hoops, jig), Refusal.not_cut(hoops)),
    (restore(hoops, opening), Refusal.not_cut(hoops)),
  )
  var show = with_solo_cut(), refusal: Refusal? = none
  show.decide(1030, decision) catch given { refusal = given }
  expect refusal == reason and show == with_solo_cut()
}

test "a dance that went on without a child can't be restored, or it'd be in the order twice" {
  var show = opened(studio([dance([ava, bea])]), absent: [ava])
  show.decide(1000, excuse_from(ava, 0))
  show.report(1150, :dance_ended(0))
  show.report(1160, arrives(ava, leotard))
  expect show.decide(1160, restore(0)) fails :not_cut(0)
}

test "a restored dance waits for an announcement or a hold" {
  var show = with_solo_cut()
  show.report(1020, arrives(ava, leotard))
  show.decide(1020, each(:announce(60), :hold))
  show.report(1150, :dance_ended(opening))

  stage = show.stage()
  show.decide(1160, restore(solo, jig))
  expect show.stage() == stage and show.calls().has(line_up(ava, solo))
}

test "a restore may leave too little changing time, and the stage then waits" {
  var show = opened(studio([dance([ava]), dance([]), dance([ava], cape)]))
  show.decide(1000, :cut(2))
  show.decide(1000, restore(2, 1))
  show.report(1150, :dance_ended(0))
  expect show.calls() == [dress(ava, 2, cape, due: 1180)]
  expect forecast_times(show) == [(2, 1210), (1, 1360)]
}

test "a restored dance keeps its pin" {
  var show = with_solo_next()
  show.decide(1010, :cut(finale))
  show.decide(1020, restore(finale, hoops))
  expect show.decide(1020, :swap(trade(finale, hoops))) fails :pinned(4)
}

test "a restored dance keeps its excuses, unless the child checked in while it was cut" {
  has_checked_in = each(false, true)
  var show = opened(studio([dance([]), dance([ava, bea])]), absent: [ava])
  show.decide(1000, excuse_from(ava, 1))
  show.decide(1000, :cut(1))
  if has_checked_in { show.report(1060, arrives(ava)) }
  show.report(1070, :went_missing(ava))
  show.report(1150, :dance_ended(0))
  show.decide(1160, restore(1))
  expect show.calls() == [if has_checked_in { line_up(bea, 1) } else { go_on(bea, 1) }]
}

test "a restored dance keeps its count of postponements" {
  postponements = each(2, 3)
  var show = with_solo_next()
  for _ in 0..postponements {
    show.decide(1010, :swap(trade(solo, hoops)))
    show.decide(1010, :swap(trade(hoops, solo)))
  }

  show.decide(1010, :cut(solo))
  show.decide(1020, restore(solo, jig))
  expect show.proposal()?.remedy
    == if postponements < 3 { :swap(trade(solo, jig)) } else { :announce(60) }
}

test "a restore doesn't start the deadline's 120 seconds again" {
  var show = opened(studio([dance([]), dance([ava])]), absent: [ava])
  show.decide(1000, :cut(1))
  show.report(1150, :dance_ended(0))
  show.decide(1269, restore(1))
  expect show.proposal()?.remedy == :announce(60)
  show.report(1270, :tick)
  expect show.proposal()?.remedy == :cut(1)
}
