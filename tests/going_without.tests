import ./shows { arrives, dress, excuse_from, expected, go_on }
import ./studio { ava, bea, cy, dance, di, leotard, opened, pinned, studio }
import ./without_ava { finale, opening, solo, swans, without_ava }
import /backstage { Show, approval }
import /src/forecast { Trouble }
import /src/proposal { Proposal, Remedy }
import /src/recital { Seconds }
import /src/roster { Absence }

fn excusing(dancer: Int, from: Int) -> Proposal {
  Proposal {
    trouble: Trouble { dance: from, dancer, cause: :missing },
    remedy: :excuse_from(Absence { dancer, dance: from }),
  }
}

fn remedy_at(edit show: Show, now: Seconds) -> Remedy {
  show.report(now, :tick)
  show.proposal()?.remedy else panic("no proposal")
}

test "at the deadline it proposes to go on without her, and waits for approval" {
  var show = without_ava(each(none, some(u32(2000))), only: swans)
  show.report(1150, :dance_ended(opening))
  expect remedy_at(edit show, 1269) == :announce(60)

  remedy = remedy_at(edit show, 1270)
  expect show.proposal() == excusing(ava, swans) and show.stage().activity is :empty
  show.decide(1270, approval(remedy))
  expect show.calls() == [go_on(bea, swans)]
}

test "a hold puts that off" {
  var show = without_ava(only: swans)
  show.report(1150, :dance_ended(opening))
  show.decide(1160, :hold)

  var still_held = copy show
  expect remedy_at(edit still_held, 5000) == :announce(60)

  show.decide(1200, :go)
  expect remedy_at(edit show, 1319) == :announce(60)
  expect remedy_at(edit show, 1320) == excusing(ava, swans).remedy
}

test "an announcement is heard out, and a swap comes first" {
  var announcing = without_ava(only: swans)
  announcing.report(1150, :dance_ended(opening))
  announcing.decide(1269, :announce(60))
  announcing.report(1328, :tick)
  expect announcing.proposal() is none
  expect remedy_at(edit announcing, 1329) == excusing(ava, swans).remedy

  var swappable = without_ava()
  swappable.report(1150, :dance_ended(opening))
  expect remedy_at(edit swappable, 1270) is :swap(_)
}

test "a pinned dance doesn't wait for a child who's expected after its deadline" {
  expect without_ava(1271, only: finale).proposal() == excusing(ava, finale)
  expect without_ava(1270, only: finale).proposal()?.remedy == :announce(120)
  expect without_ava(only: finale).proposal()?.remedy == :announce(60)
}

test "children are excused one at a time, in the cast's order, as the rule reaches each" {
  cast = [cy, ava, bea, di]
  var show = opened(studio([pinned(dance(cast))]), absent: [ava, bea, cy])
  show.report(1000, expected(bea, 1121))
  expect show.forecast().stuck?.dancer == cy and show.proposal() == excusing(bea, 0)
  show.decide(1000, excuse_from(bea, 0))
  expect remedy_at(edit show, 1119) == :announce(60)

  for dancer in [cy, ava] {
    expect remedy_at(edit show, 1120) == excusing(dancer, 0).remedy
    show.decide(1120, excuse_from(dancer, 0))
  }

  expect show.calls() == [go_on(di, 0)]
}

test "a dance with nobody to dance it is cut at the deadline, if that's approved" {
  var show = without_ava(each(none, some(u32(1571))), only: solo)
  show.decide(1010, each(:go, :excuse(ava), excuse_from(ava, solo)))
  show.report(1150, :dance_ended(opening))
  expect remedy_at(edit show, 1269) == :announce(60)
  expect remedy_at(edit show, 1270) == :cut(solo) and show.running_order() == [opening, solo]
  show.decide(1270, approval(:cut(solo)))
  expect show.stage().is_over
}

test "it isn't cut while one of its cast is expected within 300 seconds" {
  var show = without_ava(1570, only: solo)
  show.decide(1010, each(:go, :excuse(ava), excuse_from(ava, solo)))
  show.report(1150, :dance_ended(opening))
  expect remedy_at(edit show, 1270) == :announce(60)
  expect remedy_at(edit show, 1569) == :announce(60)
  expect remedy_at(edit show, 1570) == :cut(solo)
  show.report(1570, expected(ava, 1870))
  expect remedy_at(edit show, 1570) == :announce(60)
}

test "a proposed cut is still accepted once the child has walked in" {
  var show = opened(studio([pinned(dance([cy])), dance([ava]), pinned(dance([cy]))]), absent: [ava])
  show.report(1150, :dance_ended(0))
  remedy = remedy_at(edit show, 1270)
  expect remedy == :cut(1)

  show.report(1271, arrives(ava))
  expect show.calls().has(dress(ava, 1, leotard, due: 1331))
  show.decide(1272, approval(remedy))
  expect show.calls() == [go_on(cy, 2)]
}
