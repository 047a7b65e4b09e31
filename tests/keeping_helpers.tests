// When a free helper is kept back for a quick change.
import ./shows { arrives, dress, go_on, play_out }
import ./studio {
  ava, bea, cape, cy, dance, gathered, gown, leotard, mixed_dance, opened, pat, pinned, sam, studio,
  tails, tutu,
}
import /backstage { Show }
import /src/recital { Seconds }

test "the last free helper is kept for a quick change, unless she'd be back in time" {
  var show = opened(studio([dance([ava]), dance([ava], gown), dance([bea], gown)]), absent: [bea])
  show.report(1000, :helper_checked_in(pat))

  var early = copy show
  early.report(1060, arrives(bea))
  expect early.calls() == [go_on(ava, 0), dress(bea, 2, gown, due: 1150, helper: pat)]

  show.report(1061, arrives(bea))
  expect show.calls() == [go_on(ava, 0)]
  show.report(1150, :dance_ended(0))
  expect show.calls() == [dress(ava, 1, gown, due: 1240, helper: pat)]
}

test "a helper isn't kept for a change that has time to spare" {
  dances = [dance([ava]), dance([cy], length: 200), dance([ava], gown), dance([bea], gown)]
  var show = opened(studio(dances), absent: [bea])
  show.report(1000, :helper_checked_in(pat))
  show.report(1140, arrives(bea))
  expect show.calls().has(dress(bea, 3, gown, due: 1230, helper: pat))
}

test "a helper isn't kept for a child who has gone home" {
  dances = [
    dance([cy], length: 10),
    dance([ava, cy], length: 10),
    mixed_dance([(ava, gown), (cy, leotard)]),
    dance([bea], gown),
  ]
  var show = opened(studio(dances), absent: [ava, bea])
  show.decide(1000, :excuse(ava))
  show.report(1000, :helper_checked_in(pat))
  show.report(1000, arrives(bea))
  expect show.calls().has(dress(bea, 3, gown, due: 1090, helper: pat))
}

test "a helper is kept from the last moment at which a change could begin" {
  dances = [dance([ava]), dance([]), dance([ava], gown), dance([bea], gown)]
  var show = opened(studio(dances), absent: [bea])
  show.report(1000, :helper_checked_in(pat))

  // Ava is due on at 1300, so she needs Pat at 1210.
  now = each(u32(1120), 1121)
  show.report(now, arrives(bea))
  expect show.calls().has(dress(bea, 3, gown, due: Int(now) + 90, helper: pat)) == (now == 1120)
}

test "a helper isn't kept for a change that needs none, or for a child who stays in her costume" {
  (first, second) = each((leotard, cape), (gown, gown))
  dances = [dance([ava], first), dance([ava], second), dance([bea], gown)]
  var show = opened(studio(dances), absent: [bea])
  show.report(1000, :helper_checked_in(pat))
  show.report(1140, arrives(bea))
  expect show.calls().has(dress(bea, 2, gown, due: 1230, helper: pat))
}

test "a helper isn't kept from one child for another in the same dance" {
  var show = opened(studio([dance([ava]), dance([ava, bea], gown)]), absent: [bea])
  show.report(1000, :helper_checked_in(pat))
  show.report(1140, arrives(bea))
  expect show.calls().has(dress(bea, 1, gown, due: 1230, helper: pat))
}

test "a helper isn't kept before the show opens" {
  dances = [dance([ava], length: 100), dance([ava], gown), dance([bea], gown)]
  var show = gathered(studio(dances), absent: [bea])
  show.report(0, :helper_checked_in(pat))
  show.report(0, arrives(bea))
  expect show.calls().has(dress(bea, 2, gown, due: 90, helper: pat))
}

test "one quick change keeps one helper back, and one who's busy doesn't count" {
  dances = [dance([ava]), dance([ava], gown), dance([bea, cy], gown)]
  var show = opened(studio(dances), absent: [bea, cy])
  for helper in [pat, sam] { show.report(1000, :helper_checked_in(helper)) }
  for dancer in [bea, cy] { show.report(1100, arrives(dancer)) }
  expect show.calls() == [go_on(ava, 0), dress(bea, 2, gown, due: 1190, helper: pat)]
}

test "a helper isn't kept back while the stage waits for a hold or a missing child" {
  dances = [dance([ava, cy], length: 80), dance([ava], gown), dance([bea], gown)]
  var show = if each(true, false) {
    gathered(studio(dances), absent: [bea])
  } else {
    opened(studio(dances), absent: [bea, cy])
  }

  show.report(1000, :helper_checked_in(pat))
  show.report(1000, arrives(bea))
  expect show.calls().has(dress(bea, 2, gown, due: 1090, helper: pat))
}

test "a helper is still kept while a dance finishes under a hold, or the stage waits for a change" {
  dances = [dance([ava, cy], cape, length: 50), dance([ava], gown), dance([bea], gown)]
  var show = opened(studio(dances), absent: [bea, cy])
  if each(true, false) {
    show.report(1000, arrives(cy, cape))
    show.decide(1000, :hold)
  } else {
    show.report(1000, arrives(cy))
  }

  show.report(1000, :helper_checked_in(pat))
  show.report(1000, arrives(bea))
  expect show.calls().all(call => call.dancer != bea)
}

// Pat is kept for Ava, who comes off at 1150, when Bea checks in at 1140. Each needs 100 seconds.
fn with_pat_kept() -> Show {
  var recital = studio([dance([ava]), dance([ava], tutu), dance([bea], tutu)].map(pinned))
  recital.costumes[tutu].dressing_time = 100
  recital.costumes[tutu].needs_helper = true

  var show = opened(recital, absent: [bea], helpers: [pat])
  show.report(1140, arrives(bea))
  show
}

test "approving an announcement doesn't give away the helper who's kept for a quick change" {
  var show = with_pat_kept()
  expect show.proposal()?.remedy == :announce(100)
  show.decide(1140, :announce(100))
  expect show.calls().all(call => call.dancer != bea)

  playing = play_out(show, from: 1140, is_approving: true)
  expect playing.starts == [1250, 1400] and playing.approved.is_empty()
}

test "an announcement frees her only if it's long enough for both changes" {
  length = each(u32(189), 190)
  var show = with_pat_kept()
  show.decide(1140, :announce(length))
  expect show.calls().any(call => call.dancer == bea) == (length == 190)
}

const solo = 3

// It's 1150, and Bea has just checked in. Tap waits for Ava until 1390, so Cy needs Pat at 1540.
fn with_tap_waiting(gown_time: Seconds, is_for_her_minimum: Bool = true) -> Show {
  dances = [dance([ava]), dance([ava, cy], tails), dance([cy], tutu), dance([bea], gown)]
  var recital = studio(dances.map(pinned))
  recital.costumes[tutu].needs_helper = true
  recital.costumes[gown].dressing_time = gown_time
  if is_for_her_minimum {
    recital.dancers[ava].min_change = 240
  } else {
    recital.costumes[tails].dressing_time = 240
  }

  var show = opened(recital, absent: [bea], helpers: [pat])
  show.report(1150, :dance_ended(0))
  show.report(1150, arrives(bea))
  show
}

test "a helper isn't kept for a change that the stage's waiting has put off" {
  show = with_tap_waiting(gown_time: 200, is_for_her_minimum: each(true, false))
  expect show.calls().has(dress(bea, solo, gown, due: 1350, helper: pat))
  expect play_out(show, from: 1150, is_approving: false).starts == [1390, 1600, 1750]
}

test "she's still kept if she wouldn't be back by then" {
  exact = with_tap_waiting(gown_time: 390)
  expect exact.calls().has(dress(bea, solo, gown, due: 1540, helper: pat))
  short = with_tap_waiting(gown_time: 391)
  expect short.calls().all(call => call.dancer != bea)
}
