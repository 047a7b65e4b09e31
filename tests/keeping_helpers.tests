// The last moment at which a quick change could begin, which is when its helper has to be free.
import ./shows { arrives, dress, play_out }
import ./studio { ava, bea, cy, dance, gown, opened, pat, pinned, studio, tails, tutu }
import /backstage { Show }
import /src/recital { Seconds }

// Pat is kept for Ava, who comes off at 1150, when Bea checks in at 1140. Each needs 100 seconds.
fn with_pat_kept() -> Show {
  var recital = studio([dance([ava]), dance([ava], tutu), dance([bea], tutu)].map(pinned))
  recital.costumes[tutu].dressing_time = 100
  recital.costumes[tutu].needs_helper = true

  var show = opened(recital, absent: [bea], helpers: [pat])
  show.report(1140, arrives(bea))
  show
}

test "approving an announcement doesn't give away the helper who's kept for a quick change" {
  var show = with_pat_kept()
  expect show.proposal()?.remedy == :announce(100)
  show.decide(1140, :announce(100))
  expect show.calls().all(call => call.dancer != bea)

  playing = play_out(show, from: 1140, is_approving: true)
  expect playing.starts == [1250, 1400] and playing.approved.is_empty()
}

test "an announcement frees her only if it's long enough for both changes" {
  length = each(u32(189), 190)
  var show = with_pat_kept()
  show.decide(1140, :announce(length))
  expect show.calls().any(call => call.dancer == bea) == (length == 190)
}

const solo = 3

// It's 1150, and Bea has just checked in. Tap waits for Ava until 1390, so Cy needs Pat at 1540.
fn with_tap_waiting(gown_time: Seconds, is_for_her_minimum: Bool = true) -> Show {
  dances = [dance([ava]), dance([ava, cy], tails), dance([cy], tutu), dance([bea], gown)]
  var recital = studio(dances.map(pinned))
  recital.costumes[tutu].needs_helper = true
  recital.costumes[gown].dressing_time = gown_time
  if is_for_her_minimum {
    recital.dancers[ava].min_change = 240
  } else {
    recital.costumes[tails].dressing_time = 240
  }

  var show = opened(recital, absent: [bea], helpers: [pat])
  show.report(1150, :dance_ended(0))
  show.report(1150, arrives(bea))
  show
}

test "a helper isn't kept for a change that the stage's waiting has put off" {
  show = with_tap_waiting(gown_time: 200, is_for_her_minimum: each(true, false))
  expect show.calls().has(dress(bea, solo, gown, due: 1350, helper: pat))
  expect play_out(show, from: 1150, is_approving: false).starts == [1390, 1600, 1750]
}

test "she's still kept if she wouldn't be back by then" {
  exact = with_tap_waiting(gown_time: 390)
  expect exact.calls().has(dress(bea, solo, gown, due: 1540, helper: pat))
  short = with_tap_waiting(gown_time: 391)
  expect short.calls().all(call => call.dancer != bea)
}
