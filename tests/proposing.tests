import ./shows { arrives, dress, dressed, go_on, trade }
import ./studio {
  ava, bea, cape, cy, dance, gathered, gown, leotard, mixed_dance, opened, pat, pinned, studio,
  tutu,
}
import /backstage { Show, approval }
import /src/forecast { Trouble }
import /src/proposal { Proposal }
import /src/swaps { Swap }

test "nothing is proposed while everyone will be ready" {
  dances = [dance([ava]), dance([], length: 60), dance([ava], cape)]
  expect opened(studio(dances)).proposal() is none
  expect opened(studio([])).proposal() is none
}

test "a tight change gets the nearest swap, which waits for approval" {
  var show = opened(studio([dance([ava]), dance([ava], cape), dance([]), dance([])]))
  proposal = show.proposal() else panic("no proposal")
  expect proposal.trouble == Trouble { dance: 1, dancer: ava, cause: :changing(60) }
  expect proposal.remedy == :swap(trade(1, 2)) and show.running_order() == [0, 1, 2, 3]

  show.decide(1005, approval(proposal.remedy))
  expect show.running_order() == [0, 2, 1, 3] and show.proposal() is none
}

test "declining a swap brings up the next best, and at last an announcement" {
  var show = opened(studio([dance([ava]), dance([ava], cape), dance([]), dance([])]))
  expect show.decide(1000, :decline(trade(0, 2))) fails :not_upcoming(0)
  show.decide(1000, :decline(trade(1, 2)))
  expect show.proposal()?.remedy == :swap(trade(1, 3))
  show.decide(1000, :decline(trade(1, 3)))
  expect show.proposal()?.remedy == :announce(60)
  show.decide(1000, :announce(60))
  expect show.proposal() is none
}

test "a missing child's dance is put back three places, unless she turns up" {
  var show = opened(studio([dance([ava])] + List.filled(5, dance([bea]))), absent: [ava])
  expect show.proposal()?.remedy == :swap(trade(0, 3))

  var found = copy show
  found.report(1005, arrives(ava, leotard))
  expect found.proposal() is none

  show.decide(1005, :swap(trade(0, 3)))
  expect show.calls() == [go_on(bea, 3)]
}

test "a swap doesn't bring forward a dance that's pinned, or that isn't ready either" {
  dances = [dance([ava]), dance([]), pinned(dance([])), dance([bea])]
  expect opened(studio(dances), absent: [ava, bea]).proposal()?.remedy == :swap(trade(0, 1))
}

test "a pinned finale gets its changing time by moving the dance before it" {
  dances = [dance([]), dance([]), dance([ava]), pinned(dance([ava], cape))]
  expect opened(studio(dances)).proposal()?.remedy == :swap(trade(1, 2))
}

test "one child isn't helped by rushing another" {
  dances = [dance([bea]), dance([ava]), dance([bea], cape)]
  var show = opened(studio(dances), absent: [ava])
  expect show.proposal()?.remedy == :announce(60)

  // The announcement is long enough for Bea to change.
  show.decide(1000, :announce(60))
  expect show.proposal()?.remedy == :swap(trade(1, 2))
}

test "a queue for the helpers gets a swap too" {
  gowns = dance([ava, bea], gown)
  var show = opened(studio([dance([ava, bea]), dance([], length: 100), gowns, dance([])]))
  show.report(1000, :helper_checked_in(pat))
  expect show.proposal()?.remedy == :swap(trade(2, 3))
}

test "a short wait gets an announcement when its dance is next, and no swap" {
  var show = opened(studio([dance([ava]), dance([], length: 50), dance([ava], cape), dance([])]))
  expect show.proposal() is none
  show.report(1150, :dance_ended(0))
  expect show.proposal()?.remedy == :announce(15)
}

test "a long wait is covered by one short announcement at a time" {
  var show = opened(studio([dance([ava, cy]), dance([ava, cy], gown)]))
  show.report(1000, :helper_checked_in(pat))
  expect show.proposal()?.remedy == :announce(120)
  show.decide(1000, :announce(120))
  expect show.proposal() is none

  show.report(1150, :dance_ended(0))
  show.report(1240, dressed(ava, gown))
  show.report(1270, :tick)
  expect show.proposal()?.remedy == :announce(60)
}

test "trouble is dealt with once it's among the next three dances" {
  tight = [dance([ava]), dance([ava], cape), dance([])]
  var show = opened(studio(List.filled(3, dance([])) + tight))
  expect show.proposal() is none
  show.report(1150, :dance_ended(0))
  expect show.proposal()?.remedy == :swap(trade(4, 5))
}

test "a wait of 16 seconds is worth a swap, and one of 15 isn't" {
  var show = opened(studio([dance([ava]), dance([ava], cape), dance([])]))
  show.report(1150, :dance_ended(0))
  show.report(1194, dressed(ava, cape))
  expect show.proposal()?.remedy == :swap(trade(1, 2))
  show.report(1195, :tick)
  expect show.proposal()?.remedy == :announce(15)
}

test "a dance that has no helper is put back" {
  show = opened(studio([dance([ava]), dance([ava], gown), dance([])]))
  expect show.proposal()?.remedy == :swap(trade(1, 2))
}

test "the swap that leaves the stage empty least beats a nearer one" {
  show = opened(studio([dance([ava]), dance([ava], cape), dance([], length: 30), dance([])]))
  expect show.proposal()?.remedy == :swap(trade(1, 3))
}

test "of swaps that are as good, the nearest wins, and then the one that moves the troubled dance" {
  tight = [dance([ava]), dance([ava], cape)]
  var show = opened(studio([dance([]), dance([])] + tight + [dance([]), dance([])]))
  expect show.proposal()?.remedy == :swap(trade(3, 4))
  show.decide(1000, :decline(trade(3, 4)))
  expect show.proposal()?.remedy == :swap(trade(1, 2))
}

// It's allowed, so only the forecast can have ruled it out.
fn expect_passed_over(take show: Show, swap: Swap) {
  expect show.proposal()?.remedy == :announce(60)
  show.decide(1000, :swap(swap))
}

test "a swap that eases only a later wait isn't proposed for this one" {
  var show = opened(studio([
    dance([ava]),
    dance([], length: 20),
    pinned(dance([ava], cape, length: 20)),
    dance([bea], length: 20),
    pinned(dance([bea], cape)),
  ]))
  expect show.forecast().starts.map(start => Int(start.wait())) == [0, 40, 0, 60]
  expect show.proposal() is none
  show.decide(1000, :swap(trade(1, 3)))
  expect show.forecast().starts.map(start => Int(start.wait())) == [0, 40, 0, 0]
}

test "a swap that only moves the wait to a later dance isn't proposed" {
  var show = opened(studio([
    dance([ava, bea, cy]),
    dance([ava], cape, length: 50),
    dance([], length: 30),
    pinned(dance([bea, cy], gown)),
  ]))
  show.report(1000, :helper_checked_in(pat))
  expect_passed_over(show, trade(1, 2))
}

test "a swap isn't proposed if it would leave a later dance stuck" {
  // No helper is here to get Cy back into her gown.
  show = opened(studio([
    dance([ava]),
    mixed_dance([(ava, cape), (cy, gown)]),
    pinned(dance([])),
    dance([cy]),
  ]))
  expect_passed_over(show, trade(1, 3))
}

test "a swap is proposed if it also frees a later dance that's stuck" {
  show = opened(studio([
    mixed_dance([(ava, leotard), (cy, gown)]),
    mixed_dance([(ava, cape), (cy, leotard)]),
    pinned(dance([])),
    dance([cy], gown),
  ]))
  expect show.proposal()?.remedy == :swap(trade(1, 3))
}

test "a wait for a helper has no deadline, so announcements are proposed until one comes" {
  var recital = studio([pinned(dance([ava], tutu))])
  recital.costumes[tutu].needs_helper = true
  recital.helpers.truncate(1)
  var show = gathered(recital, absent: [ava])
  show.report(0, arrives(ava))
  show.decide(1000, :go)

  trouble = Trouble { dance: 0, dancer: ava, cause: :no_helper }
  for now in [u32(1000), 1120, 4600] {
    show.report(now, :tick)
    expect show.calls().is_empty()
      and show.proposal() == Proposal { trouble, remedy: :announce(60) }
  }

  show.report(4600, :helper_checked_in(pat))
  expect show.calls() == [dress(ava, 0, tutu, due: 4660, helper: pat)]
}
