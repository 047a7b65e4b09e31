import ./shows { arrives, dressed, go_on, open_show, trade }
import /backstage { Show, approval }
import /src/forecast { Trouble }
import /src/samples { ava, bea, blue, cal, dance, pat, pinned, red, tutu }
import /src/swaps { Swap }

test "nothing is proposed while everyone will be ready" {
  expect open_show([dance([(ava, red)]), dance([], 60), dance([(ava, blue)])]).proposal() is none
  expect open_show([]).proposal() is none
}

test "a tight change gets the nearest swap, which waits for approval" {
  var show = open_show([dance([(ava, red)]), dance([(ava, blue)]), dance([]), dance([])])
  proposal = show.proposal() else panic("no proposal")
  expect proposal.trouble == Trouble { dance: 1, dancer: ava, cause: :changing(60) }
  expect proposal.remedy == :swap(trade(1, 2)) and show.running_order() == [0, 1, 2, 3]

  show.decide(5, approval(proposal.remedy))
  expect show.running_order() == [0, 2, 1, 3] and show.proposal() is none
}

test "declining a swap brings up the next best, and at last an announcement" {
  var show = open_show([dance([(ava, red)]), dance([(ava, blue)]), dance([]), dance([])])
  expect show.decide(0, :decline(trade(0, 2))) fails :not_upcoming(0)
  show.decide(0, :decline(trade(1, 2)))
  expect show.proposal()?.remedy == :swap(trade(1, 3))
  show.decide(0, :decline(trade(1, 3)))
  expect show.proposal()?.remedy == :announce(60)
  show.decide(0, :announce(60))
  expect show.proposal() is none
}

test "a missing child's dance is put back three places, unless she turns up" {
  var show = open_show([dance([(ava, red)])] + List.filled(5, dance([(bea, red)])), missing: [ava])
  expect show.proposal()?.remedy == :swap(trade(0, 3))

  var found = copy show
  found.report(5, arrives(ava, red))
  expect found.proposal() is none

  show.decide(5, :swap(trade(0, 3)))
  expect show.calls() == [go_on(bea, 3)]
}

test "a swap doesn't bring forward a dance that's pinned, or that isn't ready either" {
  dances = [dance([(ava, red)]), dance([]), pinned(dance([])), dance([(bea, red)])]
  expect open_show(dances, missing: [ava, bea]).proposal()?.remedy == :swap(trade(0, 1))
}

test "a pinned finale gets its changing time by moving the dance before it" {
  dances = [dance([]), dance([]), dance([(ava, red)]), pinned(dance([(ava, blue)]))]
  expect open_show(dances).proposal()?.remedy == :swap(trade(1, 2))
}

test "one child isn't helped by rushing another" {
  dances = [dance([(bea, red)]), dance([(ava, red)]), dance([(bea, blue)])]
  var show = open_show(dances, missing: [ava])
  expect show.proposal()?.remedy == :announce(60)

  // The announcement is long enough for Bea to change.
  show.decide(0, :announce(60))
  expect show.proposal()?.remedy == :swap(trade(1, 2))
}

test "a queue for the helpers gets a swap too" {
  tutus = dance([(ava, tutu), (bea, tutu)])
  var show = open_show([dance([(ava, red), (bea, red)]), dance([]), tutus, dance([])])
  show.report(0, :helper_checked_in(pat))
  expect show.proposal()?.remedy == :swap(trade(2, 3))
}

test "a short wait gets an announcement when its dance is next, and no swap" {
  var show = open_show([dance([(ava, red)]), dance([], 50), dance([(ava, blue)]), dance([])])
  expect show.proposal() is none
  show.report(100, :dance_ended(0))
  expect show.proposal()?.remedy == :announce(15)
}

test "a long wait is covered by one short announcement at a time" {
  var show = open_show([dance([(ava, red), (cal, red)]), dance([(ava, tutu), (cal, tutu)])])
  show.report(0, :helper_checked_in(pat))
  expect show.proposal()?.remedy == :announce(120)
  show.decide(0, :announce(120))
  expect show.proposal() is none

  show.report(100, :dance_ended(0))
  show.report(190, dressed(ava, tutu))
  show.report(220, :tick)
  expect show.proposal()?.remedy == :announce(60)
}

test "trouble is dealt with once it's among the next three dances" {
  tight = [dance([(ava, red)]), dance([(ava, blue)]), dance([])]
  var show = open_show(List.filled(3, dance([])) + tight)
  expect show.proposal() is none
  show.report(100, :dance_ended(0))
  expect show.proposal()?.remedy == :swap(trade(4, 5))
}

test "a wait of 16 seconds is worth a swap, and one of 15 isn't" {
  var show = open_show([dance([(ava, red)]), dance([(ava, blue)]), dance([])])
  show.report(100, :dance_ended(0))
  show.report(144, dressed(ava, blue))
  expect show.proposal()?.remedy == :swap(trade(1, 2))
  show.report(145, :tick)
  expect show.proposal()?.remedy == :announce(15)
}

test "a dance that has no helper is put back" {
  show = open_show([dance([(ava, red)]), dance([(ava, tutu)]), dance([])])
  expect show.proposal()?.remedy == :swap(trade(1, 2))
}

test "the swap that leaves the stage empty least beats a nearer one" {
  show = open_show([dance([(ava, red)]), dance([(ava, blue)]), dance([], 30), dance([])])
  expect show.proposal()?.remedy == :swap(trade(1, 3))
}

test "of swaps that are as good, the nearest wins, and then the one that moves the troubled dance" {
  tight = [dance([(ava, red)]), dance([(ava, blue)])]
  var show = open_show([dance([]), dance([])] + tight + [dance([]), dance([])])
  expect show.proposal()?.remedy == :swap(trade(3, 4))
  show.decide(0, :decline(trade(3, 4)))
  expect show.proposal()?.remedy == :swap(trade(1, 2))
}

// It's allowed, so only the forecast can have ruled it out.
fn expect_passed_over(take show: Show, swap: Swap) {
  expect show.proposal()?.remedy == :announce(60)
  show.decide(0, :swap(swap))
}

test "a swap that eases only a later wait isn't proposed for this one" {
  var show = open_show([
    dance([(ava, red)]),
    dance([], 20),
    pinned(dance([(ava, blue)], 20)),
    dance([(bea, red)], 20),
    pinned(dance([(bea, blue)])),
  ])
  expect show.forecast().starts.map(start => Int(start.wait())) == [0, 40, 0, 60]
  expect show.proposal() is none
  show.decide(0, :swap(trade(1, 3)))
  expect show.forecast().starts.map(start => Int(start.wait())) == [0, 40, 0, 0]
}

test "a swap that only moves the wait to a later dance isn't proposed" {
  var show = open_show([
    dance([(ava, red), (bea, red), (cal, red)]),
    dance([(ava, blue)], 50),
    dance([], 30),
    pinned(dance([(bea, tutu), (cal, tutu)])),
  ])
  show.report(0, :helper_checked_in(pat))
  expect_passed_over(show, trade(1, 2))
}

test "a swap isn't proposed if it would leave a later dance stuck" {
  // No helper is here to get Cal back into her tutu.
  show = open_show([
    dance([(ava, red)]),
    dance([(ava, blue), (cal, tutu)]),
    pinned(dance([])),
    dance([(cal, red)]),
  ])
  expect_passed_over(show, trade(1, 3))
}

test "a swap is proposed if it also frees a later dance that's stuck" {
  show = open_show([
    dance([(ava, red), (cal, tutu)]),
    dance([(ava, blue), (cal, red)]),
    pinned(dance([])),
    dance([(cal, tutu)]),
  ])
  expect show.proposal()?.remedy == :swap(trade(1, 3))
}
