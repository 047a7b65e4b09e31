import ./late_show { ava, hoops, jig, swans, waltz, without_ava }
import ./shows { arrives, expected, open_show, trade }
import /src/samples { bea, cal, dance, pat, pinned, red, tutu }

test "a late child's dance is put back just far enough" {
  expect without_ava(1270).proposal()?.remedy == :swap(trade(swans, hoops))
  expect without_ava(1240).proposal()?.remedy == :swap(trade(swans, jig))
  expect without_ava(1106).proposal()?.remedy == :swap(trade(swans, jig))
  expect without_ava(1105).proposal()?.remedy == :announce(15)
}

test "a swap helps a late child even if it makes a later dance wait" {
  dances = [
    dance([(bea, red), (cal, red)]),
    dance([(ava, red)], 50),
    dance([], 30),
    pinned(dance([(bea, tutu), (cal, tutu)])),
  ]
  var show = open_show(dances, missing: [ava])
  show.report(0, :helper_checked_in(pat))
  show.report(0, expected(ava, 130))
  expect show.forecast().starts.map(start => Int(start.wait())) == [60, 0, 40]
  expect show.proposal()?.remedy == :swap(trade(1, 2))
  show.decide(0, :swap(trade(1, 2)))
  expect show.forecast().starts.map(start => Int(start.wait())) == [0, 30, 70]
}

test "a dance that has been postponed three times moves again only once she's expected" {
  var show = without_ava()
  for swap in [trade(swans, jig), trade(jig, swans), trade(swans, jig)] {
    show.decide(1010, :swap(swap))
  }

  // One that's refused doesn't count.
  expect show.decide(1010, :swap(trade(swans, jig))) fails :not_in_that_order
  expect show.proposal()?.remedy == :swap(trade(swans, waltz))

  show.decide(1010, :swap(trade(swans, hoops)))
  expect show.proposal() is none
  show.report(1010, expected(ava, 1450))
  expect show.proposal()?.remedy == :swap(trade(swans, waltz))
}

test "it also moves again if she's here, or is expected only after its deadline" {
  var show = without_ava()
  for _ in 0..3 {
    show.decide(1010, :swap(trade(swans, jig)))
    show.decide(1010, :swap(trade(jig, swans)))
  }

  expect show.proposal()?.remedy == :announce(60)
  show.report(1140, each(arrives(ava), expected(ava, 1300)))
  expect show.proposal()?.remedy is some(:swap(_))
}

test "two late children can have a swap and its undoing proposed, but only once each" {
  dances = [dance([]), dance([], 50), pinned(dance([(ava, red)])), dance([(bea, red)], 150)]
  var show = open_show(dances, missing: [ava, bea])
  show.decide(0, :excuse(bea))
  show.report(0, expected(bea, 100))
  show.report(0, expected(ava, 250))

  // Bringing Bea's dance forward trades a wait of 130 seconds for Ava for one of 30 for Bea.
  for swap in [trade(1, 3), trade(3, 1)] {
    expect show.proposal()?.remedy == :swap(swap)
    show.decide(0, :swap(swap))
  }

  expect show.proposal() is none
}
