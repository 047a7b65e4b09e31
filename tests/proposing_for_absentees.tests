import ./shows { arrives, expected, trade }
import ./studio { ava, bea, cape, cy, dance, gown, opened, pat, pinned, studio }
import ./without_ava { hoops, jig, swans, waltz, without_ava }

test "a late child's dance is put back just far enough" {
  expect without_ava(1270).proposal()?.remedy == :swap(trade(swans, hoops))
  expect without_ava(1240).proposal()?.remedy == :swap(trade(swans, jig))
  expect without_ava(1106).proposal()?.remedy == :swap(trade(swans, jig))
  expect without_ava(1105).proposal()?.remedy == :announce(15)
}

test "a swap helps a late child even if it makes a later dance wait" {
  dances = [
    dance([bea, cy]),
    dance([ava], cape, length: 50),
    dance([], length: 30),
    pinned(dance([bea, cy], gown)),
  ]
  var show = opened(studio(dances), absent: [ava])
  show.report(1000, :helper_checked_in(pat))
  show.report(1000, expected(ava, 1180))
  expect show.forecast().starts.map(start => Int(start.wait())) == [60, 0, 40]
  expect show.proposal()?.remedy == :swap(trade(1, 2))
  show.decide(1000, :swap(trade(1, 2)))
  expect show.forecast().starts.map(start => Int(start.wait())) == [0, 30, 70]
}

test "a dance that has been postponed three times moves again only once she's expected" {
  var show = without_ava()
  for swap in [trade(swans, jig), trade(jig, swans), trade(swans, jig)] {
    show.decide(1010, :swap(swap))
  }

  // One that's refused doesn't count.
  expect show.decide(1010, :swap(trade(swans, jig))) fails :not_in_that_order
  expect show.proposal()?.remedy == :swap(trade(swans, waltz))

  show.decide(1010, :swap(trade(swans, hoops)))
  expect show.proposal() is none
  show.report(1010, expected(ava, 1450))
  expect show.proposal()?.remedy == :swap(trade(swans, waltz))
}

test "it also moves again if she's here, or is expected only after its deadline" {
  var show = without_ava()
  for _ in 0..3 {
    show.decide(1010, :swap(trade(swans, jig)))
    show.decide(1010, :swap(trade(jig, swans)))
  }

  expect show.proposal()?.remedy == :announce(60)
  show.report(1140, each(arrives(ava), expected(ava, 1300)))
  expect show.proposal()?.remedy is some(:swap(_))
}

test "two late children can have a swap and its undoing proposed, but only once each" {
  dances = [
    dance([]),
    dance([], length: 50),
    pinned(dance([ava], cape, length: 100)),
    dance([bea], cape),
  ]
  var show = opened(studio(dances), absent: [ava, bea])
  show.decide(1000, :excuse(bea))
  show.report(1000, expected(bea, 1150))
  show.report(1000, expected(ava, 1300))

  // Bringing Bea's dance forward trades a wait of 130 seconds for Ava for one of 30 for Bea.
  for swap in [trade(1, 3), trade(3, 1)] {
    expect show.proposal()?.remedy == :swap(swap)
    show.decide(1000, :swap(swap))
  }

  expect show.proposal() is none
}
