import ./shows { arrives, expected, restore, trade }
import ./studio { ava, bea, cy, dance, di, opened, pinned, studio }
import /backstage { Show }
import /src/events { Report }

const solo = 1
const jig = 2
const hoops = 3

// Opening has just gone on, and Solo could be swapped with Jig or Hoops.
fn with_ava_missing() -> Show {
  dances = [pinned(dance([cy])), dance([ava]), dance([bea]), dance([di]), pinned(dance([cy]))]
  opened(studio(dances, min_change: 120), absent: [ava])
}

test "a swap that was made and undone isn't proposed again, but the stage manager can make it" {
  var untouched = with_ava_missing()
  untouched.report(1010, expected(ava, 1240))
  expect untouched.proposal()?.remedy == :swap(trade(solo, jig))

  var show = with_ava_missing()
  show.decide(1010, :swap(trade(solo, jig)))
  show.decide(1010, :swap(trade(jig, solo)))
  show.report(1010, expected(ava, 1240))
  expect show.proposal()?.remedy == :swap(trade(solo, hoops))
  show.decide(1010, :swap(trade(solo, jig)))
}

test "whatever the trouble, an announcement is proposed once each swap that helps has been made" {
  (news, length) = each<(Report, u32)>((:tick, 60), (expected(ava, 1160), 70), (arrives(ava), 50))
  var show = with_ava_missing()
  show.report(1140, news)
  for other in [jig, hoops] {
    expect show.proposal()?.remedy is some(:swap(_))
    show.decide(1140, :swap(trade(solo, other)))

    // This leaves Ava the time to arrive, so that the swap can be undone.
    show.decide(1140, :announce(70))
    show.decide(1140, :swap(trade(other, solo)))
    show.decide(1140, :end_announcement)
  }

  expect show.proposal()?.remedy == :announce(length)
}

test "a swap's undoing may still be proposed, even if it was once refused" {
  var show = with_ava_missing()
  expect show.decide(1010, :swap(trade(jig, solo))) fails :not_in_that_order
  show.decide(1010, :swap(trade(solo, jig)))
  show.decide(1010, :cut(hoops))
  show.report(1020, arrives(ava))
  show.report(1020, :went_missing(bea))
  expect show.proposal()?.remedy == :swap(trade(jig, solo))
}

test "a swap stays declined when its dance is cut and restored" {
  dances = [pinned(dance([cy])), dance([ava]), dance([bea]), dance([di])]
  var show = opened(studio(dances), absent: [ava])
  show.report(1010, :tick)
  expect show.proposal()?.remedy == :swap(trade(solo, hoops))
  show.decide(1010, :decline(trade(solo, hoops)))
  show.decide(1020, :cut(solo))
  show.decide(1030, restore(solo, jig))
  expect show.proposal()?.remedy == :swap(trade(solo, jig))
}
