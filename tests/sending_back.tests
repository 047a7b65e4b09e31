// Cuts and restores that send a dressed child back to change.
import ./shows { arrives, dress, restore, trade }
import ./studio { ava, bea, cy, dance, di, gathered, opened, pinned, studio, tails, tutu }
import /backstage { Show }
import /src/recital { Seconds }

const tap = 1
const jig = 2
const hoops = 3
const intermission = 4

// Ava is in her tutu when Tap is restored at 1070, and Bea goes missing from Jig at 1080.
fn with_tap_restored(avas_minimum: Seconds) -> Show {
  var recital = studio([
    pinned(dance([cy])),
    dance([ava], tails),
    dance([bea]),
    dance([di]),
    pinned(dance([], length: 900)),
    dance([ava], tutu),
  ])
  recital.dancers[ava].min_change = avas_minimum

  var show = gathered(recital, absent: [ava])
  show.decide(0, :cut(tap))
  show.report(0, arrives(ava, tutu))
  show.decide(1000, :go)
  show.decide(1070, restore(tap, intermission))
  expect show.calls().has(dress(ava, tap, tails, due: 1130))
  show.report(1080, :went_missing(bea))
  show
}

test "a swap can't take her time from a child whom a restore sent back" {
  var show = with_tap_restored(each(u32(240), 81))
  expect show.proposal()?.remedy == :swap(trade(jig, hoops))
  expect show.decide(1080, :swap(trade(jig, tap))) fails :too_little_changing_time
}

test "exactly her minimum is enough, counted from the restore" {
  var show = with_tap_restored(80)
  expect show.proposal()?.remedy == :swap(trade(jig, tap))
  show.decide(1080, :swap(trade(jig, tap)))
}

// Ava is in her tutu for Swans, which is dance 1. Hoops is dance 3, and her Tap is dance 4.
fn with_swans_next() -> Show {
  var recital = studio([
    pinned(dance([cy])),
    dance([ava], tutu),
    dance([bea]),
    dance([di]),
    dance([ava], tails),
  ])
  recital.dancers[ava].min_change = 240
  opened(recital)
}

test "a swap can't take her time from a child whom a cut sent back" {
  var short = with_swans_next(), exact = with_swans_next()
  short.decide(1061, :cut(1))
  expect short.decide(1080, :swap(trade(3, 4))) fails :too_little_changing_time
  exact.decide(1060, :cut(1))
  exact.decide(1080, :swap(trade(3, 4)))
}

test "a cut that leaves her no dance doesn't send her back, and nor does a restore that follows" {
  var show = with_swans_next()
  show.decide(1061, :cut(4))
  show.decide(1061, :cut(1))
  show.decide(1061, restore(4))
  show.decide(1080, :swap(trade(3, 4)))
}
