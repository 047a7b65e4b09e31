// Swaps that leave the dance at which the forecast stops in its place.
import ./shows { arrives, expected, play_out, trade }
import ./studio {
  ava, bea, cy, dance, di, gathered, gown, leotard, mixed_dance, opened, pat, pinned, studio, tails,
  tutu,
}
import /src/roster { Absence }

test "a swap isn't proposed just to empty the stage until a late child's deadline has moved" {
  var recital = studio([
    pinned(dance([cy])),
    dance([di], length: 240),
    dance([bea], tutu),
    pinned(dance([ava, cy])),
  ])
  recital.costumes[tutu].dressing_time = 240

  var show = opened(recital, absent: [ava, bea])
  show.report(1140, arrives(bea))
  show.report(1140, expected(ava, each(u32(1661), 1890)))
  expect show.proposal() is none

  playing = play_out(show, from: 1140, is_approving: true)
  expect playing.approved == [(1390, :excuse_from(Absence { dancer: ava, dance: 3 }))]
  expect playing.starts == [1150, 1390, 1540]
}

test "a swap is proposed if it gets the forecast past a pinned dance, and adds no waiting" {
  recital =
    studio([pinned(dance([cy])), dance([di]), pinned(dance([ava, cy])), dance([bea], length: 240)])
  var show = opened(recital, absent: [ava])
  show.report(1010, expected(ava, 1450))
  expect show.proposal()?.remedy == :swap(trade(1, 3))
}

test "a swap for an earlier wait can't add waiting before a stopped dance either" {
  var recital = studio([
    pinned(dance([cy])),
    dance([cy], tails),
    dance([bea], tutu),
    dance([di], length: 60),
    pinned(dance([ava])),
  ])
  recital.costumes[tutu].dressing_time = 360

  var show = opened(recital, absent: [ava, bea])
  show.report(1000, arrives(bea))
  show.report(1000, expected(ava, 1700))
  expect show.proposal()?.remedy == :announce(60)

  // This gets past Ava's dance only by trading Cy's 60 seconds for 150 of waiting for Bea.
  show.decide(1000, :swap(trade(1, 3)))
  expect show.forecast().starts.map(start => Int(start.wait())) == [0, 150, 0, 100]
}

test "during a hold, a swap is judged with the calls that it would bring about" {
  var recital = studio([
    pinned(dance([cy], length: 100)),
    pinned(dance([cy], tutu, length: 300)),
    mixed_dance([(bea, leotard), (di, tails)]),
    pinned(dance([], length: 100)),
    pinned(dance([], length: 100)),
    dance([bea], gown),
    pinned(dance([ava])),
  ])
  recital.costumes[tutu].needs_helper = true
  recital.costumes[gown].dressing_time = 200
  recital.costumes[tails].dressing_time = 480

  var show = gathered(recital, absent: [ava, di], helpers: [pat])
  show.report(0, arrives(di))
  expect show.forecast().starts.sum(start => Int(start.wait())) == 80
  expect show.proposal() is none

  // No helper is kept during a hold, so Pat would be with Bea when Cy came off.
  show.decide(0, :swap(trade(2, 5)))
  expect show.forecast().starts.sum(start => Int(start.wait())) == 160
}
