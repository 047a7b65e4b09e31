// Swaps, cuts and restores that send a child back to change when she's already dressed or dressing,
// and the time that later swaps have to leave her.
import ./shows { arrives, dress, dressed, go_on, line_up, restore, trade }
import ./studio {
  ava, bea, cape, cy, dance, di, ed, flo, gathered, leotard, mixed_dance, opened, pinned, studio,
  tails, tutu,
}
import /backstage { Show }
import /src/forecast { Trouble }
import /src/proposal { Proposal }
import /src/recital { Dance, Recital, Seconds }

const opening = pinned(dance([cy]))
const swans = dance([ava, bea], tutu)
const hoops = pinned(dance([di]))
const stars = pinned(dance([ed]))
const tap = dance([ava], tails)
const jig = dance([flo])

const printed_order: List<Dance> = [opening, swans, hoops, stars, tap]
const tap_for_swans = trade(1, 4)

// The children need 240 seconds to change, which is longer than a dance.
fn slow_changers(
  dances: [Dance] = printed_order,
  avas_minimum: Seconds = 240,
  tails_time: Seconds = 60,
) -> Recital {
  var recital = studio(dances, min_change: 240)
  recital.dancers[ava].min_change = avas_minimum
  recital.costumes[tails].dressing_time = tails_time
  recital
}

// Bea goes missing at 1080, 70 seconds before Swans is due on.
fn without_bea(recital: Recital) -> Show {
  var show = opened(recital)
  show.report(1080, :went_missing(bea))
  show
}

test "a swap that would rush a dressed child gives way to an announcement" {
  var show = without_bea(slow_changers())
  trouble = Trouble { dance: 1, dancer: bea, cause: :missing }
  expect show.proposal() == Proposal { trouble, remedy: :announce(60) }
  expect show.decide(1080, :swap(tap_for_swans)) fails :too_little_changing_time
  expect show.calls().has(line_up(ava, 1))
}

test "exactly her minimum is enough, counted from the approval" {
  var show = without_bea(slow_changers(avas_minimum: 70))
  expect show.proposal()?.remedy == :swap(tap_for_swans)

  var late = copy show
  expect late.decide(1081, :swap(tap_for_swans)) fails :too_little_changing_time

  show.decide(1080, :swap(tap_for_swans))
  expect show.calls().has(dress(ava, 4, tails, due: 1140))
}

test "she needs the new costume's dressing time, if that's more than her minimum" {
  var slow = without_bea(slow_changers(avas_minimum: 30, tails_time: 71))
  expect slow.decide(1080, :swap(tap_for_swans)) fails :too_little_changing_time
  var quick = without_bea(slow_changers(avas_minimum: 30, tails_time: 70))
  quick.decide(1080, :swap(tap_for_swans))
}

test "an approved announcement counts as time to change again" {
  var short = without_bea(slow_changers()), long = without_bea(slow_changers())
  short.decide(1080, :announce(169))
  expect short.decide(1080, :swap(tap_for_swans)) fails :too_little_changing_time
  long.decide(1080, :announce(170))
  long.decide(1080, :swap(tap_for_swans))
}

test "a child who's still dressing isn't rushed into another costume either" {
  var show = opened(slow_changers(), absent: [ava])
  show.report(1070, arrives(ava))
  show.report(1080, :went_missing(bea))
  expect show.decide(1080, :swap(tap_for_swans)) fails :too_little_changing_time
  expect show.calls().has(dress(ava, 1, tutu, due: 1130))
}

test "a dance in the costume that she has on can be brought forward" {
  var show = without_bea(slow_changers([opening, swans, hoops, stars, dance([ava], tutu)]))
  expect show.proposal()?.remedy == :swap(tap_for_swans)
  show.decide(1080, :swap(tap_for_swans))
  expect show.calls().has(line_up(ava, 4))
}

test "her new next dance may be one that the swap doesn't move" {
  var show = opened(slow_changers([opening, swans, tap, hoops, stars, jig]))

  var late = copy show
  expect late.decide(1061, :swap(trade(1, 5))) fails :too_little_changing_time

  show.decide(1060, :swap(trade(1, 5)))
  expect show.calls().has(dress(ava, 2, tails, due: 1120))
}

test "a hold is supposed to end now, even before anyone has danced" {
  var show = Show.new(slow_changers())
  show.report(0, arrives(ava, tutu))
  expect show.decide(each(0, 900), :swap(tap_for_swans)) fails :too_little_changing_time
}

test "a change that was already too tight is no excuse for a new one" {
  // Ava's change from Swans to Tap has no time at all, and the swap would leave her 220 seconds.
  var show = without_bea(slow_changers([opening, swans, tap, hoops, stars, jig]))
  expect show.decide(1080, :swap(trade(1, 5))) fails :too_little_changing_time
}

test "the time since her last dance doesn't count, once she's called to dress for another" {
  var show = opened(slow_changers([dance([ava]), hoops, stars, swans, jig, opening, tap]))
  show.report(1150, :dance_ended(0))
  expect show.decide(1211, :swap(trade(3, 6))) fails :too_little_changing_time
  show.decide(1210, :swap(trade(3, 6)))
}

test "a child who's missing or excused isn't sent back, so she doesn't stop the swap" {
  var show = without_bea(slow_changers())
  if each(true, false) {
    show.report(1080, :went_missing(ava))
  } else {
    show.decide(1080, :excuse(ava))
  }

  show.decide(1080, :swap(tap_for_swans))
  expect show.running_order() == [0, 4, 2, 3, 1]
}

test "a child who's on stage keeps the allowance for a change that was already too tight" {
  var show = opened(slow_changers([dance([ava], tutu), swans, tap, hoops, stars, jig]))
  show.decide(1080, :swap(trade(1, 5)))
  expect show.running_order() == [0, 5, 2, 3, 4, 1]
}

test "a child who's still waiting for a helper doesn't stop the swap" {
  var recital = slow_changers()
  recital.costumes[tutu].needs_helper = true
  var show = opened(recital, absent: [ava])
  show.report(1070, arrives(ava, each(none, some(leotard))))
  show.decide(1080, :swap(tap_for_swans))
  expect show.calls().has(dress(ava, 4, tails, due: 1140))
}

const waltz = dance([di])
const polka = dance([ed])

const long_order: List<Dance> = [opening, jig, swans, hoops, stars, tap, waltz, polka]
const tap_for_jig = trade(1, 5)

// The stage manager's own swap sends Ava back at 1060 for Tap, due on at 1300.
fn swapped_by_hand(recital: Recital) -> Show {
  var show = opened(recital)
  show.decide(1060, :swap(trade(2, 5)))
  show
}

test "the stage manager's own second swap can't take away the time that the first gave her" {
  var show = swapped_by_hand(slow_changers(long_order[..each(6, 8)]))
  calls = show.calls()
  order = show.running_order()
  expect show.decide(1070, :swap(tap_for_jig)) fails :too_little_changing_time
  expect show.running_order() == order and show.calls() == calls
  expect show.calls().has(dress(ava, 5, tails, due: 1120))
}

test "she keeps that time if she finishes early, goes missing or is excused" {
  var show = swapped_by_hand(slow_changers(long_order))
  match each(0..3) {
    0 => show.report(1065, dressed(ava, tails))
    1 => show.report(1065, :went_missing(ava))
    else => show.decide(1065, :excuse(ava))
  }

  expect show.decide(1070, :swap(tap_for_jig)) fails :too_little_changing_time
}

test "a second swap needs to leave exactly her minimum" {
  var exact = swapped_by_hand(slow_changers(long_order, avas_minimum: 90))
  exact.decide(1070, :swap(tap_for_jig))
  var short = swapped_by_hand(slow_changers(long_order, avas_minimum: 91))
  expect short.decide(1070, :swap(tap_for_jig)) fails :too_little_changing_time
}

test "a second swap needs to leave exactly the dressing time, if that's more than her minimum" {
  var exact = swapped_by_hand(slow_changers(long_order, avas_minimum: 30, tails_time: 90))
  exact.decide(1070, :swap(tap_for_jig))
  var short = swapped_by_hand(slow_changers(long_order, avas_minimum: 30, tails_time: 91))
  expect short.decide(1070, :swap(tap_for_jig)) fails :too_little_changing_time
}

test "an approved announcement can make room for a second swap" {
  var exact = swapped_by_hand(slow_changers(long_order))
  var short = swapped_by_hand(slow_changers(long_order))
  exact.decide(1065, :announce(150))
  exact.decide(1070, :swap(tap_for_jig))
  short.decide(1065, :announce(149))
  expect short.decide(1070, :swap(tap_for_jig)) fails :too_little_changing_time
}

test "a proposed second swap is refused once an early ending has made it too tight" {
  var show = swapped_by_hand(slow_changers(long_order, avas_minimum: 90))
  show.report(1070, :went_missing(flo))
  expect show.proposal()?.remedy == :swap(tap_for_jig)
  show.report(1100, :dance_ended(0))
  expect show.decide(1100, :swap(tap_for_jig)) fails :too_little_changing_time
}

test "a cut may leave her short, a swap may leave her as short, and the stage doesn't wait it out" {
  var show = swapped_by_hand(slow_changers(long_order))
  show.decide(1070, :cut(1))
  show.decide(1080, :swap(trade(6, 7)))
  show.report(1120, dressed(ava, tails))
  show.report(1150, :dance_ended(0))
  expect show.calls().has(go_on(ava, 5))
}

test "a second swap may bring back the dance whose costume she still has on" {
  var recital = slow_changers(long_order)
  recital.costumes[tails].needs_helper = true

  // Pat never comes, so Ava stays in her tutu.
  var show = swapped_by_hand(recital)
  show.decide(1070, :cut(1))
  show.decide(1080, :swap(trade(5, 2)))
  expect show.calls().has(line_up(ava, 2))
}

// Bea goes missing, and the swap that's proposed sends Ava back at 1060 for Tap, due on at 1300.
fn with_ava_sent_back(avas_minimum: Seconds = 240) -> Show {
  var show = opened(slow_changers([opening, jig, swans, hoops, stars, tap], avas_minimum))
  show.report(1060, :went_missing(bea))
  expect show.proposal()?.remedy == :swap(trade(2, 5))
  show.decide(1060, :swap(trade(2, 5)))
  show
}

test "a second proposal doesn't take away the time that the first gave her" {
  var show = with_ava_sent_back()
  show.report(1070, :went_missing(flo))
  expect show.proposal()?.remedy == :announce(60)
}

test "a second proposal needs to leave exactly her time, even if she has been quick" {
  minimum = each(u32(90), 91)
  var show = with_ava_sent_back(minimum)
  if each(true, false) { show.report(1070, dressed(ava, tails)) }
  show.report(1070, :went_missing(flo))
  expect (show.proposal()?.remedy == :swap(trade(1, 5))) == (minimum == 90)
}

test "a child whom a cut has left short doesn't stop a proposal that leaves her no shorter" {
  var show = opened(slow_changers([opening, jig, hoops, swans, dance([]), stars, tap]))
  show.decide(1100, :swap(trade(3, 6)))
  show.decide(1100, :cut(2))
  show.report(1100, :went_missing(flo))
  expect show.proposal()?.remedy == :swap(trade(1, 4))
}

test "a child who's sent back needs no time for the costume that she still has on" {
  var recital = slow_changers([opening, jig, swans, hoops, stars, tap])
  recital.costumes[tails].needs_helper = true

  // Pat never comes, so Ava stays in her tutu.
  var show = opened(recital)
  show.decide(1060, :swap(trade(2, 5)))
  show.decide(1060, :cut(1))
  expect show.proposal()?.remedy == :swap(trade(5, 2))
}

test "having been sent back counts only until she goes on" {
  var show =
    opened(slow_changers([opening, jig, swans, dance([ed], length: 100), tap, hoops, stars, tap]))
  show.decide(1060, :swap(trade(2, 7)))
  show.decide(1060, :cut(1))
  show.report(1070, dressed(ava, tails))
  show.report(1070, :dance_ended(0))
  show.report(1070, :went_missing(ed))
  if each(true, false) { show.report(1220, :dance_ended(7)) }
  expect show.proposal()?.remedy == :swap(trade(3, 4))
}

test "it stops counting even if she's sent back, goes on and comes off in the same second" {
  var show =
    opened(slow_changers([opening, jig, swans, dance([ed], length: 100), tap, hoops, stars, tap]))
  show.decide(1060, :swap(trade(2, 7)))
  show.decide(1060, :cut(1))
  show.report(1060, dressed(ava, tails))
  show.report(1060, :dance_ended(0))
  expect show.calls().has(go_on(ava, 7))
  show.decide(1060, :hold)
  match each(0..3) {
    0 => show.report(1060, :dance_ended(7))
    1 => show.report(1060, :went_missing(ava))
    else => show.decide(1060, :excuse(ava))
  }

  show.decide(1070, :swap(trade(3, 4)))
}

test "it does count if she comes off, and is then sent back in the same second" {
  var show = opened(slow_changers([tap, hoops, jig, swans, stars, polka, tap]))
  show.report(1150, :dance_ended(0))
  show.decide(1150, :swap(trade(3, 6)))
  expect show.decide(1160, :swap(trade(2, 6))) fails :too_little_changing_time
}

test "it still counts if her dance goes on without her" {
  duet = mixed_dance([(ava, tails), (flo, leotard)], 100)
  var show = opened(slow_changers([opening, jig, swans, polka, tap, hoops, stars, duet]))
  show.decide(1060, :swap(trade(2, 7)))
  show.decide(1070, :cut(1))
  show.decide(1070, :excuse(ava))
  show.report(1150, :dance_ended(0))
  expect show.calls().has(go_on(flo, 7))
  expect show.decide(1160, :swap(trade(3, 4))) fails :too_little_changing_time
}

// Ava is in her tutu when Tap, dance 1, is restored at 1070. Bea goes missing from dance 2 at 1080.
fn with_tap_restored(avas_minimum: Seconds) -> Show {
  intermission = pinned(dance([], length: 900))
  var recital = studio([opening, tap, dance([bea]), waltz, intermission, dance([ava], tutu)])
  recital.dancers[ava].min_change = avas_minimum

  var show = gathered(recital, absent: [ava])
  show.decide(0, :cut(1))
  show.report(0, arrives(ava, tutu))
  show.decide(1000, :go)
  show.decide(1070, restore(1, 4))
  expect show.calls().has(dress(ava, 1, tails, due: 1130))
  show.report(1080, :went_missing(bea))
  show
}

test "a swap can't take her time from a child whom a restore sent back" {
  var show = with_tap_restored(each(u32(240), 81))
  expect show.proposal()?.remedy == :swap(trade(2, 3))
  expect show.decide(1080, :swap(trade(2, 1))) fails :too_little_changing_time
}

test "exactly her minimum is enough, counted from the restore" {
  var show = with_tap_restored(80)
  expect show.proposal()?.remedy == :swap(trade(2, 1))
  show.decide(1080, :swap(trade(2, 1)))
}

// Ava is in her tutu for dance 1, and Tap is dance 4.
fn with_her_tutu_next() -> Show {
  var recital = studio([opening, dance([ava], tutu), dance([bea]), waltz, tap])
  recital.dancers[ava].min_change = 240
  opened(recital)
}

test "a swap can't take her time from a child whom a cut sent back" {
  var short = with_her_tutu_next(), exact = with_her_tutu_next()
  short.decide(1061, :cut(1))
  expect short.decide(1080, :swap(trade(3, 4))) fails :too_little_changing_time
  exact.decide(1060, :cut(1))
  exact.decide(1080, :swap(trade(3, 4)))
}

test "a cut that leaves her no dance doesn't send her back, and nor does a restore that follows" {
  var show = with_her_tutu_next()
  show.decide(1061, :cut(4))
  show.decide(1061, :cut(1))
  show.decide(1061, restore(4))
  show.decide(1080, :swap(trade(3, 4)))
}

test "a restore may send a dressed child back to change, and that limits later swaps" {
  var show = opened(studio([dance([], length: 10), dance([]), dance([ava]), dance([ava], cape)]))
  show.decide(1000, :cut(3))
  show.decide(1000, restore(3, 2))
  expect show.calls() == [dress(ava, 3, cape, due: 1030)]
  expect show.decide(1000, :swap(trade(1, 3))) fails :too_little_changing_time

  // A cut can still bring her dance sooner, and it goes on once she's dressed.
  show.decide(1000, :cut(1))
  expect show.forecast().starts.map(start => (start.dance, Int(start.at))) == [(3, 1030), (2, 1240)]
}
