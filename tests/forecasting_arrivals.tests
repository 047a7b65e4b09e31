import ./shows { arrives, excuse_from, expected }
import ./studio { ava, bea, cape, cy, dance, gathered, gown, opened, pat, studio }
import ./without_ava { opening, solo, swans, without_ava }
import /backstage { Show }
import /src/forecast { Start, Trouble }
import /src/recital { Seconds }

fn missing(dancer: Int, from: Int) -> Trouble { Trouble { dance: from, dancer, cause: :missing } }

test "the forecast waits for a child who's expected by the deadline" {
  late = Trouble { dance: swans, dancer: ava, cause: :late(180) }
  expect without_ava(1270).forecast().starts[0] == Start { dance: swans, at: 1330, trouble: late }
  expect without_ava(1271).forecast().stuck == missing(ava, swans)
}

test "the forecast stops again once her time lapses" {
  var show = without_ava(1100)
  expect show.proposal()?.remedy == :announce(15)
  show.report(1099, :tick)
  expect show.forecast().starts[0].at == 1160
  if each(true, false) { show.report(1100, :tick) } else { show.report(1099, :went_missing(ava)) }
  expect show.forecast().stuck == missing(ava, swans)
}

test "once she has checked in, her wait is for changing" {
  var show = without_ava(1200)
  show.report(1100, arrives(ava))
  expect show.forecast().starts[0].trouble?.cause == :changing(10)
}

// Ava's next dance waits for her if she's expected then, and not if it's a second later.
fn expect_deadline(take show: Show, now: Seconds, deadline: Seconds) {
  show.report(now, expected(ava, deadline))
  expect show.forecast().stuck is none
  show.report(now, expected(ava, deadline + 1))
  expect show.forecast().stuck?.cause == :missing
}

test "the deadline counts from when the dance before really ends" {
  var show = without_ava()
  expect_deadline(show, now: 1170, deadline: 1290)
  show.report(1100, :dance_ended(opening))
  expect_deadline(show, now: 1170, deadline: 1220)
}

test "the deadline counts from the end of a hold, if that's later" {
  expect_deadline(gathered(studio([dance([ava])]), absent: [ava]), now: 50, deadline: 170)

  var show = without_ava()
  show.decide(1020, :hold)
  expect_deadline(show, now: 1030, deadline: 1270)
  show.report(1150, :dance_ended(opening))
  expect_deadline(show, now: 1180, deadline: 1300)
  show.decide(1200, :go)
  show.decide(1210, :go)
  expect_deadline(show, now: 1220, deadline: 1320)
}

test "an announcement moves the deadline only if it runs past it" {
  (length, deadline) = each((u32(100), u32(1270)), (u32(200), u32(1350)))
  var show = without_ava()
  show.decide(1010, :announce(length))
  expect_deadline(show, 1010, deadline)
  show.report(1150, :dance_ended(opening))
  expect_deadline(show, 1160, deadline)
}

test "a later dance's deadline allows for the waits before it" {
  dances = [dance([bea]), dance([bea], cape), dance([ava])]
  expect_deadline(opened(studio(dances), absent: [ava]), now: 1000, deadline: 1480)
}

test "the forecast stops at the first of the cast who isn't expected in time" {
  var show = without_ava(1200)
  show.report(1010, :went_missing(bea))
  expect show.forecast().stuck == missing(bea, swans)
}

test "an excused child is waited for only if she's expected before the dance has gone on" {
  (at, start) = each((u32(1140), 1200), (u32(1150), 1210), (u32(1151), 1150))
  var show = without_ava(at)
  show.decide(1010, each(excuse_from(ava, swans), :excuse(ava)))
  expect show.forecast().starts[0].at == start and show.forecast().stuck is none
}

test "a cast who are all excused need just one to be expected by the deadline" {
  var show = without_ava()
  for dancer in [ava, bea] { show.decide(1010, :excuse(dancer)) }
  show.report(1010, expected(bea, 1271))
  expect show.forecast().stuck == missing(ava, swans)
  show.report(1010, expected(bea, 1270))
  expect show.forecast().starts[0].trouble
    == Trouble { dance: swans, dancer: bea, cause: :late(180) }
  expect show.forecast().stuck == missing(ava, solo)
}

test "a late child needs a helper like anyone else, and can keep another waiting for one" {
  var show = opened(studio([dance([ava], gown, length: 10), dance([cy], gown)]), absent: [ava, cy])
  show.report(1000, expected(ava, 1020))
  expect show.forecast().stuck == Trouble { dance: 0, dancer: ava, cause: :no_helper }
  show.report(1000, :helper_checked_in(pat))
  show.report(1000, expected(cy, 1030))
  expect show.forecast().starts.map(start => start.at) == [1110, 1200]
  show.report(1000, arrives(cy))
  expect show.forecast().starts[0].trouble?.cause == :late(180)
}

test "a wait for her second costume counts as late too" {
  var show = opened(studio([dance([ava]), dance([ava], cape)]), absent: [ava])
  show.report(1000, expected(ava, 1010))
  expect show.forecast().starts.filter_map(start => start.trouble?.cause) == [:late(70), :late(60)]
}
