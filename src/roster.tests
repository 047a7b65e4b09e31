import ./child { Change }
import /tests/studio { ava, bea, cape, dance, gown, leotard, mixed_dance, pat, studio }

const into_gown = Call {
  dancer: ava,
  dance: 0,
  task: :dress(Change { costume: gown, helper: pat, due: 90 }),
}

fn pat_dressing_ava() -> Roster {
  var roster = Roster.new(studio([]))
  roster.check_in_helper(pat)
  roster.check_in(ava, leotard)
  roster.issue(into_gown)
  roster
}

test "a change takes a helper until it's finished" {
  var roster = pat_dressing_ava()
  expect roster.calls() == [into_gown] and roster.free_helper() is none
  expect roster.children[ava].wearing is none

  roster.finish_change(ava, gown)
  expect roster.calls().is_empty() and roster.free_helper() == pat
  expect roster.children[ava].wearing == gown
}

test "a second check-in, or a late report of another costume, leaves a change alone" {
  var roster = pat_dressing_ava()
  roster.check_in(ava, none)
  roster.check_in_helper(pat)
  roster.finish_change(ava, leotard)
  expect roster.children[ava].wearing is none
  expect roster.calls() == [into_gown] and roster.free_helper() is none
}

test "a child who goes missing frees her helper" {
  var roster = pat_dressing_ava()
  roster.mark_missing(ava, 0)
  expect roster.calls().is_empty() and roster.free_helper() == pat
}

test "a helper who leaves takes the call with her" {
  var roster = pat_dressing_ava()
  roster.check_out_helper(pat)
  expect roster.children[ava].status is :waiting and roster.free_helper() is none
}

test "an excused child stays excused until she checks in" {
  var roster = pat_dressing_ava()
  roster.excuse(ava, 0)
  roster.mark_missing(ava, 0)
  expect roster.children[ava].status is :excused
  roster.check_in(ava, none)
  expect roster.children[ava].status is :waiting
}

test "a dance waits first for who's missing, and then for who isn't dressed" {
  recital = studio([mixed_dance([(ava, gown), (bea, leotard)])])
  var roster = pat_dressing_ava()
  expect roster.waiting_for(recital, 0, 0) == bea
  roster.check_in(bea, leotard)
  expect roster.waiting_for(recital, 0, 0) == ava
  roster.finish_change(ava, gown)
  expect roster.waiting_for(recital, 0, 0) is none
}

test "a dance goes on without an excused child, but not without anyone" {
  recital = studio([dance([ava, bea]), dance([ava]), dance([])])
  var roster = Roster.new(recital)
  for dancer in [ava, bea] { roster.check_in(dancer, leotard) }
  roster.excuse(ava, 0)
  expect [0, 1, 2].map(id => roster.waiting_for(recital, id, 0)) == [none, some(ava), none]

  roster.send_on(recital, 0, 0)
  expect roster.calls() == [Call { dancer: bea, dance: 0, task: :go_on }]
}

test "the minimum changing time runs from a child's exit, even one in mid-dance" {
  recital = studio([dance([ava]), dance([ava], cape), dance([ava])])
  var roster = Roster.new(recital)
  roster.check_in(ava, leotard)
  roster.send_on(recital, 0, 0)
  if each(true, false) {
    roster.bring_off(ava, 100)
  } else {
    roster.mark_missing(ava, 100)
    roster.check_in(ava, leotard)
  }

  expect roster.waiting_for(recital, 2, 100) is none
  roster.finish_change(ava, cape)
  expect roster.waiting_for(recital, 1, 159) == ava and roster.waiting_for(recital, 1, 160) is none
}

test "an expected time lasts until it's replaced, or the clock reaches it" {
  var roster = Roster.new(studio([]))
  roster.mark_expected(ava, 200)
  roster.mark_expected(ava, 100)
  roster.excuse(ava, 0)
  expect roster.expected_at(ava, 99) == 100 and roster.expected_at(ava, 100) is none
}

test "an expected time lapses when she checks in, or is reported missing" {
  var roster = Roster.new(studio([]))
  for dancer in [ava, bea] { roster.mark_expected(dancer, 100) }
  if each(true, false) { roster.excuse(ava, 0) }
  if each(true, false) { roster.check_in(ava, none) } else { roster.mark_missing(ava, 0) }
  expect roster.expected_at(ava, 0) is none and roster.expected_at(bea, 0) == 100
}
