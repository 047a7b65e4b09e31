import ./child { Change }
import ./samples { ava, pat, red, studio, tutu }

const into_tutu = Call {
  dancer: ava,
  dance: 0,
  task: :dress(Change { costume: tutu, helper: pat, due: 90 }),
}

fn pat_dressing_ava() -> Roster {
  var roster = Roster.new(studio([]))
  roster.check_in_helper(pat)
  roster.check_in(ava, red)
  roster.issue(into_tutu)
  roster
}

test "a change takes a helper until it's finished" {
  var roster = pat_dressing_ava()
  expect roster.calls() == [into_tutu] and roster.free_helper() is none
  expect roster.children[ava].wearing is none

  roster.finish_change(ava, tutu)
  expect roster.calls().is_empty() and roster.free_helper() == pat
  expect roster.children[ava].wearing == tutu
}

test "a second check-in, or a late report of another costume, leaves a change alone" {
  var roster = pat_dressing_ava()
  roster.check_in(ava, none)
  roster.check_in_helper(pat)
  roster.finish_change(ava, red)
  expect roster.calls() == [into_tutu] and roster.free_helper() is none
}

test "a child who goes missing frees her helper" {
  var roster = pat_dressing_ava()
  roster.mark_missing(ava)
  expect roster.calls().is_empty() and roster.free_helper() == pat
}

test "a helper who leaves takes the call with her" {
  var roster = pat_dressing_ava()
  roster.check_out_helper(pat)
  expect roster.children[ava].status is :waiting and roster.free_helper() is none
}

test "an excused child stays excused until she checks in" {
  var roster = pat_dressing_ava()
  roster.excuse(ava)
  roster.mark_missing(ava)
  expect roster.children[ava].status is :excused
  roster.check_in(ava, none)
  expect roster.children[ava].status is :waiting
}
