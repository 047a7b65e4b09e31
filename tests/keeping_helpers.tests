// The last moment at which a quick change could begin, which is when its helper has to be free.
import ./gala { ava, bea, gala, number, opened, play_out, tutu }
import ./shows { arrives }
import /backstage { Show }
import /src/samples { pinned }

// Pat is kept for Ava, who comes off at 1150, when Bea checks in at 1140. Each needs 100 seconds.
fn with_pat_kept() -> Show {
  var recital = gala([number([ava]), number([ava], tutu), number([bea], tutu)].map(pinned))
  recital.costumes[tutu].dressing_time = 100
  recital.costumes[tutu].needs_helper = true

  var show = opened(recital, absent: [bea])
  show.report(1140, arrives(bea))
  show
}

test "approving an announcement doesn't give away the helper who's kept for a quick change" {
  var show = with_pat_kept()
  expect show.proposal()?.remedy == :announce(100)
  show.decide(1140, :announce(100))
  expect show.calls().all(call => call.dancer != bea)

  playing = play_out(show, from: 1140, is_approving: true)
  expect playing.starts == [1250, 1400] and playing.approved.is_empty()
}

test "an announcement frees her only if it's long enough for both changes" {
  length = each(u32(189), 190)
  var show = with_pat_kept()
  show.decide(1140, :announce(length))
  expect show.calls().any(call => call.dancer == bea) == (length == 190)
}
