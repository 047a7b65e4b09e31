// The last moment at which a quick change could begin, which is when its helper has to be free.
import ./gala { ava, bea, gala, number, opened, play_out, tutu }
import ./shows { arrives }
import /src/samples { pinned }

test "approving an announcement doesn't give away the helper who's kept for a quick change" {
  var recital = gala([number([ava]), number([ava], tutu), number([bea], tutu)].map(pinned))
  recital.costumes[tutu].dressing_time = 100
  recital.costumes[tutu].needs_helper = true

  var show = opened(recital, absent: [bea])
  show.report(1140, arrives(bea))
  expect show.proposal()?.remedy == :announce(100)
  show.decide(1140, :announce(100))
  expect show.calls().all(call => call.dancer != bea)

  playing = play_out(show, from: 1140, is_approving: true)
  expect playing.starts == [1250, 1400] and playing.approved.is_empty()
}
