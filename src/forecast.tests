import ./samples { dance, studio }

test "a forecast stops at the horizon" {
  recital = studio(List.filled(4, dance([])))
  forecast = play_forward(Floor { ..Floor.new(recital), now: horizon - 200 }, recital)
  expect forecast.starts.map(start => horizon - start.at) == [200, 100, 0]
  expect forecast.stuck is none
}
