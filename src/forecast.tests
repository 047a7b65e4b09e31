import /tests/studio { dance, studio }

test "a forecast stops at the horizon" {
  recital = studio(List.filled(4, dance([])))
  forecast = play_forward(Floor { ..Floor.new(recital), now: horizon - 300 }, recital)
  expect forecast.starts.map(start => horizon - start.at) == [300, 150, 0]
  expect forecast.stuck is none
}
