import /tests/studio { ava, cape, dance, gown, leotard, mixed_dance, studio }

test "a recital may have no dances, or a number with no cast" {
  studio([]).validate()
  studio([dance([ava]), dance([]), dance([ava], gown)]).validate()
}

test "a dance needs a length" {
  expect studio([dance([]), dance([], length: 0)]).validate() fails :no_length(1)
}

test "a recital may have a million dances, and no more" {
  studio(List.filled(1_000_000, dance([]))).validate()
  expect studio(List.filled(1_000_001, dance([]))).validate() fails :too_many_dances
  expect "{BadRecital.too_many_dances}" == "there are more than 1000000 dances"
}

test "a cast names known dancers and costumes, and each dancer once" {
  expect studio([dance([each(-1, 6)])]).validate() fails :no_such_dancer(_)
  expect studio([dance([ava], each(-1, 5))]).validate() fails :no_such_costume(_)
  expect studio([mixed_dance([(ava, leotard), (ava, cape)])]).validate() fails :cast_twice(_)
}

test "a costume can't need a helper when there are none" {
  expect Recital { ..studio([]), helpers: [] }.validate() fails :no_helpers_for(4)
}
