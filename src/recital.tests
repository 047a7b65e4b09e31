import ./samples { ava, blue, dance, red, studio, tutu }

test "a recital may have no dances, or a number with no cast" {
  studio([]).validate()
  studio([dance([(ava, red)]), dance([]), dance([(ava, tutu)])]).validate()
}

test "a dance needs a length" {
  expect studio([dance([]), dance([], 0)]).validate() fails :no_length(1)
}

test "a recital may have a million dances, and no more" {
  studio(List.filled(1_000_000, dance([]))).validate()
  expect studio(List.filled(1_000_001, dance([]))).validate() fails :too_many_dances
  expect "{BadRecital.too_many_dances}" == "there are more than 1000000 dances"
}

test "a cast names known dancers and costumes, and each dancer once" {
  expect studio([dance([(each(-1, 5), red)])]).validate() fails :no_such_dancer(_)
  expect studio([dance([(ava, each(-1, 3))])]).validate() fails :no_such_costume(_)
  expect studio([dance([(ava, red), (ava, blue)])]).validate() fails :cast_twice(_)
}

test "a costume can't need a helper when there are none" {
  expect Recital { ..studio([]), helpers: [] }.validate() fails :no_helpers_for(2)
}
