import ./samples { sample_night }

test "each person says who gave them a spoon, and who they gave it to" {
  route = sample_night().route(:blue)
  expect passing(route, :crewe) == :started(:lovell)
  expect passing(route, :lovell) == :passed(:crewe, :fenn)
  expect passing(route, :fenn) == :passed(:lovell, :orme)
  expect passing(route, :orme) == :ended(:fenn)
  expect passing(route, :you) == :never_had_it
}

test "a short route skips the third hand" {
  night = sample_night()
  expect answer(night, :spoon(:fenn, :red)) == :handled(:fenn, :red, :passed(:ashby, :you))
  expect answer(night, :spoon(:you, :red)) == :handled(:you, :red, :ended(:fenn))
}

test "each person says what else they held" {
  night = sample_night()
  expect answer(night, :hands(:lovell)) == :held(:lovell, :gloves)
  expect answer(night, :hands(:fenn)) == :held(:fenn, :teacup(:green))
  expect answer(night, :hands(:orme)) == :held(:orme, :nothing)
}
