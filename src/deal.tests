fn dealt(seed: Int) -> Night {
  var rng = random.new(seed)
  deal(edit rng)
}

test "a seed always deals the same night, and another deals another" {
  expect dealt(7) == dealt(7)
  expect dealt(7) != dealt(8)
}

test "several people fit at first, and just the dead one fits every answer" {
  night = dealt(each(0, 1, 2, 3, 4, 5, -1, Int.min_value(), Int.max_value()))
  var evidence = at_lamplight(night)
  expect evidence.suspects().size >= 5

  evidence.heard = all_questions().map(q => answer(night, q))
  expect evidence.suspects() == [night.hands.dead]
}

test "anyone may be dead, and the dead may have the gloves, the teacup or neither" {
  set_time_limit(120s)
  dealt_hands = List.filled_by(40, seed => dealt(seed).hands)
  expect Person.all.all(person => dealt_hands.any(hands => hands.dead == person))
  expect dealt_hands.any(hands => hands.dead == hands.gloved)
  expect dealt_hands.any(hands => hands.dead == hands.teacup.holder)
  expect dealt_hands.any(hands => hands.dead != hands.gloved and hands.dead != hands.teacup.holder)
}

// `deal` is proved to choose `next_person`, so this needn't deal the suppers.
test "each of the six is dead in a sixth of the suppers" {
  var deaths = [0; 6]
  for seed in 0..600_000 { deaths[Int(next_person(random.new(seed)))] += 1 }

  // Fair draws would stray by about 290.
  expect deaths.all(count => 99_000 <= count <= 101_000)
}
