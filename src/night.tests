import ./samples { long, sample_night, short }

fn losses(night: Night) -> List<Int> {
  Spoon.all.map(spoon => night.hands.drops_lost(spoon, night.route(spoon)))
}

test "the dead and the gloved melt nothing, but tea warms one pass" {
  expect losses(sample_night()) == [2, 3, 3, 2, 3]
}

test "tea makes no difference to the living" {
  var night = sample_night()
  night.hands.teacup = Teacup { holder: :orme, before: :green }
  expect losses(night) == [2, 3, 2, 2, 3]
}

test "a dead hand in a glove is only one cold hand" {
  var night = sample_night()
  night.hands.dead = :lovell
  expect losses(night) == [3, 3, 3, 3, 3]
}

test "a night that breaks a rule isn't legal" {
  night = sample_night()
  expect night.is_legal()
  expect not Night { ..night, hands: Hands { ..night.hands, gloved: :fenn } }.is_legal()

  unreached = Teacup { holder: :fenn, before: :yellow }
  expect not Night { ..night, hands: Hands { ..night.hands, teacup: unreached } }.is_legal()

  var repeated = copy night
  repeated.routes[0] = each(short(:ashby, :fenn, :ashby), long(:ashby, :fenn, :fenn, :you))
  expect not repeated.is_legal()
}
