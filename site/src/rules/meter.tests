const plain = Meter { label: "1A", register: :drums, start: 4573, history: [70, 90, 80, 85, 79] }

test "use is the distance from the last reading" {
  expect plain.use_at(4660) == 87
  expect plain.use_at(4573) == 0
  expect not plain.rolls_over_at(4573)
}

test "a register that passes its last number starts again from zero" {
  meter = Meter { ..plain, register: :dials, start: 9962 }
  expect meter.use_at(9999) == 37
  expect meter.use_at(0) == 38
  expect meter.use_at(41) == 79
  expect meter.rolls_over_at(41)
}

test "a replaced meter adds what the old one counted, even if that rolled over" {
  removed = OldMeter { register: :dials, start: 9990, final: 25 }
  meter = Meter { ..plain, start: 3, replaced: removed }
  expect meter.use_at(50) == 35 + 47
}

test "an ordinary use is from half to twice the average" {
  expect plain.usual_use() == 80
  expect plain.is_ordinary_at(4573 + each(40, 160))
  expect not plain.is_ordinary_at(4573 + each(-1, 0, 39, 161))
}

expect Register.drums.show(4573) == "0457.3"
expect Register.dials.show(0) == "000.0"
expect Register.drums.digits(4573) == [0, 4, 5, 7, 3]
expect reading_of([0, 4, 5, 7, 3]) == 4573

test "a register is behind by up to 50.0 m³, through zero too, and has rolled over beyond that" {
  expect Register.dials.water_between(600, 100) == -500
  expect Register.dials.water_between(600, 99) == 9499
  expect Register.dials.water_between(2, 9502) == -500
  expect Register.dials.water_between(2, 9501) == 9499
}
