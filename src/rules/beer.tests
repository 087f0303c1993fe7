test "a blend's strength is weighted by volume" {
  var tank = of_strength(300, 4)
  tank.mix_in(of_strength(100, 8))
  expect tank.liters == 400 and tank.abv() == 5
}

test "a blend's strength is rounded to the nearest hundredth, and half goes up" {
  (stronger, expected): (Liters, Percent) = each((49.999, 1.2), (50, 1.21), (99.999, 1.21))
  var tank = of_strength(100 - stronger, 1.2)
  tank.mix_in(of_strength(stronger, 1.21))
  expect tank.abv() == expected
}

test "strong beer counts even if it's added a drop at a time" {
  var tank = of_strength(1000, 4)
  for _ in 0..2000 { tank.mix_in(of_strength(0.5, 10)) }
  expect tank.abv() == 7
}

test "untested beer makes a blend untested, and an empty tank doesn't" {
  var tank = of_strength(0, none)
  tank.mix_in(of_strength(10, 4))
  expect tank.abv() == 4
  tank.mix_in(of_strength(1, none))
  expect tank.abv() is none
}

test "drawing changes neither part's strength" (drawn: PositiveLiters, held: Liters, abv: Percent) {
  var tank = of_strength(held, abv)
  if drawn > held {
    expect tank.draw(drawn) fails error.Error { status: 409, .. }
    return
  }

  expect tank.draw(drawn).abv() == abv
  expect tank.abv() == if drawn == held { none } else { abv }
}

type Half = units.Volume where 0.001 <= it <= 500_000

// Half of these blends are exactly between two hundredths.
test "both parts of an even blend keep its strength" (
  half: Half,
  one: Percent,
  other: Percent,
  wanted: PositiveLiters,
) {
  var tank = of_strength(half, one)
  tank.mix_in(of_strength(half, other))
  whole = tank.abv()
  expect tank.draw(min(wanted, tank.liters - 0.001)).abv() == whole and tank.abv() == whole
}
