const by_alcohol = Rate { price: 21.78, per: :liter_of_alcohol }

expect by_alcohol.duty_on(50, 4.5) == 49.00  // from 49.005
expect by_alcohol.duty_on(50, 0) == 0
expect Rate { price: 0.1908, per: :liter_of_beer }.duty_on(100, 4.5) == 19.08
expect Rate { price: 100_000, per: :liter_of_alcohol }.duty_on(1_000_000, 100) == 100_000_000_000

fn band(from_abv: Percent, price: Price) -> Band { Band { from_abv, price, per: :liter_of_beer } }

test "a strength on a boundary is in the upper band" {
  bands: Bands = [band(0, 0), band(1.21, 1), band(3.5, 2)]
  expect band_for(bands, each(0, 1.2)).price == 0
  expect band_for(bands, each(1.21, 3.49)).price == 1
  expect band_for(bands, each(3.5, 100)).price == 2
}

test "a table has to give every strength exactly one band" {
  expect Bands.of([]) is none
  expect Bands.of([band(1, 1)]) is none
  expect Bands.of([band(0, 1), band(0, 2)]) is none
  expect Bands.of([band(0, 1), band(5, 2), band(3, 3)]) is none
}
