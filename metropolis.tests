const infinity = F64.infinity()

fn at(temperature: F64, energy: F64) -> Contender { Contender { temperature, energy } }

test "a better or equal state always moves down" {
  expect swap_chance(at(1.0, 5.0), at(2.0, each(5.0, 4.0, -infinity))) == 1.0
  expect swap_chance(at(1.0, infinity), at(2.0, each(0.0, infinity))) == 1.0
}

test "a worse state moves down by chance" {
  expect swap_chance(at(1.0, 3.0), at(2.0, 5.0)).is_near(0.367879441171442, 1e-14)
  expect swap_chance(at(2.0, 3.0), at(infinity, 5.0)).is_near(0.367879441171442, 1e-14)
}

test "a forbidden state never takes the place of an allowed one" {
  cold = each(5e-324, 1.0, 1e308)
  hot = each(cold.nextafter(infinity), 1.5e308, infinity)
  expect swap_chance(at(cold, each(-1e308, 0.0, 1e308)), at(hot, infinity)) == 0.0
}

test "only the ratios of energies to temperatures matter, at any scale" {
  scale = each(1e-310, 1e-150, 1.0, 1e150, 8e307)
  chance = swap_chance(at(scale, -2.0 * scale), at(2.0 * scale, 2.0 * scale))
  expect chance.is_near(0.135335283236613, 1e-12)
}

test "extreme values still give a chance from 0 to 1" {
  energies = [-infinity, F64.min_value(), -1.0, 0.0, 5e-324, 1.0, F64.max_value(), infinity]
  cold = each(5e-324, 1e-300, 1.0, F64.max_value())
  hot = each(cold.nextafter(infinity), cold * 2.0, infinity)
  for cold_energy in energies {
    for hot_energy in energies {
      expect 0.0 <= swap_chance(at(cold, cold_energy), at(hot, hot_energy)) <= 1.0
    }
  }
}

// Detailed balance is what keeps swaps from biasing a search.
test "a swap is made as often as it's undone" (first: i8, second: i8, coldness: u8, gap: u8) {
  cold = 1.0 + F64(coldness)
  hot = cold + 0.5 + F64(gap)
  a = F64(first)
  b = F64(second)
  forward = (-a / cold - b / hot).exp() * swap_chance(at(cold, a), at(hot, b))
  backward = (-b / cold - a / hot).exp() * swap_chance(at(cold, b), at(hot, a))
  expect (forward / backward).is_near(1.0, 1e-12)
}

test is_accepted {
  0.5, 0.49 => true
  0.5, 0.5  => false
  0.0, 0.0  => false
  1.0, 1.0  => true
}
