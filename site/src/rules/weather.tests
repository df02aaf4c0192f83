expect Day.monday.wanted_heights() == [10, 20, 30, 40]
expect Day.friday.wanted_heights() == [10, 20, 30, 40, 50, 60, 70, 80]

test "the air changes evenly between two levels" {
  expect Day.monday.temperature_at(10.0) == 23.4
  expect Day.monday.temperature_at(2.5).is_near(25.35, 1e-9)
  expect Day.thursday.wind_at(45.0).is_near(0.9, 1e-9)
}

test "the air stays the same above the last level" {
  expect Day.friday.wind_at(80.0).is_near(-4.4, 1e-9)
  expect Day.friday.wind_at(500.0).is_near(-4.4, 1e-9)
}

test "each wanted height has exactly its own level's temperature" {
  day = each(Day.all)
  found = day.wanted_heights().map(height => day.temperature_at(F64(height)))
  expect found[..] == temperatures(day)[1..=day.top / 10]
}

test "the ground and each wanted height have their own level's wind" {
  day = each(Day.all)
  for level in 0..=day.top / 10 {
    expect day.wind_at(F64(level * 10)).is_near(winds(day)[level], 1e-12)
  }
}
