import ./examples { high, low }
import ./setup { Setup }

fn winds_after(day: Day, launches: [Setup]) -> List<(Int, F64)> {
  known(Survey.after(day, launches)).map(it => (it.height, it.speed))
}

test "each day starts with just the ground's wind" {
  expect Day.all.flat_map(day => winds_after(day, []))
    == [(0, 0.6), (0, 2.4), (0, 0.0), (0, -3.2), (0, 4.0)]
}

test "kept readings add their winds, from the ground up" {
  expect winds_after(:wednesday, [high]) == [(0, 0.0), (30, -2.5), (40, -5.5)]
  expect winds_after(:wednesday, [high, low, high])
    == [(0, 0.0), (10, -0.2), (20, -0.6), (30, -2.5), (40, -5.5)]
}

test "winds are lost over the fence with their readings" {
  expect not Survey.after(:tuesday, [high]).attempts[0].taken.is_empty()
  expect winds_after(:tuesday, [high]) == [(0, 2.4)]
}

test "the club's idea is a straight line between known heights, and level above the highest" {
  wind = idea(known(Survey.after(:wednesday, [high])))
  for (height, speed) in [(0.0, 0.0), (6.0, -0.5), (24.0, -2.0), (35.0, -4.0), (95.0, -5.5)] {
    expect wind.at(height).is_near(speed, 1e-12)
  }
}
