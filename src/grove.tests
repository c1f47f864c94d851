// Gives a grove `percent` of its water for a year, and returns its harvest, out of 100.
fn Grove.live_year(edit self, percent: Percent, salt_damage: Percent = 0) -> Size {
  for _ in 0..weeks_per_year { @live_week(3, 100, percent) }
  @harvest(100, salt_damage)
}

test "palms first bear in their third year, and fully in their fifth" {
  var grove = Grove.new(), crops = List<Size>()
  for _ in 0..6 { crops.push(grove.live_year(100)) }
  expect crops == [0, 0, 40, 70, 100, 100]
}

test "thirst and salt both cost part of the harvest" {
  (water, salt, crop) = each((70, 0, 50), (100, 30, 70), (70, 50, 25), (40, 0, 0), (100, 100, 0))
  var grove = Grove.new(10)
  expect grove.live_year(water, salt) == crop
}

test "palms survive one year without water, but not two in a row" {
  var grove = Grove.new(10)
  expect grove.live_year(0) == 0 and grove.live_year(100) == 100
  expect grove.live_year(0) == 0 and not grove.is_dead()
  expect grove.live_year(0) == 0 and grove.is_dead()
}

test "salt kills palms however well they're watered" {
  var grove = Grove.new(10)
  expect grove.live_year(100, 100) == 0 and grove.live_year(100, 100) == 0 and grove.is_dead()
}

test "a harvest that merely rounds to no baskets doesn't count toward a grove's death" {
  var grove = Grove.new(10)
  expect grove.harvest(12, 99) == 0 and grove.harvest(12, 100) == 0 and not grove.is_dead()
  expect grove.harvest(12, 100) == 0 and grove.is_dead()
}

test "a grove is short only after a week with too few turns" {
  var grove = Grove.new()
  expect not grove.is_short()
  grove.live_week(2, 100, 100)
  expect grove.is_short()
  grove.live_week(3, 100, 100)
  expect not grove.is_short()
}
