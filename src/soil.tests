fn soil_with(water: Size, salt: Size) -> Soil {
  var soil = Soil.new()
  soil.irrigate(water, salt)
  soil
}

test "a field that dries out keeps all of its salt" {
  var soil = soil_with(500, 37)
  expect soil.evaporate(300) == 300 and soil.evaporate(300) == 200 and soil.evaporate(300) == 0
  soil.drain()
  expect soil.moisture == 0 and soil.salt == 37
}

test "a field that's just full doesn't drain" {
  var soil = soil_with(720, 900)
  soil.drain()
  expect soil.salt == 900 and soil.water_drained == 0
}

test "more drainage carries off more salt" {
  (extra, left) = each((1, 899), (1000, 720), (4000, 450))
  var soil = soil_with(720 + extra, 900)
  soil.drain()
  expect soil.salt == left and soil.salt_drained == 900 - left and soil.water_drained == extra
}

test "salt does no harm at first, and in the end takes the whole harvest" {
  (salt, damage) = each((0, 0), (1200, 0), (3200, 50), (5200, 100), (90_000, 100))
  expect soil_with(0, salt).salt_damage() == damage
}
