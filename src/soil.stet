// The water and the salt in one field. Water is in the aquifer's units.

// A field holds this much water, and any more drains away.
pub const capacity = 720

// Drainage of this much at once would carry off half of a field's salt.
const half_rinse = 4000

// Palms don't mind salt up to the first of these, and bear nothing from the second.
pub const harmless_salt = 1200
pub const barren_salt = 5200

pub type Percent = Int where 0 <= it <= 100

pub type Soil {
  pub readonly moisture: Size = 0,
  pub readonly salt: Size = 0,
  // Totals since the game began.
  pub readonly water_received: Size = 0,
  pub readonly water_evaporated: Size = 0,
  pub readonly water_drained: Size = 0,
  pub readonly salt_received: Size = 0,
  pub readonly salt_drained: Size = 0,
}
  // Every unit that came in is still here, or is known to have left.
  claim @moisture + @water_evaporated + @water_drained == @water_received
  claim @salt + @salt_drained == @salt_received

pub fn Soil.new() -> Soil { Soil {} }

// Says that no salt left a field between two times, unless water drained from it too.
pub spec fn keeps_salt_unless_drained(before: Soil, after: Soil) -> Bool {
  after.water_drained >= before.water_drained
    and (after.water_drained > before.water_drained
      or (after.salt >= before.salt and after.salt_drained == before.salt_drained))
}

pub fn Soil.irrigate(edit self, water: Size, salt: Size) {
  claim @moisture == old @moisture + water and @water_received == old @water_received + water
  claim @salt == old @salt + salt and @water_drained == old @water_drained
  claim @salt_received == old @salt_received + salt

  @moisture += water
  @water_received += water
  @salt += salt
  @salt_received += salt
}

// The sun and the palms take up to `thirst`. Returns how much they got.
pub fn Soil.evaporate(edit self, thirst: Size) -> Size {
  claim result == min(thirst, old @moisture) and @moisture == old @moisture - result

  // The salt stays behind.
  claim @salt == old @salt and @water_drained == old @water_drained

  taken = min(thirst, @moisture)
  @moisture -= taken
  @water_evaporated += taken
  taken
}

// Water that the field can't hold runs off, and takes some of the salt with it.
pub fn Soil.drain(edit self) {
  claim @moisture == min(old @moisture, capacity)
  claim keeps_salt_unless_drained(old self, self)

  // Any drainage helps a salty field.
  claim if old @moisture > capacity and old @salt > 0 { @salt < old @salt }

  runoff = max(@moisture - capacity, 0)
  rinsed = (@salt * runoff).ceil_div(runoff + half_rinse)
  @moisture -= runoff
  @water_drained += runoff
  @salt -= rinsed
  @salt_drained += rinsed
}

// Returns how much of a harvest the salt costs.
pub fn Soil.salt_damage(self) -> Percent {
  ((@salt - harmless_salt) * 100 / (barren_salt - harmless_salt)).clamp(0, 100)
}
