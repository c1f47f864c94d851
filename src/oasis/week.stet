// A week in the oasis: the groves are watered, the fields dry, and the groundwater moves.
part of oasis

pub fn Oasis.pass_week(edit self, week: Size, season: Season, weather: Weather) {
  claim fields_keep_salt(old @soils, @soils)
  claim wells_keep_limits(old self, self)
  claim only_groves_are_watered(old self, self)
  claim open_ground_stays(old self, self)
  claim short_groves_are_marked(self)
  claim fields_lose_their_thirst(old self, self, climate.thirst(season, weather))
  claim fields_drain_only_excess(old self, self)
  claim palms_miss_what_fields_lacked(old self, self, climate.thirst(season, weather))

  // The wells are pumped, and then the groundwater moves, fed by the hills of this year's weather.
  claim any pumped: List<Int> {
    is_pumped_down(old @aquifer.levels, pumped, @sites)
      and aquifer.is_week_later(pumped, @aquifer.levels, weather.hill_level)
  }

  // The rota is dealt for the real wells and groves, and the fields get just what it gives them.
  claim rota.deal.calls.size == 1
  claim every rota.deal(supplies, salinities, requests, _, rota_week) returned dealt {
    (wells, groves) = ((old self).wells(), (old self).groves())
    rota_week == week
      and describes(supplies, salinities, requests, old self, wells, groves)
      and has_delivered(dealt, old self, self, wells, groves)
  }

  // Groves that draw on the same wells go short together.
  claim every one in plots {
    every other in plots { is_fair_week(old self, self, one, other) }
  }

  turns = @water_groves(week)
  @dry_fields(turns, climate.thirst(season, weather))
  prove is_pumped_down(old @aquifer.levels, @aquifer.levels, @sites)
  @aquifer.pass_week(weather.hill_level)
}

// The sun and the palms take up to `thirst` from each field, which then drains. Each well and grove
// notes its `turns`.
fn Oasis.dry_fields(edit self, turns: [Size], thirst: Size) {
  proved require turns.size == plot_count
  claim identical(@aquifer, old @aquifer)
  claim every at in 0..plot_count { has_ended_week(old self, self, at, turns[at], thirst) }

  for at in 0..plot_count {
    // Each plot dries by itself, and none of them touches the groundwater.
    invariant identical(@aquifer, old @aquifer)

    // The plots that are still to come are as the watering left them.
    invariant every each in at..plot_count {
      @soils[each] == (old @soils)[each] and @sites[each] == (old @sites)[each]
    }

    invariant every each in 0..at { has_ended_week(old self, self, each, turns[each], thirst) }

    drunk = @soils[at].evaporate(thirst)
    @soils[at].drain()

    // Without this step, the proof of the invariant needs a long search.
    prove has_dried((old @soils)[at], @soils[at], thirst)
    if edit @sites[at] is :grove(palms) { palms.live_week(turns[at], thirst, drunk) }
    if edit @sites[at] is :well(source) { source.last_turns = turns[at] }
  }
}

// The rest of this file defines the terms that the claims use.

// A well gives whole turns, and no more than its share or than stands above its bottom.
spec fn wells_keep_limits(before: Oasis, after: Oasis) -> Bool {
  every at, site in before.sites {
    if site is :well(was) {
      after.sites[at] is :well(now)
        and now.bottom == was.bottom
        and now.share == was.share
        and now.is_kept_deep == was.is_kept_deep
        and now.last_turns <= was.share
        and now.last_turns * turn_water <= max(before.aquifer.levels[at] - was.bottom, 0)
    }
  }
}

// Only groves get water or salt. Each gets the turns that it shows, and no more than it asks for.
spec fn only_groves_are_watered(before: Oasis, after: Oasis) -> Bool {
  every at, site in before.sites {
    if site is :grove(was) {
      after.sites[at] is :grove(now)
        and now.last_turns is some(got)
        and got <= was.turns
        and now.turns == was.turns
        and after.soils[at].water_received == before.soils[at].water_received + got * turn_water
    } else {
      after.soils[at].water_received == before.soils[at].water_received
        and after.soils[at].salt_received == before.soils[at].salt_received
    }
  }
}

// Bare ground and dead palms stay as they are.
spec fn open_ground_stays(before: Oasis, after: Oasis) -> Bool {
  every at, site in before.sites {
    if site is :bare | :dead_palms { after.sites[at] == site }
  }
}

// A grove is marked as short just when it got fewer than it asked for.
spec fn short_groves_are_marked(place: Oasis) -> Bool {
  every site in place.sites {
    if site is :grove(palms) { palms.is_short() == (palms.last_turns != Size(palms.turns)) }
  }
}

// A field loses `thirst`, or all the water that it had and was given if that's less.
spec fn fields_lose_their_thirst(before: Oasis, after: Oasis, thirst: Int) -> Bool {
  every at, field in before.soils {
    after.soils[at].water_evaporated - field.water_evaporated
      == min(thirst, field.moisture + after.soils[at].water_received - field.water_received)
  }
}

// A field drains only what it can't hold after that.
spec fn fields_drain_only_excess(before: Oasis, after: Oasis) -> Bool {
  every at, field in after.soils {
    field.moisture <= soil.capacity
      and (field.water_drained == before.soils[at].water_drained or field.moisture == soil.capacity)
  }
}

// Palms go short by just the part of `thirst` that their field couldn't meet.
spec fn palms_miss_what_fields_lacked(before: Oasis, after: Oasis, thirst: Int) -> Bool {
  every at, site in before.sites {
    if site is :grove(was) {
      drunk = after.soils[at].water_evaporated - before.soils[at].water_evaporated
      after.sites[at] is :grove(now) and grove.has_lived_week(was, now, thirst, drunk)
    }
  }
}

// Says that the level under each well is down by the turns that it shows, and no other has changed.
spec fn is_pumped_down(before: [Int], after: [Int], sites: [Site]) -> Bool {
  before.size == sites.size and after.size == sites.size and every at, site in sites {
    after[at] == before[at] - if site is :well(source) { source.last_turns * turn_water } else { 0 }
  }
}

// Says that a plot's field has dried, and that what stands on it has noted the week.
spec fn has_ended_week(
  before: Oasis,
  after: Oasis,
  at: PlotIndex,
  turns: Size,
  thirst: Int,
) -> Bool {
  drunk = min(thirst, before.soils[at].moisture)
  has_dried(before.soils[at], after.soils[at], thirst)
    and has_noted(before.sites[at], after.sites[at], turns, thirst, drunk)
}

// Says that a field has lost up to `thirst` to the sun, and then drained.
spec fn has_dried(before: Soil, after: Soil, thirst: Int) -> Bool {
  keeps_salt_unless_drained(before, after)
    and after.water_received == before.water_received
    and after.salt_received == before.salt_received
    and after.water_evaporated == before.water_evaporated + min(thirst, before.moisture)
    and after.moisture == min(max(before.moisture - thirst, 0), soil.capacity)
}

// Says that a well or a grove shows these as its last week's turns, and keeps its settings.
spec fn has_noted(before: Site, after: Site, turns: Size, thirst: Int, drunk: Int) -> Bool {
  match before {
    :well(source) => after == :well(Well { ..source, last_turns: turns })
    :grove(was) => after is :grove(now)
      and grove.has_lived_week(was, now, thirst, drunk)
      and now.last_turns == turns
      and now.is_short() == (turns < was.turns)
      and now.turns == was.turns
      and now.queue_place == was.queue_place
    :bare | :dead_palms => after == before
  }
}
