// A week in the oasis: the groves are watered, the fields dry, and the groundwater moves.
part of oasis

pub fn Oasis.pass_week(edit self, week: Size, season: Season, weather: Weather) {
  claim fields_keep_salt(old @soils, @soils)

  // The wells are pumped, and then the groundwater moves, fed by the hills of this year's weather.
  claim any pumped: List<Int> {
    is_pumped_down(old @aquifer.levels, pumped, @sites)
      and aquifer.is_week_later(pumped, @aquifer.levels, weather.hill_level)
  }

  // A well gives whole turns, and no more than its share or than stands above its bottom.
  claim every at, site in old @sites {
    if site is :well(before) {
      @sites[at] is :well(after)
        and after.bottom == before.bottom
        and after.share == before.share
        and after.is_kept_deep == before.is_kept_deep
        and after.last_turns <= before.share
        and after.last_turns * turn_water <= max((old @aquifer.levels)[at] - before.bottom, 0)
    }
  }

  // Only groves get water or salt. Each gets the turns that it shows, and no more than it asks for.
  claim every at, site in old @sites {
    if site is :grove(before) {
      @sites[at] is :grove(after)
        and after.last_turns is some(got)
        and got <= before.turns
        and after.turns == before.turns
        and @soils[at].water_received == (old @soils)[at].water_received + got * turn_water
    } else {
      @soils[at].water_received == (old @soils)[at].water_received
        and @soils[at].salt_received == (old @soils)[at].salt_received
    }
  }

  // Bare ground and dead palms stay as they are.
  claim every at, site in old @sites {
    if site is :bare | :dead_palms { @sites[at] == site }
  }

  // A grove is marked as short just when it got fewer than it asked for.
  claim every site in @sites {
    if site is :grove(palms) { palms.is_short() == (palms.last_turns != Size(palms.turns)) }
  }

  // The season and the weather decide how much of its water a field loses.
  claim every at, field in old @soils {
    @soils[at].water_evaporated - field.water_evaporated == min(
      climate.thirst(season, weather),
      field.moisture + @soils[at].water_received - field.water_received,
    )
  }

  // A field drains only what it can't hold after that.
  claim every at, field in @soils {
    field.moisture <= soil.capacity
      and (field.water_drained == (old @soils)[at].water_drained or field.moisture == soil.capacity)
  }

  // Palms go short by just the part of that thirst that their field couldn't meet.
  claim every at, site in old @sites {
    if site is :grove(before) {
      @sites[at] is :grove(after)
        and grove.has_lived_week(
          before,
          after,
          climate.thirst(season, weather),
          @soils[at].water_evaporated - (old @soils)[at].water_evaporated,
        )
    }
  }

  // The rota is dealt for the real wells and groves, and the fields get just what it gives them.
  claim rota.deal.calls.size == 1
  claim every rota.deal(supplies, salinities, requests, _, rota_week) returned dealt {
    (wells, groves) = ((old self).wells(), (old self).groves())
    rota_week == week
      and describes(supplies, salinities, requests, old self, wells, groves)
      and has_delivered(dealt, old self, self, wells, groves)
  }

  // Groves that draw on the same wells go short together.
  claim every one in plots {
    every other in plots { is_fair_week(old self, self, one, other) }
  }

  turns = @water_groves(week)
  spec watered = self
  thirst = climate.thirst(season, weather)
  for at in 0..plot_count {
    // Each plot dries by itself, and none of them touches the groundwater.
    invariant identical(@aquifer, watered.aquifer)

    // The plots that are still to come are as the watering left them.
    invariant every each in at..plot_count {
      @soils[each] == watered.soils[each] and @sites[each] == watered.sites[each]
    }

    invariant every each in 0..at {
      has_dried(watered.soils[each], @soils[each], thirst)
        and has_noted(
          watered.sites[each],
          @sites[each],
          turns[each],
          thirst,
          min(thirst, watered.soils[each].moisture),
        )
    }

    drunk = @soils[at].evaporate(thirst)
    @soils[at].drain()

    // Without this step, the proof of the invariant needs a long search.
    prove has_dried(watered.soils[at], @soils[at], thirst)
    if edit @sites[at] is :grove(palms) { palms.live_week(turns[at], thirst, drunk) }
    if edit @sites[at] is :well(source) { source.last_turns = turns[at] }
  }

  prove is_pumped_down(old @aquifer.levels, watered.aquifer.levels, @sites)
  @aquifer.pass_week(weather.hill_level)
}

// The rest of this file defines the terms that the claims use.

// Says that the level under each well is down by the turns that it shows, and no other has changed.
spec fn is_pumped_down(before: [Int], after: [Int], sites: [Site]) -> Bool {
  before.size == sites.size and after.size == sites.size and every at, site in sites {
    after[at] == before[at] - if site is :well(source) { source.last_turns * turn_water } else { 0 }
  }
}

// Says that a field has lost up to `thirst` to the sun, and then drained.
spec fn has_dried(before: Soil, after: Soil, thirst: Int) -> Bool {
  keeps_salt_unless_drained(before, after)
    and after.water_received == before.water_received
    and after.salt_received == before.salt_received
    and after.water_evaporated == before.water_evaporated + min(thirst, before.moisture)
    and after.moisture == min(max(before.moisture - thirst, 0), soil.capacity)
}

// Says that a well or a grove shows these as its last week's turns, and keeps its settings.
spec fn has_noted(before: Site, after: Site, turns: Size, thirst: Int, drunk: Int) -> Bool {
  match before {
    :well(source) => after == :well(Well { ..source, last_turns: turns })
    :grove(was) => after is :grove(now)
      and grove.has_lived_week(was, now, thirst, drunk)
      and now.last_turns == turns
      and now.is_short() == (turns < was.turns)
      and now.turns == was.turns
      and now.queue_place == was.queue_place
    :bare | :dead_palms => after == before
  }
}
