// A week's watering: the rota is told of the wells and the groves, and its turns are carried out.
part of oasis

// Carries out a week's rota. Returns how many turns each plot gave or received.
fn Oasis.water_groves(edit self, week: Size) -> List<Size> {
  claim fields_keep_salt(old @soils, @soils) and has_carried(old self, self, result)
  claim is_only_requeued(old @sites, @sites)
  claim every at, site in old @sites {
    match site {
      :well(source) => result[at] <= source.supply((old @aquifer.levels)[at])
      :grove(palms) => result[at] <= palms.turns
      :bare | :dead_palms => true
    }
  }

  claim rota.deal.calls.size == 1
  claim every rota.deal(supplies, salinities, requests, _, rota_week) returned dealt {
    (wells, groves) = ((old self).wells(), (old self).groves())
    rota_week == week
      and describes(supplies, salinities, requests, old self, wells, groves)
      and has_delivered(dealt, old self, self, wells, groves)
  }

  claim every one in plots {
    every other in plots { is_fair_week(old self, self, one, other) }
  }

  wells = @wells()
  groves = @groves()
  supplies = wells.map(((plot, source)) => source.supply(@aquifer.level(plot)))
  salinities = wells.map(((_, source)) => source.salinity())
  requests = groves.map(((plot, palms)) => Request {
    turns: palms.turns,
    wells: wells_in_reach(wells, plot),
    salt: @soil(plot).salt,
  })

  var queue = queue_of(groves)
  spec first_queue = queue
  dealt = rota.deal(supplies, salinities, requests, edit queue, week)
  turns = @carry_turns(dealt, wells, groves)
  @keep_queue(queue, groves)
  proof week_is_fair(
    old self,
    self,
    dealt,
    supplies,
    salinities,
    requests,
    wells,
    groves,
    first_queue,
    queue,
  )
  turns
}

fn queue_of(groves: [(Plot, Grove)]) -> List<Size> {
  claim rota.lists_each_once(result, groves.size)
  claim is_in_queue_order(result, groves)

  var queue = List.filled_by(groves.size, at => Size(at))
  queue.sort_by(at => groves[at].1.queue_place)
  proof rota.places_are_distinct(queue, groves.size)
  queue
}

fn Oasis.keep_queue(edit self, queue: [Size], groves: [(Plot, Grove)]) {
  proved require lists_groves(groves, @sites), rota.lists_each_once(queue, groves.size)
  claim is_only_requeued(old @sites, @sites)
  claim every at, (plot, _) in groves {
    @site(plot) is :grove(palms) and palms.queue_place == place_in(queue, at) + 1
  }

  claim @soils == old @soils and identical(@aquifer, old @aquifer)

  for place, at in queue {
    invariant is_only_requeued(old @sites, @sites)
    invariant every each, (plot, _) in groves {
      place_in(queue, each) >= place
        or (@site(plot) is :grove(palms) and palms.queue_place == place_in(queue, each) + 1)
    }

    (plot, _) = groves[at]
    if edit @sites[plot.index()] is :grove(palms) { palms.queue_place = place + 1 }
  }
}

fn wells_in_reach(wells: [(Plot, Well)], field: Plot) -> List<Size> {
  claim every at in result { at < wells.size }
  claim every at, (plot, _) in wells { result.has(at) == well.reaches(plot, field) }

  var found = List<Size>()
  for at, (plot, _) in wells {
    invariant every each in found { each < at }

    if well.reaches(plot, field) { found.push(at) }
  }

  found
}

// Returns how many turns each plot gave or received.
fn Oasis.carry_turns(
  edit self,
  dealt: [Turn],
  wells: [(Plot, Well)],
  groves: [(Plot, Grove)],
) -> List<Size> {
  proved require lists_wells(wells, @sites), lists_groves(groves, @sites)
  proved require every turn in dealt {
    turn.well < wells.size
      and turn.grove < groves.size
      and well.reaches(wells[turn.well].0, groves[turn.grove].0)
  }

  proved require every at, (plot, source) in wells {
    turns_from(dealt, at) <= source.supply(@aquifer.level(plot))
  }

  claim @sites == old @sites and fields_keep_salt(old @soils, @soils)
  claim has_carried(old self, self, result)
  claim every at, (plot, _) in wells { result[plot.index()] == turns_from(dealt, at) }
  claim every at, (plot, _) in groves { result[plot.index()] == turns_to(dealt, at) }
  claim every at, (plot, _) in groves {
    @soil(plot).salt_received
      == (old self).soil(plot).salt_received + salt_brought(dealt, wells, at)
  }

  var turns = List.filled(plot_count, Size(0))
  for done, turn in dealt {
    invariant @sites == old @sites and fields_keep_salt(old @soils, @soils)
    invariant has_carried(old self, self, turns)
    invariant every at, (plot, _) in wells { turns[plot.index()] == turns_from(dealt[..done], at) }
    invariant every at, (plot, _) in groves { turns[plot.index()] == turns_to(dealt[..done], at) }
    invariant every at, (plot, _) in groves {
      @soil(plot).salt_received
        == (old self).soil(plot).salt_received + salt_brought(dealt[..done], wells, at)
    }

    (from, source) = wells[turn.well]
    (to, _) = groves[turn.grove]
    prove turns_from(dealt[..done], turn.well) < turns_from(dealt, turn.well)
    prove every at, (plot, _) in wells {
      (plot.index() == from.index()) == (at == turn.well) and plot.index() != to.index()
    }

    prove every at, (plot, _) in groves {
      (plot.index() == to.index()) == (at == turn.grove) and plot.index() != from.index()
    }

    @carry_turn(from, source, to)
    turns[from.index()] += 1
    turns[to.index()] += 1
  }

  turns
}

// This is the only way that water or salt gets into a field.
fn Oasis.carry_turn(edit self, from: Plot, source: Well, to: Plot) {
  // A turn goes from the well that's really there to a grove in its reach.
  proved require @site(from) == :well(source), @site(to) is :grove(_), well.reaches(from, to)

  // A whole turn brings the salt of that well. No other field gets anything.
  claim if (old @aquifer).level(from) >= source.bottom + turn_water {
    @soil(to).salt == (old self).soil(to).salt + salt_in_turn(source.bottom)
      and @soil(to).water_received == (old self).soil(to).water_received + turn_water
  }

  claim every at in 0..plot_count { at == to.index() or @soils[at] == (old @soils)[at] }

  // A well whose bottom is above the water brings a field nothing.
  claim if (old @aquifer).level(from) <= source.bottom { @soils == old @soils }
  claim fields_keep_salt(old @soils, @soils)

  water = @aquifer.pump(from, source.bottom, turn_water)
  @soils[to.index()].irrigate(water, water * source.salinity() / turn_water)
}

// The rest of this file defines the terms that the claims use.

// Says that the rota was told what each well can give and how salty that is, and what each grove
// wants, how salty its field is, and which wells are in its reach.
spec fn describes(
  supplies: [Size],
  salinities: [Size],
  requests: [Request],
  place: Oasis,
  wells: [(Plot, Well)],
  groves: [(Plot, Grove)],
) -> Bool {
  supplies.size == wells.size
    and salinities.size == wells.size
    and requests.size == groves.size
    and (every at, (plot, source) in wells {
      supplies[at] == source.supply(place.aquifer.level(plot))
        and salinities[at] == salt_in_turn(source.bottom)
    })
    and every at, (field, palms) in groves {
      requests[at].turns == palms.turns
        and requests[at].salt == place.soil(field).salt
        and every each, (plot, _) in wells {
          requests[at].wells.has(each) == well.reaches(plot, field)
        }
    }
}

// Says that each grove got the water and the salt of just the turns that it was dealt.
spec fn has_delivered(
  dealt: [Turn],
  before: Oasis,
  after: Oasis,
  wells: [(Plot, Well)],
  groves: [(Plot, Grove)],
) -> Bool {
  every at, (plot, _) in groves {
    poured(before, after, plot) == turns_to(dealt, at) * turn_water
      and after.soil(plot).salt_received
        == before.soil(plot).salt_received + salt_brought(dealt, wells, at)
  }
}

// The salt that a rota brings to a grove, by the depth of the well that gives each of its turns.
spec fn salt_brought(dealt: [Turn], wells: [(Plot, Well)], grove: Int) -> Int {
  dealt.sum(turn => if turn.grove == grove and wells.get(turn.well) is some((_, source)) {
    salt_in_turn(source.bottom)
  } else {
    0
  })
}

spec fn poured(before: Oasis, after: Oasis, plot: Plot) -> Int {
  after.soil(plot).water_received - before.soil(plot).water_received
}

// Says that each well has lifted its `turns`, each grove has had its own, and no other water has
// moved.
spec fn has_carried(before: Oasis, after: Oasis, turns: [Size]) -> Bool {
  turns.size == plot_count and every at in 0..plot_count {
    lifted = if before.sites[at] is :well(_) { turns[at] * turn_water } else { 0 }
    given = if before.sites[at] is :grove(_) { turns[at] * turn_water } else { 0 }
    after.aquifer.levels[at] == before.aquifer.levels[at] - lifted
      and after.soils[at].water_received == before.soils[at].water_received + given
      and after.soils[at].moisture == before.soils[at].moisture + given
      and (given > 0 or after.soils[at] == before.soils[at])
  }
}

// Says that nothing has changed but the groves' places in the queue.
spec fn is_only_requeued(before: [Site], after: [Site]) -> Bool {
  before.size == after.size and every at, site in before {
    if site is :grove(was) {
      after[at] is :grove(now) and grove.differs_only_in_queue(was, now)
    } else {
      after[at] == site
    }
  }
}

// Says that the same wells reach two fields, apart from any that are dry or have no share.
spec fn have_same_wells(place: Oasis, one: Plot, other: Plot) -> Bool {
  every plot in plots {
    if place.site(plot) is :well(source) and source.supply(place.aquifer.level(plot)) > 0 {
      well.reaches(plot, one) == well.reaches(plot, other)
    }
  }
}

// Says that one grove is ahead of another in the queue for odd turns.
spec fn is_ahead(place: Oasis, one: Plot, other: Plot) -> Bool {
  place.site(one) is :grove(first)
    and place.site(other) is :grove(second)
    and (first.queue_place < second.queue_place
      or (first.queue_place == second.queue_place and one.index() < other.index()))
}

// A grove that's short is at most a turn behind another on the same wells. If they ask for the same
// turns, it gains one on the other only by falling behind it in the queue, and gets ahead again
// only by losing one. So over any run of such weeks, their totals differ by one turn at most.
spec fn is_fair_week(before: Oasis, after: Oasis, one: Plot, other: Plot) -> Bool {
  :grove(first) = before.site(one) else return true
  :grove(second) = before.site(other) else return true
  if not have_same_wells(before, one, other) { return true }

  lead = poured(before, after, one) - poured(before, after, other)
  places_lost = Int(is_ahead(before, one, other)) - Int(is_ahead(after, one, other))
  (poured(before, after, one) == first.turns * turn_water or lead >= -turn_water)
    and (first.turns != second.turns or lead == places_lost * turn_water)
}

// Groves that have the same place, as new ones do, queue in the order of their plots.
spec fn is_in_queue_order(queue: [Size], groves: [(Plot, Grove)]) -> Bool {
  every one, (_, first) in groves {
    every other, (_, second) in groves {
      (place_in(queue, one) < place_in(queue, other))
        == (first.queue_place < second.queue_place
          or (first.queue_place == second.queue_place and one < other))
    }
  }
}
