// Why the rota wastes nothing. A grove is only refused once all of its wells are exhausted. Those
// have nothing to spare, and give only to groves that have no other well. So all that they have is
// already going to those groves, and one of them can only gain at the cost of another.
part of rota

spec fn Rota.is_sound(self, supplies: [Size], requests: [Request]) -> Bool {
  is_in_reach(@turns, requests)
    and @spare.size == supplies.size
    and every well in 0..supplies.size { @spare[well] + turns_from(@turns, well) == supplies[well] }
}

spec fn has_all(set: Set<Size>, wells: [Size]) -> Bool {
  every well in wells { set.has(well) }
}

spec fn Rota.has_none_to_spare(self, wells: Set<Size>) -> Bool {
  every well in 0..@spare.size { not wells.has(well) or @spare[well] == 0 }
}

// Says that a search has gone on from each well that it tried, to the other wells of its groves.
spec fn Rota.has_followed(self, requests: [Request], tried: Set<Size>, skipped: Set<Size>) -> Bool {
  every turn in @turns {
    if tried.has(turn.well) and not skipped.has(turn.well) {
      draws_only_on(tried, requests, turn.grove)
    }
  }
}

spec fn draws_only_on(wells: Set<Size>, requests: [Request], grove: Int) -> Bool {
  requests.get(grove) is some(request) and has_all(wells, request.wells)
}

spec fn Rota.is_closed(self, requests: [Request], exhausted: Set<Size>) -> Bool {
  @has_none_to_spare(exhausted) and every turn in @turns {
    if exhausted.has(turn.well) { draws_only_on(exhausted, requests, turn.grove) }
  }
}

proof fn exhausted_wells_waste_nothing(
  rota: Rota,
  supplies: [Size],
  requests: [Request],
  exhausted: Set<Size>,
) {
  require names_real_wells(requests, supplies.size),
    rota.is_sound(supplies, requests),
    rota.is_closed(requests, exhausted)
  require every grove in 0..requests.size {
    turns_to(rota.turns, grove) == requests[grove].turns
      or draws_only_on(exhausted, requests, grove)
  }

  claim wastes_nothing(rota.turns, supplies, requests)

  prove every other: List<Turn> {
    if is_possible(other, supplies, requests) and gives_as_much(other, rota.turns, requests.size) {
      gives_as_much(rota.turns, other, requests.size)
    }
  } by {
    wells_give_no_more(other, rota.turns, exhausted, supplies.size)
    groves_get_the_same(other, rota.turns, requests, exhausted, requests.size)
    prove from_wells(rota.turns, exhausted, supplies.size)
      <= to_groves(rota.turns, requests, exhausted, requests.size)
    prove to_groves(other, requests, exhausted, requests.size)
      <= from_wells(other, exhausted, supplies.size)
  }
}

// The turns from those of the first `count` wells that are exhausted.
spec fn from_wells(turns: [Turn], exhausted: Set<Size>, count: Int) -> Int {
  turns.count(turn => turn.well < count and exhausted.has(turn.well))
}

// The turns to those of the first `count` groves that have only exhausted wells.
spec fn to_groves(turns: [Turn], requests: [Request], exhausted: Set<Size>, count: Int) -> Int {
  turns.count(turn => turn.grove < count and draws_only_on(exhausted, requests, turn.grove))
}

proof fn wells_give_no_more(other: [Turn], turns: [Turn], exhausted: Set<Size>, count: Size) {
  require every well in 0..count {
    not exhausted.has(well) or turns_from(other, well) <= turns_from(turns, well)
  }

  claim from_wells(other, exhausted, count) <= from_wells(turns, exhausted, count)

  if count > 0 {
    wells_give_no_more(other, turns, exhausted, count - 1)
    one_more_well(other, exhausted, count - 1)
    one_more_well(turns, exhausted, count - 1)
  }
}

proof fn one_more_well(turns: [Turn], exhausted: Set<Size>, well: Size) {
  claim from_wells(turns, exhausted, well + 1)
    == from_wells(turns, exhausted, well)
      + if exhausted.has(well) { turns_from(turns, well) } else { 0 }
}

proof fn groves_get_the_same(
  other: [Turn],
  turns: [Turn],
  requests: [Request],
  exhausted: Set<Size>,
  count: Size,
) {
  require gives_as_much(other, turns, count)
  claim to_groves(other, requests, exhausted, count) >= to_groves(turns, requests, exhausted, count)
  claim if to_groves(other, requests, exhausted, count)
      == to_groves(turns, requests, exhausted, count) {
    every grove in 0..count {
      not draws_only_on(exhausted, requests, grove)
        or turns_to(other, grove) == turns_to(turns, grove)
    }
  }

  if count > 0 {
    groves_get_the_same(other, turns, requests, exhausted, count - 1)
    one_more_grove(other, requests, exhausted, count - 1)
    one_more_grove(turns, requests, exhausted, count - 1)
  }
}

proof fn one_more_grove(turns: [Turn], requests: [Request], exhausted: Set<Size>, grove: Size) {
  claim to_groves(turns, requests, exhausted, grove + 1)
    == to_groves(turns, requests, exhausted, grove)
      + if draws_only_on(exhausted, requests, grove) { turns_to(turns, grove) } else { 0 }
}
