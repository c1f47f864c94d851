// Why the rota wastes nothing. A grove is only refused once all of its wells are exhausted. Those
// have nothing to spare, and give only to groves that have no other well. So all that they have is
// already going to those groves, and one of them can only gain at the cost of another.
part of rota

// Says that every turn is in reach, and that each well has given or can spare just its supply.
spec fn Rota.is_sound(self, supplies: [Size], requests: [Request]) -> Bool {
  is_in_reach(@turns, requests)
    and @spare.size == supplies.size
    and every well in 0..supplies.size { @spare[well] + turns_from(@turns, well) == supplies[well] }
}

spec fn has_all(set: Set<Size>, wells: [Size]) -> Bool {
  every well in wells { set.has(well) }
}

spec fn Rota.has_none_to_spare(self, wells: Set<Size>) -> Bool {
  every well in 0..@spare.size { not wells.has(well) or @spare[well] == 0 }
}

// Says that a search has gone on from each well that it tried, to the other wells of its groves.
spec fn Rota.has_followed(self, requests: [Request], tried: Set<Size>, skipped: Set<Size>) -> Bool {
  every turn in @turns {
    if tried.has(turn.well) and not skipped.has(turn.well) {
      draws_only_on(tried, requests, turn.grove)
    }
  }
}

spec fn draws_only_on(wells: Set<Size>, requests: [Request], grove: Int) -> Bool {
  requests.get(grove) is some(request) and has_all(wells, request.wells)
}

// Says that the exhausted wells have nothing to spare, and no turn of theirs can be moved
// elsewhere.
spec fn Rota.is_closed(self, requests: [Request], exhausted: Set<Size>) -> Bool {
  @has_none_to_spare(exhausted) and every turn in @turns {
    if exhausted.has(turn.well) { draws_only_on(exhausted, requests, turn.grove) }
  }
}

proof fn exhausted_wells_waste_nothing(
  rota: Rota,
  supplies: [Size],
  requests: [Request],
  exhausted: Set<Size>,
) {
  require names_real_wells(requests, supplies.size),
    rota.is_sound(supplies, requests),
    rota.is_closed(requests, exhausted)
  require every grove in 0..requests.size {
    turns_to(rota.turns, grove) == requests[grove].turns
      or draws_only_on(exhausted, requests, grove)
  }

  claim wastes_nothing(rota.turns, supplies, requests)

  prove every other: List<Turn> {
    if is_possible(other, supplies, requests) and gives_as_much(other, rota.turns, requests.size) {
      gives_as_much(rota.turns, other, requests.size)
    }
  } by {
    no_grove_can_gain(rota, other, supplies, requests, exhausted)
  }
}

proof fn no_grove_can_gain(
  rota: Rota,
  other: [Turn],
  supplies: [Size],
  requests: [Request],
  exhausted: Set<Size>,
) {
  require names_real_wells(requests, supplies.size),
    rota.is_sound(supplies, requests),
    rota.is_closed(requests, exhausted)
  require is_possible(other, supplies, requests), gives_as_much(other, rota.turns, requests.size)
  claim every grove in 0..requests.size {
    if draws_only_on(exhausted, requests, grove) {
      turns_to(other, grove) == turns_to(rota.turns, grove)
    }
  }

  wells_give_no_more(other, rota.turns, exhausted, supplies.size)
  groves_get_the_same(other, rota.turns, requests, exhausted, requests.size)

  // All that the exhausted wells give here goes to groves that have no other well.
  prove from_wells(rota.turns, exhausted, supplies.size)
    <= to_groves(rota.turns, requests, exhausted, requests.size)

  // In any other rota, those groves still have to get all of their turns from those wells.
  prove to_groves(other, requests, exhausted, requests.size)
    <= from_wells(other, exhausted, supplies.size)
}

// The turns from those of the first `count` wells that are exhausted.
spec fn from_wells(turns: [Turn], exhausted: Set<Size>, count: Int) -> Int {
  turns.count(turn => turn.well < count and exhausted.has(turn.well))
}

// The turns to those of the first `count` groves that have only exhausted wells.
spec fn to_groves(turns: [Turn], requests: [Request], exhausted: Set<Size>, count: Int) -> Int {
  turns.count(turn => turn.grove < count and draws_only_on(exhausted, requests, turn.grove))
}

proof fn wells_give_no_more(other: [Turn], turns: [Turn], exhausted: Set<Size>, count: Size) {
  require every well in 0..count {
    not exhausted.has(well) or turns_from(other, well) <= turns_from(turns, well)
  }

  claim from_wells(other, exhausted, count) <= from_wells(turns, exhausted, count)

  if count > 0 {
    wells_give_no_more(other, turns, exhausted, count - 1)
    one_more_well(other, exhausted, count - 1)
  }
}

proof fn one_more_well(turns: [Turn], exhausted: Set<Size>, well: Size) {
  claim from_wells(turns, exhausted, well + 1)
    == from_wells(turns, exhausted, well)
      + if exhausted.has(well) { turns_from(turns, well) } else { 0 }
}

proof fn groves_get_the_same(
  other: [Turn],
  turns: [Turn],
  requests: [Request],
  exhausted: Set<Size>,
  count: Size,
) {
  require gives_as_much(other, turns, count)
  claim to_groves(other, requests, exhausted, count) >= to_groves(turns, requests, exhausted, count)
  claim if to_groves(other, requests, exhausted, count)
      == to_groves(turns, requests, exhausted, count) {
    every grove in 0..count {
      not draws_only_on(exhausted, requests, grove)
        or turns_to(other, grove) == turns_to(turns, grove)
    }
  }

  if count > 0 {
    groves_get_the_same(other, turns, requests, exhausted, count - 1)
    one_more_grove(other, requests, exhausted, count - 1)
  }
}

proof fn one_more_grove(turns: [Turn], requests: [Request], exhausted: Set<Size>, grove: Size) {
  claim to_groves(turns, requests, exhausted, grove + 1)
    == to_groves(turns, requests, exhausted, grove)
      + if draws_only_on(exhausted, requests, grove) { turns_to(turns, grove) } else { 0 }
}

// The rest of this file shows why the rota is fair. Groves that draw on the same wells are cut off
// at the same moment, and until then they're dealt to in step.

// What's known when dealing comes to this place in the order, in this round.
spec fn Rota.has_reached(
  self,
  round: Int,
  place: Int,
  supplies: [Size],
  requests: [Request],
  order: [Size],
  exhausted: Set<Size>,
) -> Bool {
  @is_sound(supplies, requests)
    and @is_closed(requests, exhausted)
    and shares_shortages(@turns, supplies, requests)
    and @has_odd_turn.size == requests.size
    and (every grove in 0..requests.size {
      due = min(round + Int(place_in(order, grove) < place), requests[grove].turns)
      turns_to(@turns, grove) == due
        or (turns_to(@turns, grove) < due and has_all(exhausted, requests[grove].wells))
    })
    and every grove in 0..requests.size {
      not @has_odd_turn[grove] or is_cut_off(supplies, requests, exhausted, grove)
    }
}

// Says that each of a grove's wells is exhausted, or had nothing to give in the first place.
spec fn is_cut_off(
  supplies: [Size],
  requests: [Request],
  exhausted: Set<Size>,
  grove: Int,
) -> Bool {
  requests.get(grove) is some(request) and every well in 0..supplies.size {
    supplies[well] == 0 or not request.wells.has(well) or exhausted.has(well)
  }
}

spec fn Rota.is_odd(self, grove: Int) -> Bool { @has_odd_turn.get(grove) else false }

// Says that the earlier of two peers has as many turns as the later, or else one more, which is
// odd.
spec fn Rota.is_fair_to(self, earlier: Int, later: Int) -> Bool {
  lead = turns_to(@turns, earlier) - turns_to(@turns, later)
  (lead == 0 and @is_odd(earlier) == @is_odd(later))
    or (lead == 1 and @is_odd(earlier) and not @is_odd(later))
}

spec fn Rota.is_fair(self, supplies: [Size], requests: [Request], order: [Size]) -> Bool {
  every one in 0..requests.size {
    every other in 0..requests.size {
      if are_peers(supplies, requests, one, other)
          and place_in(order, one) < place_in(order, other) {
        @is_fair_to(one, other)
      }
    }
  }
}

// Partway through a round, a grove may also lead a peer by a turn that isn't yet marked as odd.
spec fn Rota.is_fair_midway(
  self,
  supplies: [Size],
  requests: [Request],
  order: [Size],
  round: Int,
) -> Bool {
  every one in 0..requests.size {
    every other in 0..requests.size {
      if are_peers(supplies, requests, one, other)
          and place_in(order, one) < place_in(order, other) {
        @is_fair_to(one, other)
          or (turns_to(@turns, one) == round + 1
            and turns_to(@turns, other) == round
            and not @is_odd(one)
            and not @is_odd(other))
      }
    }
  }
}

proof fn peers_are_level(
  rota: Rota,
  supplies: [Size],
  requests: [Request],
  order: [Size],
  exhausted: Set<Size>,
  round: Size,
  place: Size,
) {
  require place < order.size, rota.has_reached(round, place, supplies, requests, order, exhausted)
  claim every each in 0..requests.size {
    if draw_alike(supplies, requests, order[place], each)
        and not is_cut_off(supplies, requests, exhausted, order[place]) {
      not rota.is_odd(each)
        and turns_to(rota.turns, each)
          == min(round + Int(place_in(order, each) < place), requests[each].turns)
    }
  }
}

proof fn one_more_turn_is_fair(
  before: Rota,
  after: Rota,
  supplies: [Size],
  requests: [Request],
  order: [Size],
  round: Size,
  grove: Size,
) {
  require grove < requests.size,
    round < requests[grove].turns,
    after.has_odd_turn == before.has_odd_turn
  require before.is_fair_midway(supplies, requests, order, round),
    shares_shortages(before.turns, supplies, requests)
  require every each in 0..requests.size {
    turns_to(after.turns, each) == turns_to(before.turns, each) + Int(each == grove)
  }

  require every each in 0..requests.size {
    if draw_alike(supplies, requests, grove, each) {
      not before.is_odd(each)
        and turns_to(before.turns, each)
          == min(round + Int(place_in(order, each) < place_in(order, grove)), requests[each].turns)
    }
  }

  claim after.is_fair_midway(supplies, requests, order, round)
  claim shares_shortages(after.turns, supplies, requests)
}

proof fn exhausted_wells_give_to_the_cut_off(
  rota: Rota,
  supplies: [Size],
  requests: [Request],
  exhausted: Set<Size>,
) {
  require names_real_wells(requests, supplies.size),
    rota.is_sound(supplies, requests),
    rota.is_closed(requests, exhausted)
  claim every turn in rota.turns {
    exhausted.has(turn.well) == is_cut_off(supplies, requests, exhausted, turn.grove)
  }
}

pub proof fn places_are_distinct(order: [Size], groves: Size) {
  require lists_each_once(order, groves)
  claim every grove in 0..groves {
    0 <= place_in(order, grove) < order.size and order[place_in(order, grove)] == grove
  }

  claim every place, grove in order { place_in(order, grove) == place }

  prove every place, grove in order { place_in(order, grove) == place } by {
    prove order.count_of(grove) == 1
  }
}

proof fn odd_turns_go_to_the_back(before: [Size], after: [Size], is_odd: [Bool]) {
  require lists_each_once(before, is_odd.size), lists_each_once(after, is_odd.size)
  require every j in 0..after.size {
    every i in 0..j {
      if is_odd[after[i]] == is_odd[after[j]] {
        appears_before(before, after[i], after[j])
      } else {
        is_odd[after[j]]
      }
    }
  }

  claim every one in 0..is_odd.size {
    every other in 0..is_odd.size {
      (place_in(after, one) < place_in(after, other))
        == if is_odd[one] == is_odd[other] {
          place_in(before, one) < place_in(before, other)
        } else {
          is_odd[other]
        }
    }
  }

  places_are_distinct(before, is_odd.size)
}
