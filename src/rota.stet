// Decides which well gives each watering turn in a week. Wells and groves are known here only by
// their positions in the lists that the caller passes.
import graph

part proofs/rota

// A grove's wish for turns, the wells that are near enough to give them, and the salt in its field.
pub data Request { turns: Size, wells: List<Size>, salt: Size = 0 }

pub data Turn { grove: Size, well: Size }

type Rota {
  turns: List<Turn> = [],
  spare: List<Size>,
  // Whether each grove has an odd turn: one that could have gone instead to a grove that has fewer,
  // and wanted it.
  has_odd_turn: List<Bool>,
}

// `supplies` has the number of turns that each well can give, and `salinities` the salt in one of
// them. `queue` lists every grove, and is to be kept from week to week. Those at its front get any
// odd turns, and then go to the back.
pub fn deal(
  supplies: [Size],
  salinities: [Size],
  requests: [Request],
  edit queue: List<Size>,
  week: Size,
) -> List<Turn> {
  proved require lists_each_once(queue, requests.size), names_real_wells(requests, supplies.size)
  proved require salinities.size == supplies.size
  claim is_possible(result, supplies, requests) and wastes_nothing(result, supplies, requests)
  claim shares_shortages(result, supplies, requests) and shares_salt(result, salinities, requests)
  claim lists_each_once(queue, requests.size)

  claim rotates_odd_turns(result, supplies, requests, old queue, queue)

  by_queue = deal_in_order(supplies, requests, queue)
  queue.sort_by(grove => by_queue.has_odd_turn[grove])
  proof odd_turns_go_to_the_back(old queue, queue, by_queue.has_odd_turn)
  proof places_are_distinct(old queue, requests.size)
  proof places_are_distinct(queue, requests.size)

  // That settles how many turns each grove gets, but not from which wells. The queue stands still
  // while there are no odd turns, so the same groves would always draw the saltier water.
  var granted = requests.map(request => Request { ..request, turns: 0 })
  for done, turn in by_queue.turns {
    invariant granted.size == requests.size
    invariant every grove in 0..requests.size {
      granted[grove].wells == requests[grove].wells
        and granted[grove].turns == turns_to(by_queue.turns[..done], grove)
    }

    granted[turn.grove].turns += 1
  }

  var turns = deal_in_order(supplies, granted, drawing_order(supplies, requests, week)).turns
  prove is_possible(by_queue.turns, supplies, granted)
  prove gives_as_much(by_queue.turns, turns, requests.size)
  prove every grove in 0..requests.size {
    turns_to(turns, grove) == turns_to(by_queue.turns, grove)
  }

  even_out_salt(edit turns, salinities, requests)
  turns
}

// Groves trade turns wherever that brings their fields' salt closer together. Each trade lowers the
// sum of the squares of that salt, so the trading ends.
fn even_out_salt(edit turns: List<Turn>, salinities: [Size], requests: [Request]) {
  proved require is_in_reach(turns, requests), names_real_wells(requests, salinities.size)
  claim is_in_reach(turns, requests) and has_same_totals(turns, old turns)
  claim shares_salt(turns, salinities, requests)

  var salts = requests.map(request => Int(request.salt))
  for done, turn in turns {
    invariant lists_salts(salts, turns[..done], salinities, requests)

    salts[turn.grove] += salinities[turn.well]
  }

  positions = List.filled_by(turns.size, at => at)
  by_well = List.filled_by(salinities.size, well => positions.filter(at => turns[at].well == well))
  loop {
    // Trading keeps both lists true of the turns.
    invariant lists_salts(salts, turns, salinities, requests) and lists_by_well(by_well, turns)

    var has_traded = false
    for one in 0..turns.size {
      invariant is_in_reach(turns, requests) and has_same_totals(turns, old turns)
      invariant lists_salts(salts, turns, salinities, requests) and lists_by_well(by_well, turns)
      invariant has_traded or every at in 0..one {
        every other in turns {
          not is_fair_trade(turns[at], other, salts, salinities, requests)
        }
      }

      salty = turns[one]
      offers = requests[salty.grove].wells
        .filter(well => salinities[well] < salinities[salty.well])
        .flat_map(well => by_well[well])
      other = offers.first_where(at => is_fair_trade(salty, turns[at], salts, salinities, requests))
        else continue
      fresh = turns[other]
      moved = salinities[salty.well] - salinities[fresh.well]
      turns[one].grove = fresh.grove
      turns[other].grove = salty.grove
      salts[salty.grove] -= moved
      salts[fresh.grove] += moved
      has_traded = true
    }

    if not has_traded { return }
  }
}

fn is_fair_trade(
  salty: Turn,
  fresh: Turn,
  salts: [Int],
  salinities: [Size],
  requests: [Request],
) -> Bool {
  0 < salinities[salty.well] - salinities[fresh.well] < salts[salty.grove] - salts[fresh.grove]
    and requests[fresh.grove].wells.has(salty.well)
    and requests[salty.grove].wells.has(fresh.well)
}

// Returns the order in which groves choose their wells this week. Those that share wells, directly
// or through other groves, go first in rotation, however many groves there are elsewhere.
fn drawing_order(supplies: [Size], requests: [Request], week: Size) -> List<Size> {
  claim lists_each_once(result, requests.size)

  // Here the wells are numbered after the groves.
  var linked = graph.UnionFind.new()
  for grove, request in requests {
    for well in request.wells {
      if supplies[well] > 0 { _ = linked.union(grove, requests.size + well) }
    }
  }

  groves = List.filled_by(requests.size, grove => Size(grove))
  prove lists_each_once(groves, requests.size)
  labels = linked.labels(requests.size)
  groups = groves.group_by(grove => labels[grove])
  var order = List<Size>()
  for _, group in groups {
    invariant every grove in order { grove < requests.size }
    invariant every grove in 0..requests.size {
      order.count_of(grove) == Int(not _rest.has(labels[grove]))
    }

    first = week % group.size

    order.extend(group[first..])
    order.extend(group[..first])
  }

  order
}

// Turns are dealt like cards, one to each grove in a round, so a shortage is shared.
fn deal_in_order(supplies: [Size], requests: [Request], order: [Size]) -> Rota {
  proved require lists_each_once(order, requests.size), names_real_wells(requests, supplies.size)
  claim is_possible(result.turns, supplies, requests)
  claim wastes_nothing(result.turns, supplies, requests)
  claim shares_shortages(result.turns, supplies, requests)
  claim result.has_odd_turn.size == requests.size and result.is_fair(supplies, requests, order)

  proof places_are_distinct(order, requests.size)
  var rota = Rota { spare: copy supplies, has_odd_turn: List.filled(requests.size, false) }

  // A well that couldn't be relieved once can't be relieved later in the week either.
  var exhausted = Set<Size>()
  for round in 0..(requests.map(request => request.turns).max() else 0) {
    invariant rota.has_reached(round, 0, supplies, requests, order, exhausted)
    invariant rota.is_fair(supplies, requests, order)

    dealt_before = rota.turns.size
    for place, grove in order {
      invariant rota.has_reached(round, place, supplies, requests, order, exhausted)
      invariant rota.is_fair_midway(supplies, requests, order, round)
      invariant dealt_before <= rota.turns.size and every each in 0..requests.size {
        turns_to(rota.turns[dealt_before..], each) == Int(turns_to(rota.turns, each) > round)
      }

      if round >= requests[grove].turns { continue }

      proof peers_are_level(rota, supplies, requests, order, exhausted, round, place)
      var tried = copy exhausted
      match rota.reserve(requests, grove, edit tried) {
        some(well) => {
          prove supplies[well] > 0 and not is_cut_off(supplies, requests, exhausted, grove)
          spec reserved = rota
          rota.turns.push(Turn { grove, well })
          proof one_more_turn_is_fair(reserved, rota, supplies, requests, order, round, grove)
        }
        none => exhausted = tried
      }
    }

    // Whatever an exhausted well gave in this round could have gone to a grove that was refused.
    spec unmarked = rota
    proof exhausted_wells_give_to_the_cut_off(rota, supplies, requests, exhausted)
    for done, turn in rota.turns[dealt_before..] {
      invariant rota.has_odd_turn.size == requests.size
      invariant every each in 0..requests.size {
        rota.has_odd_turn[each]
          == (unmarked.has_odd_turn[each]
            or (is_cut_off(supplies, requests, exhausted, each)
              and turns_to(unmarked.turns[dealt_before..][..done], each) > 0))
      }

      if exhausted.has(turn.well) { rota.has_odd_turn[turn.grove] = true }
    }
  }

  proof exhausted_wells_waste_nothing(rota, supplies, requests, exhausted)
  rota
}

// Sets a turn aside for a grove, at whichever of its wells has most to spare. If none has any, this
// makes room at one of them by moving another grove's turn to another well.
fn Rota.reserve(edit self, requests: [Request], grove: Size, edit tried: Set<Size>) -> Size? {
  proved require is_in_reach(@turns, requests),
    names_real_wells(requests, @spare.size),
    @has_none_to_spare(tried)
  claim @has_none_to_spare(tried)
  claim if result is some(well) { not (old tried).has(well) }

  // A search that fails has tried every well that could have helped.
  claim if result is none {
    has_all(tried, requests[grove].wells) and @has_followed(requests, tried, old tried)
  }

  claim is_in_reach(@turns, requests)
  claim @spare.size == old @spare.size
    and @turns.size == old @turns.size
    and @has_odd_turn == old @has_odd_turn
  claim if result is some(well) { requests[grove].wells.has(well) } else { self == old self }
  claim every well in old tried { tried.has(well) }

  // Turns may move to other wells, but each stays with its grove.
  claim every at, turn in old @turns {
    @turns[at].grove == turn.grove
      and (@turns[at] == turn
        or not ((old tried).has(turn.well) or (old tried).has(@turns[at].well)))
  }

  claim every other in 0..requests.size { turns_to(@turns, other) == turns_to(old @turns, other) }

  // Only the turn that's set aside is missing from what the wells have given or can spare.
  claim every well in 0..@spare.size {
    @spare[well] + turns_from(@turns, well) + Int(result is some(found) and found == well)
      == (old @spare)[well] + turns_from(old @turns, well)
  }

  wells = requests[grove].wells
  fullest = try wells.max_by(well => @spare[well])
  if @spare[fullest] > 0 {
    @spare[fullest] -= 1
    return fullest
  }

  for done, well in wells {
    invariant self == old self and every each in old tried { tried.has(each) }
    invariant @has_none_to_spare(tried)
      and has_all(tried, wells[..done])
      and @has_followed(requests, tried, old tried)

    if tried.has(well) { continue }
    tried.add(well)
    for at in 0..@turns.size {
      invariant self == old self and tried.has(well) and every each in old tried { tried.has(each) }

      invariant @has_none_to_spare(tried) and has_all(tried, wells[..done])
      invariant every index, turn in @turns {
        if tried.has(turn.well)
            and not (old tried).has(turn.well)
            and (turn.well != well or index < at) {
          has_all(tried, requests[turn.grove].wells)
        }
      }

      if @turns[at].well != well { continue }
      other_well = @reserve(requests, @turns[at].grove, edit tried) else continue
      @turns[at].well = other_well
      return well
    }
  }

  none
}

// The rest of this file defines the terms that the claims use.

pub spec fn turns_to(turns: [Turn], grove: Int) -> Int { turns.count(turn => turn.grove == grove) }
pub spec fn turns_from(turns: [Turn], well: Int) -> Int { turns.count(turn => turn.well == well) }

// Says that each turn comes from a well in reach of its grove.
pub spec fn is_in_reach(turns: [Turn], requests: [Request]) -> Bool {
  every turn in turns {
    turn.grove < requests.size and requests[turn.grove].wells.has(turn.well)
  }
}

// Says also that no well gives more than it has, and no grove gets more than it asked for.
pub spec fn is_possible(turns: [Turn], supplies: [Size], requests: [Request]) -> Bool {
  is_in_reach(turns, requests)
    and (every well in 0..supplies.size { turns_from(turns, well) <= supplies[well] })
    and every grove in 0..requests.size { turns_to(turns, grove) <= requests[grove].turns }
}

// Says that no possible rota gives a grove more than this one does, without giving another less.
pub spec fn wastes_nothing(turns: [Turn], supplies: [Size], requests: [Request]) -> Bool {
  every other: List<Turn> {
    if is_possible(other, supplies, requests) and gives_as_much(other, turns, requests.size) {
      gives_as_much(turns, other, requests.size)
    }
  }
}

pub spec fn gives_as_much(turns: [Turn], other: [Turn], groves: Int) -> Bool {
  every grove in 0..groves { turns_to(turns, grove) >= turns_to(other, grove) }
}

// Says that two groves have the same wells, apart from any that have nothing to give.
pub spec fn draw_alike(supplies: [Size], requests: [Request], one: Int, other: Int) -> Bool {
  requests.get(one) is some(first)
    and requests.get(other) is some(second)
    and every well in 0..supplies.size {
      supplies[well] == 0 or first.wells.has(well) == second.wells.has(well)
    }
}

// Says that they ask for the same turns too.
pub spec fn are_peers(supplies: [Size], requests: [Request], one: Int, other: Int) -> Bool {
  draw_alike(supplies, requests, one, other) and requests[one].turns == requests[other].turns
}

// Says that a grove that's short is at most one turn behind any other that draws on the same wells.
pub spec fn shares_shortages(turns: [Turn], supplies: [Size], requests: [Request]) -> Bool {
  every one in 0..requests.size {
    every other in 0..requests.size {
      if draw_alike(supplies, requests, one, other) and turns_to(turns, one) < requests[one].turns {
        turns_to(turns, other) <= turns_to(turns, one) + 1
      }
    }
  }
}

// Says that each grove gets as many turns as in another rota, and each well gives as many.
spec fn has_same_totals(turns: [Turn], other: [Turn]) -> Bool {
  turns.size == other.size
    and (every grove: Int { turns_to(turns, grove) == turns_to(other, grove) })
    and every well: Int { turns_from(turns, well) == turns_from(other, well) }
}

// The salt in a grove's field once it has had its turns.
spec fn salt_after(turns: [Turn], salinities: [Size], requests: [Request], grove: Int) -> Int {
  (requests.get(grove)?.salt else 0)
    + turns.sum(turn => if turn.grove == grove { salt_in(turn, salinities) } else { 0 })
}

spec fn salt_in(turn: Turn, salinities: [Size]) -> Int { salinities.get(turn.well) else 0 }

spec fn lists_salts(salts: [Int], turns: [Turn], salinities: [Size], requests: [Request]) -> Bool {
  salts.size == requests.size
    and every grove, salt in salts { salt == salt_after(turns, salinities, requests, grove) }
}

// Says that these are the positions of each well's turns.
spec fn lists_by_well(by_well: [List<Int>], turns: [Turn]) -> Bool {
  every at, turn in turns { by_well.get(turn.well) is some(found) and found.has(at) }
}

// Says that where two groves could have had each other's turns, the one that got the saltier turn
// ends up with no more salt than the other, apart from the difference between those two turns.
pub spec fn shares_salt(turns: [Turn], salinities: [Size], requests: [Request]) -> Bool {
  every one in turns {
    every other in turns {
      extra = salt_in(one, salinities) - salt_in(other, salinities)
      if extra > 0
          and can_draw(requests, one.grove, other.well)
          and can_draw(requests, other.grove, one.well) {
        salt_after(turns, salinities, requests, one.grove)
          <= salt_after(turns, salinities, requests, other.grove) + extra
      }
    }
  }
}

spec fn can_draw(requests: [Request], grove: Int, well: Size) -> Bool {
  requests.get(grove) is some(request) and request.wells.has(well)
}

// Says that a grove gains a turn on a peer only by giving up its place ahead of it, and gets that
// place back only when the peer has caught up. So over any run of weeks they're within one turn.
pub spec fn rotates_odd_turns(
  turns: [Turn],
  supplies: [Size],
  requests: [Request],
  before: [Size],
  after: [Size],
) -> Bool {
  every one in 0..requests.size {
    every other in 0..requests.size {
      if are_peers(supplies, requests, one, other) {
        turns_to(turns, one) - turns_to(turns, other)
          == Int(place_in(before, one) < place_in(before, other))
            - Int(place_in(after, one) < place_in(after, other))
      }
    }
  }
}

pub spec fn place_in(queue: [Size], grove: Int) -> Int {
  queue.find_where(each => each == grove) else queue.size
}

pub spec fn names_real_wells(requests: [Request], wells: Int) -> Bool {
  every request in requests {
    every well in request.wells { well < wells }
  }
}

pub spec fn lists_each_once(order: [Size], groves: Int) -> Bool {
  (every grove in order { grove < groves })
    and every grove in 0..groves { order.count_of(grove) == 1 }
}
