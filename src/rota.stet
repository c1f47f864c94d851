// Decides which well gives each watering turn in a week. Wells and groves are known here only by
// their positions in the lists that the caller passes.
import graph

// A grove's wish for turns, and the wells that are near enough to give them.
pub data Request { turns: Size, wells: List<Size> }

pub data Turn { grove: Size, well: Size }

type Rota {
  turns: List<Turn> = [],
  spare: List<Size>,
  // Whether each grove has an odd turn: one that could have gone instead to a grove that has fewer,
  // and wanted it.
  has_odd_turn: List<Bool>,
}

// `supplies` has the number of turns that each well can give. `queue` lists every grove, and is to
// be kept from week to week. Those at its front get any odd turns, and then go to the back.
pub fn deal(
  supplies: [Size],
  requests: [Request],
  edit queue: List<Size>,
  week: Size,
) -> List<Turn> {
  by_queue = deal_in_order(supplies, requests, queue)
  queue.sort_by(grove => by_queue.has_odd_turn[grove])

  // That settles how many turns each grove gets, but not from which wells. The queue stands still
  // while there are no odd turns, so the same groves would always draw the saltier water.
  var granted = requests.map(request => Request { ..request, turns: 0 })
  for turn in by_queue.turns { granted[turn.grove].turns += 1 }
  deal_in_order(supplies, granted, drawing_order(supplies, requests, week)).turns
}

// Returns the order in which groves choose their wells this week. Those that share wells, directly
// or through other groves, go first in rotation, however many groves there are elsewhere.
fn drawing_order(supplies: [Size], requests: [Request], week: Size) -> List<Size> {
  // Here the wells are numbered after the groves.
  var linked = graph.UnionFind.new()
  for grove, request in requests {
    for well in request.wells {
      if supplies[well] > 0 { _ = linked.union(grove, requests.size + well) }
    }
  }

  groves = List.filled_by(requests.size, grove => Size(grove))
  var order = List<Size>()
  for _, group in groves.group_by(grove => linked.find(grove)) {
    for place in 0..group.size { order.push(group[(week + place) % group.size]) }
  }

  order
}

// Turns are dealt like cards, one to each grove in a round, so a shortage is shared.
fn deal_in_order(supplies: [Size], requests: [Request], order: [Size]) -> Rota {
  var rota = Rota { spare: copy supplies, has_odd_turn: List.filled(requests.size, false) }

  // A well that couldn't be relieved once can't be relieved later in the week either.
  var exhausted = Set<Size>()
  for round in 0..(requests.map(request => request.turns).max() else 0) {
    dealt_before = rota.turns.size
    for grove in order {
      if round >= requests[grove].turns { continue }

      var tried = copy exhausted
      match rota.reserve(requests, grove, edit tried) {
        some(well) => rota.turns.push(Turn { grove, well })
        none => exhausted = tried
      }
    }

    // Whatever an exhausted well gave in this round could have gone to a grove that was refused.
    for turn in rota.turns[dealt_before..] {
      if exhausted.has(turn.well) { rota.has_odd_turn[turn.grove] = true }
    }
  }

  rota
}

// Sets a turn aside for a grove, at whichever of its wells has most to spare. If none has any, this
// makes room at one of them by moving another grove's turn to another well.
fn Rota.reserve(edit self, requests: [Request], grove: Size, edit tried: Set<Size>) -> Size? {
  wells = requests[grove].wells
  fullest = try wells.max_by(well => @spare[well])
  if @spare[fullest] > 0 {
    @spare[fullest] -= 1
    return fullest
  }

  for well in wells {
    if tried.has(well) { continue }
    tried.add(well)
    for at in 0..@turns.size {
      if @turns[at].well != well { continue }
      other_well = @reserve(requests, @turns[at].grove, edit tried) else continue
      @turns[at].well = other_well
      return well
    }
  }

  none
}
