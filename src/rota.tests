fn received(turns: [Turn], grove: Int) -> Int { turns.count(turn => turn.grove == grove) }
fn given(turns: [Turn], well: Int) -> Int { turns.count(turn => turn.well == well) }

fn new_queue(requests: [Request]) -> List<Size> {
  List.filled_by(requests.size, grove => Size(grove))
}

fn all_fresh(supplies: [Size]) -> List<Size> { List.filled(supplies.size, Size(2)) }

fn deal_once(supplies: [Size], requests: [Request], week: Size) -> List<Turn> {
  var queue = new_queue(requests)
  deal(supplies, all_fresh(supplies), requests, edit queue, week)
}

// Takes the wells' supplies for each week, and returns how many turns each grove got in it.
fn deal_weeks(weeks: [List<Size>], requests: [Request]) -> List<List<Int>> {
  var queue = new_queue(requests), counts = List<List<Int>>()
  for week, supplies in weeks {
    turns = deal(supplies, all_fresh(supplies), requests, edit queue, week)
    counts.push(List.filled_by(requests.size, grove => received(turns, grove)))
  }

  counts
}

test "a shortage is shared, and the odd turn goes to each grove in its week" {
  requests = List.filled(3, Request { turns: 4, wells: [0] })
  expect deal_weeks([[7], [7], [7]], requests) == [[3, 2, 2], [2, 3, 2], [2, 2, 3]]
}

test "the queue waits through weeks that have no odd turn" {
  requests = [Request { turns: 3, wells: [0] }, Request { turns: 6, wells: [0] }]
  (supply, counts): (Size, List<Int>) = each((0, [0, 0]), (4, [2, 2]), (7, [3, 4]), (24, [3, 6]))
  expect deal_weeks([[5], [supply], [5]], requests) == [[3, 2], counts, [2, 3]]
}

test "the odd turn goes round groves that only share wells through another" {
  requests = [
    Request { turns: 3, wells: [0] },
    Request { turns: 1, wells: [0, 1] },
    Request { turns: 3, wells: [1] },
  ]
  expect deal_weeks([[3, 3], [3, 3], [3, 3]], requests) == [[3, 1, 2], [2, 1, 3], [3, 1, 2]]
}

test "wells that serve the same grove share the pumping" {
  turns = deal_once([10, 10], [Request { turns: 6, wells: [0, 1] }], 0)
  expect given(turns, 0) == 3 and given(turns, 1) == 3
}

test "a grove with two wells leaves one to the grove that has no other" {
  turns =
    deal_once([5, 4], [Request { turns: 4, wells: [0, 1] }, Request { turns: 5, wells: [0] }], 0)
  expect received(turns, 0) == 4 and received(turns, 1) == 5
}

test "a well with nothing to give doesn't link groves, when they choose their wells" {
  // The first two groves share the first two wells. The third can reach only the empty one.
  pair = List.filled(2, Request { turns: 1, wells: [0, 1, 2] })
  requests = pair + [Request { turns: 1, wells: [2] }]
  week = Size(each(0..6))
  expect deal_once([1, 1, 0], requests, week) == deal_once([1, 1, 0], pair, week)
}

test "the fresher water goes to the saltier field, until the two are even" {
  (salt, fresh_turns): (Size, Int) = each((0, 2), (10, 3), (20, 4), (5000, 4))
  requests = [Request { turns: 4, wells: [0, 1] }, Request { turns: 4, wells: [0, 1], salt }]
  var queue = new_queue(requests)
  turns = deal([24, 24], [2, 7], requests, edit queue, each(0, 1))
  expect turns.count(turn => turn == Turn { grove: 1, well: 0 }) == fresh_turns
    and given(turns, 0) == 4
}

test "groves that can't trade take turns at the well that they share" {
  requests = [Request { turns: 1, wells: [0, 1] }, Request { turns: 1, wells: [0, 2] }]
  week = Size(each(0..4))
  expect deal_once([1, 1, 1], requests, week).has(Turn { grove: week % 2, well: 0 })
}

test "a grove with no well gets nothing" {
  expect deal_once([9], [Request { turns: 4, wells: [] }], 0).is_empty()
  expect deal_once([], [], 5).is_empty()
}

type Few = Int where 0 <= it <= 6

// Some of four wells, with a bit for each.
type WellSet = Int where 0 <= it < 16

fn members(set: WellSet) -> List<Size> {
  var wells = List<Size>()
  for well in 0..4 {
    if ((set >> well) & 1) == 1 { wells.push(well) }
  }

  wells
}

// The most turns that any rota could give. For each set of wells, that's at most all of their
// supply plus the wishes of the groves that have some other well, and the least such bound can be
// met.
fn most_possible(supplies: [Size], wishes: [(Few, WellSet)], max_turns: Int) -> Int {
  bounds = List.filled_by(
    16,
    set => members(set).sum(well => supplies[well])
      + wishes.sum(((turns, wells)) => if (wells & ~set) == 0 { 0 } else { min(turns, max_turns) }),
  )
  bounds.min() else panic("there are 16")
}

test "every rota is within the limits, wastes nothing and is fair" (
  supply: [Few; 4],
  wishes: List<(Few, WellSet)>,
  week: u8,
) {
  supplies: List<Size> = supply.map(turns => Size(2 * turns))
  requests = wishes.map(((turns, wells)) => Request { turns, wells: members(wells) })
  turns = deal_once(supplies, requests, week)

  expect turns.all(turn => requests[turn.grove].wells.has(turn.well))
  for well, limit in supplies { expect given(turns, well) <= limit }

  counts = List.filled_by(requests.size, grove => received(turns, grove))
  for grove, request in requests {
    expect counts[grove] <= request.turns
    for other, rival in requests {
      if rival.wells == request.wells and counts[grove] < request.turns {
        expect counts[other] <= counts[grove] + 1
      }
    }
  }

  // As many groves as possible get a first turn, then a second, and so on.
  for round in 1..=6 {
    expect counts.sum(count => min(count, round)) == most_possible(supplies, wishes, round)
  }
}

// Whether the wells could give these counts: no set of them is relied on for more than it has.
fn can_give(supplies: [Size], reach: [WellSet], counts: [Int]) -> Bool {
  for set in 0..16 {
    var needed = 0
    for grove, wells in reach {
      if (wells & ~set) == 0 { needed += counts[grove] }
    }

    if needed > members(set).sum(well => supplies[well]) { return false }
  }

  true
}

test "no grove is passed over twice for the same rival without an odd turn in between" (
  weeks: [[Few; 4]; 16],
  wishes: [(Few, WellSet); 8],
) {
  reach = wishes.map(((_, wells)) => wells)
  requests = wishes.map(((turns, wells)) => Request { turns, wells: members(wells) })
  supplies = weeks.map(supply => supply.map(turns => Size(turns)))

  // Each pair is a grove that's waiting for an odd turn, and a rival that has had one meanwhile.
  var waiting = List<(Size, Size)>()
  for week, counts in deal_weeks(supplies, requests) {
    var passed_over = List<(Size, Size)>()
    for grove, request in requests {
      for rival in 0..requests.size {
        if counts[grove] >= min(request.turns, counts[rival]) { continue }
        var instead = copy counts
        instead[grove] += 1
        instead[rival] -= 1
        if can_give(supplies[week], reach, instead) { passed_over.push((grove, rival)) }
      }
    }

    expect not passed_over.any(pair => waiting.has(pair))
    waiting.retain(((grove, _)) => not passed_over.any(((_, winner)) => winner == grove))
    waiting.append(passed_over)
  }
}
