// Decides which well gives each watering turn in a week. Wells and groves are known here only by
// their positions in the lists that the caller passes.

// A grove's wish for turns, and the wells that are near enough to give them.
pub data Request { turns: Size, wells: List<Size> }

pub data Turn { grove: Size, well: Size }

type Rota { turns: List<Turn>, spare: List<Size> }

// `supplies` has the number of turns that each well can give. Turns are dealt like cards, one to
// each grove in a round, so a shortage is shared. The first to be dealt to changes with the `week`.
pub fn deal(supplies: [Size], requests: [Request], week: Size) -> List<Turn> {
  var rota = Rota { turns: [], spare: copy supplies }

  // A well that couldn't be relieved once can't be relieved later in the week either.
  var exhausted = Set<Size>()
  for round in 0..(requests.map(request => request.turns).max() else 0) {
    for place in 0..requests.size {
      grove = (week + place) % requests.size
      if round >= requests[grove].turns { continue }

      var tried = copy exhausted
      match rota.reserve(requests, grove, edit tried) {
        some(well) => rota.turns.push(Turn { grove, well })
        none => exhausted = tried
      }
    }
  }

  rota.turns
}

// Sets a turn aside for a grove, at whichever of its wells has most to spare. If none has any, this
// makes room at one of them by moving another grove's turn to another well.
fn Rota.reserve(edit self, requests: [Request], grove: Size, edit tried: Set<Size>) -> Size? {
  wells = requests[grove].wells
  fullest = try wells.max_by(well => @spare[well])
  if @spare[fullest] > 0 {
    @spare[fullest] -= 1
    return fullest
  }

  for well in wells {
    if tried.has(well) { continue }
    tried.add(well)
    for at in 0..@turns.size {
      if @turns[at].well != well { continue }
      other_well = @reserve(requests, @turns[at].grove, edit tried) else continue
      @turns[at].well = other_well
      return well
    }
  }

  none
}
