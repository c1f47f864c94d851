// What the tests of several modules share.
import extra/tui { Frame, Run, Style }
import ./grove { Grove }
import ./land { plots }
import ./oasis { Oasis }
import ./well { Well }

// Returns an oasis that was pumped until its pool dried up, and then cleared.
pub fn drained_oasis() -> Oasis {
  var place = Oasis.new()
  for plot in plots.filter(plot => plot.terrain() == :silt) {
    is_well = (plot.column + 2 * plot.row) % 5 == 0
    place.set_site(
      plot,
      if is_well { :well(Well { bottom: 0 }) } else { :grove(Grove.new().with_turns(6)) },
    )
  }

  for week in 0..5 * 48 { place.pass_week(week, :summer, :usual) }
  for plot in plots { place.set_site(plot, :bare) }
  place
}

// Returns the rows of a frame, with a run for each cell. Blanks at the end of a row are left out.
pub fn cells(frame: Frame) -> List<List<Run>> {
  frame.runs().map(row => row.flat_map(run => run.text.char_list()
    .map(char => Run { text: "{char}", style: run.style })))
}

// Returns a cell as a terminal without color shows it.
pub fn without_color(cell: Run) -> Run {
  Run { ..cell, style: Style { ..cell.style, color: :usual, background: :usual } }
}
