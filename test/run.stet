// Types into the built program, PROGRAM, on a terminal of its own, and checks what it draws.
//
// It holds keys down, plays one whole game, and then times the outlook of a large village, before
// and after its wells are kept deep. Screens are tested in src/screens/.
import exec
import net
import settings
import tasks
import extra/tui
import /src/land { Plot }
import /src/orders { Order }
import /src/village { Village }

// Plays the program's output on `screen`, which is a terminal emulator, until that shows `text`.
fn wait_for(terminal: net.Conn, edit screen: tui.Pane, text: Str) {
  while not screen.frame(0).text().contains(text) {
    output = tasks.limit_waits(10s, () => terminal.next()) catch _ { none }
    _ = screen.push(output else panic("it didn't show {text}, but {screen.frame(0).text()}"))
  }
}

// Types as many keys as a minute of holding one down would, and sees that the game keeps up.
fn hold(terminal: net.Conn, edit screen: tui.Pane, keys: Str, page: Str = "Cutaway") {
  start = Clock.monotonic()

  // They go in batches, so that neither side is left waiting for the other to read.
  for _ in 0..4 {
    terminal.add("{keys.repeat(500 / keys.size)}?".bytes)
    wait_for(terminal, edit screen, "Press Enter to play")
    terminal.add("\r".bytes)
    wait_for(terminal, edit screen, page)
    if Clock.monotonic() - start > 20s { panic("it fell behind while {keys} was held down") }
  }
}

// Plays a game of its own, and keeps the keys that would do the same.
type Typist { game: Village, cursor: Plot = village.first_well, keys: Text = "" }

fn Typist.try_order(edit self, plot: Plot, order: Order, key: Str) {
  _ = @game.order(plot, order) catch _ { return }
  (east, south) = (plot.column - @cursor.column, plot.row - @cursor.row)
  @keys.add(if east > 0 { "l".repeat(east) } else { "h".repeat(-east) })
  @keys.add(if south > 0 { "j".repeat(south) } else { "k".repeat(-south) })
  @keys.add(key)
  @cursor = plot
}

// The wells are close together, since sharing them is what takes the time.
fn Typist.spend(edit self) {
  for (plot, _) in @game.oasis.low_or_dry_wells() { @try_order(plot, :dig, "d") }
  wells = List.filled_by(10, at => Plot { column: 11 - at / 2, row: 6 - at % 2 * 3 })
  fields = land.plots
    .filter(plot => plot.terrain().full_crop > 0 and not wells.has(plot))
    .sorted_by(plot => wells.find_where(source => source.squared_distance(plot) <= 5) else 10)
  for at, field in fields[..60] {
    source = wells[at / 6]
    if @game.oasis.site(source) is :bare { @try_order(source, :dig, "d") }
    if @game.oasis.site(source) is :bare { return }
    @try_order(field, :plant, "p")
    if @game.oasis.site(field) is :grove(palms) and palms.turns < 4 {
      @try_order(field, :more, "+")
    }
  }
}

fn grow_large_village(terminal: net.Conn, edit screen: tui.Pane, seed: Int) -> Typist {
  var typist = Typist { game: Village.new(seed) }
  while not typist.game.is_over() {
    typist.spend()
    terminal.add(replace(edit typist.keys, "").bytes)
    if typist.game.oasis.groves().size == 60 and typist.game.oasis.wells().size == 10 {
      return typist
    }

    for _ in 0..4 { _ = typist.game.pass_season() }
    terminal.add("y".bytes)
    wait_for(terminal, edit screen, "Winter, year {typist.game.year()} ")
  }

  panic("the village never reached 60 groves and 10 wells")
}

// Returns the longest that it takes to open the outlook or flip a switch, and then closes it.
fn slowest_outlook(terminal: net.Conn, edit screen: tui.Pane) -> Duration {
  steps = [
    ("o", "Without this season's orders"),
    ("d", "Deepening on"),
    ("w", "Drought on"),
    ("d", "Deepening off"),
    ("w", "Drought off"),
    ("o", "Cutaway"),
  ]
  var slowest = 0s
  for (key, text) in steps {
    start = Clock.monotonic()
    terminal.add(key.bytes)
    wait_for(terminal, edit screen, text)
    slowest = max(slowest, Clock.monotonic() - start)
  }

  slowest
}

fn time_outlook(terminal: net.Conn, edit screen: tui.Pane) {
  // The better of two tries counts, since other work on the machine may hold up one.
  taken = min(slowest_outlook(terminal, edit screen), slowest_outlook(terminal, edit screen))
  Console.print("The outlook took up to {taken.ms()} ms.")
  if taken >= 1s { panic("the outlook took a second or more") }
}

// This leaves the outlook open.
fn hold_keys_in_outlook(terminal: net.Conn, edit screen: tui.Pane) {
  terminal.add("o".bytes)
  hold(terminal, edit screen, "jjjjjkkkk", page: "Warnings")
  terminal.add("\r".bytes)
  for keys in ["[]", "hl", "v"] { hold(terminal, edit screen, keys) }
}

// Starts the program, closes its help, and sees that it ends cleanly once `play` has quit it.
fn with_game<E>(command: exec.Command, play: fn(net.Conn, edit tui.Pane) fails E) {
  options = exec.Start {
    input: :terminal,
    output: :terminal,
    rows: 24,
    columns: 80,
    input_permit: exec.any_input(),
  }

  :started(child) = exec.start(command, options) else panic("it didn't start")
  terminal = Exec.stream(child, :input) else panic("it has no terminal")
  var screen = tui.Pane.new(80, 24, 0)
  wait_for(terminal, edit screen, "Press Enter to play")
  terminal.add("\r".bytes)
  play(terminal, edit screen)

  // Read to the end, since it can't end while the terminal's buffer is full.
  while tasks.limit_waits(10s, () => terminal.next()) is not none {}
  if not exec.wait_for_end(child) is :exited(0) { panic("it didn't end cleanly") }
}

fn main() {
  program = settings.program("PROGRAM") else panic("PROGRAM isn't set")
  with_game(program, (terminal, edit screen) => {
    terminal.add(" ".bytes)
    wait_for(terminal, edit screen, "Spring, year 1 ")
    terminal.add("l".bytes)
    for keys in ["+-", "u", "a", "u", "p", "hl", "v", "r"] { hold(terminal, edit screen, keys) }
    terminal.add("y".repeat(40).bytes)
    wait_for(terminal, edit screen, "new village")
    terminal.add("q".bytes)
  })

  // An option can't be added to `program`, so this names it by its path.
  path = Env.get("PROGRAM") else panic("PROGRAM isn't set")
  with_game(exec.any_program(path, ["--seed", "7"]), (terminal, edit screen) => {
    var typist = grow_large_village(terminal, edit screen, seed: 7)
    time_outlook(terminal, edit screen)
    hold_keys_in_outlook(terminal, edit screen)

    for (plot, _) in typist.game.oasis.wells() { typist.try_order(plot, :keep_deep, "s") }
    terminal.add("o{typist.keys}".bytes)
    time_outlook(terminal, edit screen)
    terminal.add("y".bytes)
    wait_for(terminal, edit screen, " deepened.")
    terminal.add("y".repeat(40).bytes)
    wait_for(terminal, edit screen, "new village")
    terminal.add("q".bytes)
  })
}
