// Types into the built program, PROGRAM, on a terminal of its own, and checks what it draws.
//
// It holds keys down, and then plays one whole game. Screens are tested in src/view.tests.
import exec
import net
import settings
import tasks
import extra/tui

// Plays the program's output on `screen`, which is a terminal emulator, until that shows `text`.
fn wait_for(terminal: net.Conn, edit screen: tui.Pane, text: Str) {
  while not screen.frame(0).text().contains(text) {
    output = tasks.limit_waits(10s, () => terminal.next()) catch _ { none }
    _ = screen.push(output else panic("it didn't show {text}, but {screen.frame(0).text()}"))
  }
}

// Types as many keys as a minute of holding one down would, and sees that the game keeps up.
fn hold(terminal: net.Conn, edit screen: tui.Pane, keys: Str) {
  start = Clock.monotonic()

  // They go in batches, so that neither side is left waiting for the other to read.
  for _ in 0..4 {
    terminal.add("{keys.repeat(500 / keys.size)}?".bytes)
    wait_for(terminal, edit screen, "Press Enter to play")
    terminal.add("\r".bytes)
    wait_for(terminal, edit screen, "Cutaway")
    if Clock.monotonic() - start > 20s { panic("it fell behind while {keys} was held down") }
  }
}

fn main() {
  program = settings.program("PROGRAM") else panic("PROGRAM isn't set")
  options = exec.Start {
    input: :terminal,
    output: :terminal,
    rows: 24,
    columns: 80,
    input_permit: exec.any_input(),
  }

  // To pass arguments, write "{program} ARG" in place of `program`.
  :started(child) = exec.start(program, options) else panic("it didn't start")
  terminal = Exec.stream(child, :input) else panic("it has no terminal")
  var screen = tui.Pane.new(80, 24, 0)
  wait_for(terminal, edit screen, "Press Enter to play")
  terminal.add("\r ".bytes)
  wait_for(terminal, edit screen, "Spring, year 1 ")
  terminal.add("l".bytes)
  for keys in ["+-", "u", "a", "u", "p", "hl", "v", "r"] { hold(terminal, edit screen, keys) }
  terminal.add("y".repeat(40).bytes)
  wait_for(terminal, edit screen, "new village")
  terminal.add("q".bytes)

  // Read to the end, since it can't end while the terminal's buffer is full.
  while tasks.limit_waits(10s, () => terminal.next()) is not none {}
  if not exec.wait_for_end(child) is :exited(0) { panic("it didn't end cleanly") }
}
