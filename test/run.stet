// Types into the built program, PROGRAM, on a terminal of its own, and checks what it draws.
import exec
import net
import settings
import tasks
import extra/tui

// Plays the program's output on `screen`, which is a terminal emulator, until that shows `text`.
fn wait_for(terminal: net.Conn, edit screen: tui.Pane, text: Str) {
  while not screen.frame(0).text().contains(text) {
    output = tasks.limit_waits(10s, () => terminal.next()) catch _ { none }
    _ = screen.push(output else panic("it didn't show {text}, but {screen.frame(0).text()}"))
  }
}

fn main() {
  // A trail up the trunk empties the thorn there.
  play([("\r \x1b[A", "20 in thorns, 10 on branches")])
  play([("2", "The dry season"), ("\r \x1b[A", "60 in thorns, 10 on branches"), ("", "B!")])

  // Backspace runs the scout back to the foot.
  play([("\r", "██@██"), ("\x1b[A", "██┴██"), ("\x7f", "██@██")])

  // Nothing reads the screen while a step's keys are typed, so these redraws stall the terminal.
  // Each w is still a turn, as far as the fork below the middle pair of tips.
  play([("\r", "██@██"), ("\x0c|".repeat(16) + "w|w|w", "╰────@────╯")])
}

// Starts the program, types each step's keys and waits for its text, and then quits. A |
// among the keys is a wait of a quarter of a second.
fn play(steps: [(Str, Str)]) {
  program = settings.program("PROGRAM") else panic("PROGRAM isn't set")
  options = exec.Start {
    input: :terminal,
    output: :terminal,
    rows: 24,
    columns: 80,
    input_permit: exec.any_input(),
  }

  :started(child) = exec.start(program, options) else panic("it didn't start")
  terminal = Exec.stream(child, :input) else panic("it has no terminal")
  var screen = tui.Pane.new(80, 24, 0)
  wait_for(terminal, edit screen, "Press Enter to begin")
  for (keys, text) in steps {
    for index, part in keys.split('|').list() {
      if index > 0 { _ = tasks.sleep(250ms) }
      terminal.add(part.bytes)
    }

    wait_for(terminal, edit screen, text)
  }

  terminal.add("q".bytes)
  wait_for(terminal, edit screen, "Press y to quit")
  terminal.add("y".bytes)

  // Read to the end, since it can't end while the terminal's buffer is full.
  while tasks.limit_waits(10s, () => terminal.next()) is not none {}
  if not exec.wait_for_end(child) is :exited(0) { panic("it didn't end cleanly") }
}
