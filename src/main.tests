// These tests run the real main on a fake terminal. Time is simulated, so waiting takes no time.
import sockets { FakeSignals }
import system { FakeEnv, FakeLog, FakeStdin, FakeStdout }
import unix { FakeTerminal }
import extra/tui

with Env = FakeEnv.new(),
  Log = FakeLog.new(),
  Signals = FakeSignals.new(),
  Stdin = FakeStdin { input: [], stays_open: true },
  Stdout, Console = FakeStdout.new(),
  Terminal = FakeTerminal.new()

test "q quits, and the terminal is put back" {
  // If the q were lost, the program would rightly keep running.
  run_as_written()
  Stdin.after(2s, "q")
  expect main() == 0 and Terminal.mode is :normal
  expect Stdout.out.contains("thorns")
}

test "Q quits from a card and in a terminal that's too small, and Q and Y from play" {
  run_as_written()
  (keys, quit, size, shown) = each(
    ("\r", "QY", (80, 24), "Here comes a calf"),
    ("", "Q", (80, 24), "Press Enter to begin"),
    ("", "Q", (40, 10), "waiting"),
  )

  Terminal.columns = size.0
  Terminal.rows = size.1
  Stdin.after(1s, keys)
  Stdin.after(2s, quit)

  // If those are ignored, this ends the program with another code.
  Stdin.after(3s, "\x03")
  expect main() == 0 and Stdout.out.contains(shown)
}

test "Ctrl-C quits at once, even in play or at the question, and isn't a success" {
  run_as_written()
  Stdin.after(500ms, each("", "\r", "\rq"))
  Stdin.after(1s, "\x03")
  expect main() == 130
}

test "the terminal is put back after SIGTERM" {
  run_as_written()  // If the signal were lost, the program would rightly keep running.
  Signals.after(1s, :term)
  _ = main()
  expect Terminal.mode is :normal and Signals.exit_signal == :term
}

test "it says so if there's no terminal" {
  Terminal.attached = false
  expect main() == 1 and Log.lines.any(line => line.contains("can't use the terminal"))
}

test "a day runs by the clock, and leads to the next" {
  run_as_written()
  Stdin.after(1s, "\r")
  Stdin.after(75s, "\r")
  Stdin.after(76s, "qy")
  expect main() == 0
  expect Stdout.out.contains("Dusk on day 1") and Stdout.out.contains("Here comes a yearling")
}

test "the time between keys is taken from the clock" {
  run_as_written()
  (gap, row) = each((99ms, 15), (100ms, 9))
  Stdin.after(1s, "\r")

  // These lead to the left fork and back, so that the last two have to wait.
  for index, key in ["w", "a", "s", "w", "w"] { Stdin.after(2013ms + gap * index, key) }
  Stdin.after(8s, "\x03")
  expect main() == 130
  var screen = tui.Pane.new(80, 24, 0)
  _ = screen.push(Stdout.out[..Stdout.out.find_bytes("\x1b[?1049l") else panic("no end")])
  expect screen.frame(0).text().lines()[row].char_list()[39] == '@'
}
