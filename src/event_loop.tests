// These run a view that lists the keys that it gets. main.tests runs the game on a slow terminal.
import sim
import sockets { FakeSignals }
import system { FakeEnv, FakeLog, FakeStdin, FakeStdout }
import terminal
import unix { FakeTerminal }

with Env = FakeEnv.new(),
  Log = FakeLog.new(),
  Signals = FakeSignals.new(),
  Stdin = FakeStdin { input: [], stays_open: true },
  Stdout, Console = FakeStdout.new(),
  Terminal = FakeTerminal.new()

fn list_keys(edit seen: List<tui.Event>) {
  ui.with_size((columns, rows) => ui.label("{columns}x{rows}"))
  ui.intercept_keys(event => {
    seen.push(event)
    if event is :key(:char('!'), _) { panic("a bug in the view") }
    if event is :key(:char('q'), _) { ui.quit() }
    true
  })
}

// Sends the inputs this far apart, and returns how the loop ended and what the view kept.
fn run_with(inputs: [Str], gap: Duration = 1s) -> (ui.Ending, List<tui.Event>) {
  run_as_written()
  sim.set_max_delay(0ms)
  for index, input in inputs { Stdin.after(1s + gap * index, input) }
  var seen = List<tui.Event>()
  (ending, _) = terminal.full_screen(1s, screen => with ScreenIo = screen.io() {
    run(edit seen, (edit draft, edit provider) => with ui.View = edit provider {
      list_keys(edit draft)
    })
  })

  (ending, seen)
}

fn key(letter: Char) -> tui.Event { :key(:char(letter), :plain) }

test "nothing that's typed after quitting or Ctrl-C counts" {
  expect run_with(["aqb\x03"]) == (:quit, [key('a'), key('q')])
  expect run_with(["a\x03q"]) == (:interrupted, [key('a')])
}

test "the end of the input interrupts it" {
  Stdin.stays_open = false
  expect run_with(["a"]) == (:interrupted, [key('a')])
}

test "an Esc waits 50 ms for the rest of a key" {
  (gap, expected) = each((45ms, tui.Event.key(:up, :plain)), (55ms, tui.Event.key(:escape, :plain)))
  expect run_with(["\x1b", "[A", "q"], gap).1[0] == expected
}

test "a paste isn't taken for keys" {
  expect run_with(["\x1b[200~q\x1b[201~", "\x03"]) == (:interrupted, [:paste("q")])
  expect Stdout.out.contains("\x1b[?2004h")
}

test "Ctrl-L and Ctrl-Z draw the screen again, and the keys after them count" {
  expect run_with([each("\x0ca", "\x1aa"), "q"]) == (:quit, [key('a'), key('q')])
  expect Stdout.out.utf8_lossy().count("80x24") == 2
}

test "the view is drawn again when the terminal is resized" {
  Terminal.after(500ms, 100, 30)
  Signals.after(500ms, :winch)
  _ = run_with(["\x03"])
  expect Stdout.out.contains("100x30")
}

test "a panic in the view is announced, and loses only that key" {
  sim.allow_panics(1)
  expect run_with(["a", "!", "q"]) == (:quit, [key('a'), key('q')])
  expect Stdout.out.contains("wrong")
}
