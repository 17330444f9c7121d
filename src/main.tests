// These tests run the real main on a fake terminal. Time is simulated, so waiting takes no time.
import sim
import sockets { FakeSignals }
import system { FakeEnv, FakeLog, FakeStdin, FakeStdout }
import tasks
import unix { FakeTerminal }
import extra/tui
import ./grid { Direction }
import ./keystrokes { RepeatGap }

with Env = FakeEnv.new(),
  Log = FakeLog.new(),
  Signals = FakeSignals.new(),
  Stdin = FakeStdin { input: [], stays_open: true },
  Stdout, Console = FakeStdout.new(),
  Terminal = FakeTerminal.new()

test "q quits, and the terminal is put back" {
  // If the q were lost, the program would rightly keep running.
  run_as_written()
  Stdin.after(2s, "q")
  expect main() == 0 and Terminal.mode is :normal
  expect Stdout.out.contains("thorns")
}

test "Q quits from a card and in a terminal that's too small, and Q and Y from play" {
  run_as_written()
  (keys, quit, size, shown) = each(
    ("\r", "QY", (80, 24), "Here comes a calf"),
    ("", "Q", (80, 24), "Press Enter to begin"),
    ("", "Q", (40, 10), "waiting"),
  )

  Terminal.columns = size.0
  Terminal.rows = size.1
  Stdin.after(1s, keys)
  Stdin.after(2s, quit)

  // If those are ignored, this ends the program with another code.
  Stdin.after(3s, "\x03")
  expect main() == 0 and Stdout.out.contains(shown)
}

test "Ctrl-C quits at once, even in play or at the question, and isn't a success" {
  run_as_written()
  Stdin.after(500ms, each("", "\r", "\rq"))
  Stdin.after(1s, "\x03")
  expect main() == 130
}

test "the terminal is put back after SIGTERM" {
  run_as_written()  // If the signal were lost, the program would rightly keep running.
  Signals.after(1s, :term)
  _ = main()
  expect Terminal.mode is :normal and Signals.exit_signal == :term
}

test "it says so if there's no terminal" {
  Terminal.attached = false
  expect main() == 1 and Log.lines.any(line => line.contains("can't use the terminal"))
}

test "a day runs by the clock, and leads to the next" {
  run_as_written()
  Stdin.after(1s, "\r")
  Stdin.after(75s, "\r")
  Stdin.after(76s, "qy")
  expect main() == 0
  expect Stdout.out.contains("Dusk on day 1") and Stdout.out.contains("Here comes a yearling")
}

test "the time between keys is taken from the clock" {
  run_as_written()
  (gap, row) = each((99ms, 15), (100ms, 9))
  Stdin.after(1s, "\r")

  // These lead to the left fork and back, so that the last two have to wait.
  for index, key in ["w", "a", "s", "w", "w"] { Stdin.after(2013ms + gap * index, key) }
  Stdin.after(8s, "\x03")
  expect main() == 130
  expect last_screen()[row].char_list()[39] == '@'
}

// A terminal that takes only this many bytes in each 10 ms between two times, and is otherwise
// quick.
type SlowTerminal { bytes_per_10ms: Int, from: MonotonicTime, until: MonotonicTime }

fn SlowTerminal.new(bytes_per_10ms: Int, from: Duration, until: Duration) -> SlowTerminal {
  now = Clock.monotonic()
  SlowTerminal { bytes_per_10ms, from: now + from, until: now + until }
}

SlowTerminal is Stdout {
  forward write, flush

  fn write_unbuffered(self, data: [u8], more_ms: Int) -> Stdout.write_unbuffered {
    now = Clock.monotonic()
    needed = if @bytes_per_10ms == 0 { 1h } else { 10ms * data.size / @bytes_per_10ms }

    // It has taken the first byte, so the write can't be called off.
    tasks.uncanceled(forever, () => {
      if @from <= now < @until { _ = tasks.sleep(min(needed, @until - now)) }
      Stdout.write_unbuffered(data, more_ms)
    })
  }
}

// Plays the start of a dry season with 256 colors, on a terminal that's slow from the seventh
// second to the eleventh. The keys' times are from the ninth. Returns the last screen's lines.
fn play_slowly(bytes_per_10ms: Int, keys: [(Duration, Str)], until: Duration = 14s) -> List<Text> {
  sim.set_max_delay(0ms)
  Env.vars["TERM"] = "xterm-256color"
  Stdin.after(0s, "2\r")
  for (time, key) in keys { Stdin.after(9s + time, key) }
  Stdin.after(until, "\x03")
  with Stdout = SlowTerminal.new(bytes_per_10ms, 7s, 11s) { expect main() == 130 }
  last_screen()
}

fn last_screen() -> List<Text> {
  var screen = tui.Pane.new(80, 24, 0)
  _ = screen.push(Stdout.out[..Stdout.out.find_bytes("\x1b[?1049l") else panic("no end")])
  screen.frame(0).text().lines().map(line => copy line)
}

test "the day's clock keeps time on a slow or stalled terminal" {
  run_as_written()
  expect play_slowly(each(250, 0), [], until: 14.5s)[0].contains("Day 1/5 56s")
}

test "three presses on a slow or stalled terminal are three turns" {
  run_as_written()
  screen = play_slowly(each(250, 50, 0), [(0ms, "w"), (200ms, "w"), (400ms, "w")])
  expect screen[13].char_list()[39] == '@'
}

test "on a stalled terminal, two taps of Space leave the scent off, and a hold leaves it on" {
  run_as_written()
  (first_gap, more, shown) =
    each((200ms, 1, "scent off"), (400ms, 10, "SCENT ON"), (400ms, 11, "SCENT ON"))
  times = [0ms] + List.filled_by(more, index => first_gap + 30ms * index)
  expect play_slowly(0, times.map(time => (time, " ")))[23].contains(shown)
}

type Speed = Int where 0 <= it <= 500
type Millis = Int where 0 <= it <= 300
data Link { bytes_per_10ms: Speed, slow_after_ms: Millis }

// Plays an ordinary season's first seconds, on a terminal that's slow until after the last key.
// Each key has the time to wait before it. Returns the game as it was then.
fn play_over(link: Link, keys: [(Duration, Text)]) -> App {
  sim.set_max_delay(0ms)
  Env.vars["TERM"] = "xterm-256color"
  var app = App.new(1), time = 0ms
  app.carry_on()
  for (gap, key) in keys {
    time += gap
    Stdin.after(time, key)
  }

  Stdin.after(time + 100ms, "\x03")
  slow_from = Duration.from_ms(link.slow_after_ms)
  with Stdout = SlowTerminal.new(link.bytes_per_10ms, slow_from, time + 100ms) {
    expect run_on_screen(edit app) is :interrupted
  }

  app
}

table Typed | bytes: Str | turn: Direction? {
  up        | "\x1b[A"   | :up
  down      | "s"        | :down
  left      | "a"        | :left
  right     | "\x1b[C"   | :right
  space     | " "        | none
  take_back | "\x7f"     | none
}

type Typing = List<(Millis, Typed)> where it.size <= 8

test "however slow the screen is, a key's time is when it reached the game" (
  link: Link,
  typing: Typing,
) {
  run_as_written()
  keys = typing.map(((gap, key)) => (Duration.from_ms(gap), copy key.bytes))
  app = play_over(link, keys)
  var time = 0ms, turned: Duration? = none, spaced: Duration? = none, took_back: Duration? = none
  for (gap, key) in typing {
    time += Duration.from_ms(gap)
    match key {
      :space => spaced = time
      :take_back => took_back = time
      else => (turned, took_back) = (time, none)
    }
  }

  expect app.keyboard.last_press?.at == turned and app.keyboard.last_take_back == took_back
  expect app.keyboard.last_space == spaced
}

fn App.come_to_rest(edit self) {
  while not @season.today.scout.is_resting() { @tick() }
}

test "however slow the screen is, keys a tenth of a second apart each count" (
  link: Link,
  typing: Typing,
) {
  run_as_written()

  // An Esc that's run together with the next key would be read as Alt.
  var keys: List<(Duration, Text)> = [(100ms, "w"), (100ms, "w"), (100ms, "\x1b"), (100ms, "\r")]
  var patient = App.new(1)
  for key in [Typed.up, :up][..] + typing.map(((_, key)) => key) {
    if key.turn is some(turn) { patient.season.today.steer(turn) }
    if key is :take_back { patient.season.today.take_back() }
    patient.come_to_rest()
  }

  for (gap, key) in typing { keys.push((Duration.from_ms(100 + gap), copy key.bytes)) }
  var app = play_over(link, keys)
  app.come_to_rest()
  expect app.stage is :playing and app.season.today.scout.cell == patient.season.today.scout.cell
}

test "however slow the screen is, a held key never piles up turns" (link: Link, gap: RepeatGap) {
  run_as_written()

  // The hold ends before the run up the left bough does.
  route: List<(Duration, Text)> = [(0ms, "w"), (0ms, "a")]
  hold = List.filled(min(1200 / max(gap, 1), 40), (Duration.from_ms(gap), Text("d")))
  waiting = play_over(link, route + hold).season.today.scout.turns
  expect waiting.count(turn => turn.direction is :right) == 1
}

test "a slow terminal's picture is never more than two frames behind" {
  run_as_written()
  sim.set_max_delay(0ms)
  Env.vars["TERM"] = "xterm-256color"
  Stdin.after(0s, "2\r")
  for index in 0..each(0, 60) { Stdin.after(9s + 30ms * index, "w") }
  Stdin.after(11s, "p")
  Stdin.after(12s, "\x03")

  // No frame is as much as 6 KB, which takes 240 ms.
  (_, shown) = tasks.all(
    () => with Stdout = SlowTerminal.new(250, 7s, 12s) { main() },
    () => tasks.sleep(11480ms) is :woke and Stdout.out.contains("Paused"),
  )
  expect shown
}
