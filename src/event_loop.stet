// Runs a view on the terminal, in place of `ui.run`. That reads no keys while it's sending a frame,
// so a slow terminal changes the times between them. Here keys and timers go on meanwhile, and the
// frames that the terminal has no time for are skipped.
import screen_io { ScreenIo }
import tasks
import extra/term_ui as ui
import extra/tui

const max_input_bytes = 64 << 10

type Stop = ended(ui.Ending) | suspended

type EventLoop {
  session: ui.Session,
  display: tui.Display,
  parser: tui.InputParser,
  started_at: MonotonicTime,
  // The time on the session's clock.
  rendered_at: MonotonicTime,
  // When to stop waiting for the rest of a key's bytes, and take an Esc as it is.
  flush_at: MonotonicTime? = none,
  // The newest frame, unless it has been sent.
  unsent: tui.Frame? = none,
  stop: Stop? = none,
}

fn EventLoop.new() -> EventLoop {
  now = Clock.monotonic()
  EventLoop {
    session: ui.Session.new(ScreenIo.size()),
    display: tui.Display.new(tui.Modes { palette: ScreenIo.palette() }),
    parser: tui.InputParser.new(max_input_bytes),
    started_at: now,
    rendered_at: now,
  }
}

// Returns when the view quits, or at Ctrl-C, a signal or the end of the input.
pub fn run<S: Copy + Owned>(
  edit state: S,
  view: concurrent fn(edit S, edit ui.ViewProvider),
) -> ui.Ending {
  var events = EventLoop.new()
  loop {
    events.render(edit state, view)
    while events.goes_on() {
      if events.unsent.take() is some(frame) {
        text = events.display.draw(frame)
        tasks.cancel_when(
          () => while events.goes_on() { events.step(edit state, view) },
          () => { _ = ScreenIo.draw(text) },
        )
      } else {
        events.step(edit state, view)
      }
    }

    ScreenIo.write(events.display.restore())
    match events.stop.take() {
      none => return :interrupted
      some(:ended(ending)) => return ending
      some(:suspended) => {
        _ = ScreenIo.suspend()
        events.fit_to_terminal()
      }
    }
  }
}

fn EventLoop.goes_on(self) -> Bool { @stop is none and not tasks.is_canceled() }

// Waits for keys, a resize or a timer, and runs the view. If it's canceled first, it does nothing.
fn EventLoop.step<S: Copy + Owned>(
  edit self,
  edit state: S,
  view: concurrent fn(edit S, edit ui.ViewProvider),
) {
  timer = @session.next_timeout().map(wait => @rendered_at + wait)
  due = [timer, @flush_at].filter_map(time => time).min()
  wait = due.map(time => max(time - Clock.monotonic(), 0s)) else forever
  (input, resize, sleep) = tasks.race(
    () => ScreenIo.read(max_input_bytes),
    () => ScreenIo.wait_for_resize(),
    () => tasks.sleep(wait),
  )

  if resize is :resized { @fit_to_terminal() }
  match input {
    :bytes(bytes) => {
      @parser.push(bytes)
      @send_keys()
    }
    :closed | :malformed => @stop = :ended(:interrupted)
    :canceled | :timed_out => if @flush_at is some(time) and time <= Clock.monotonic() {
      @parser.flush()
      @send_keys()
    } else if sleep is not :woke and resize is :canceled {
      return
    }
  }

  @render(edit state, view)
}

fn EventLoop.fit_to_terminal(edit self) {
  @session.resize(ScreenIo.size())
  @display.invalidate()
}

fn EventLoop.send_keys(edit self) {
  while @parser.next() is some(event) {
    match event {
      :key(:char('c'), :ctrl) => {
        @stop = :ended(:interrupted)
        return
      }
      :key(:char('z'), :ctrl) => @stop = :suspended
      :key(:char('l'), :ctrl) => @display.invalidate()
      else => @session.send_event(event)
    }
  }

  @flush_at = @parser.next_timeout().map(wait => Clock.monotonic() + wait)
}

// Runs the view on the keys that were sent and the timers that are due. A panic there loses only
// those, and stops the timers until the next key.
fn EventLoop.render<S: Copy + Owned>(
  edit self,
  edit state: S,
  view: concurrent fn(edit S, edit ui.ViewProvider),
) {
  now = Clock.monotonic()
  @session.advance(now - @rendered_at)
  @rendered_at = now

  // The end of a frame's sending cancels this task, and mustn't lose a key.
  (state, @session, @unsent) = tasks.uncanceled(forever, () => tasks.isolated(() => {
    var draft = copy state, session = copy @session
    frame = session.render((edit provider) => view(edit draft, edit provider))
    (draft, session, some(frame))
  })) catch tasks.StopReport(_) {
    @session = ui.Session.new(ScreenIo.size())
    @session.advance(now - @started_at)
    @unsent = @session.render((edit provider) => with ui.View = edit provider {
      ui.text(
        "Something went wrong. Press a key to carry on, or Ctrl-C to quit and see what it was."
      )
    })

    return
  }

  if @session.has_quit() { @stop = :ended(:quit) }
}
