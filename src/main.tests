// These tests run the real main on a fake terminal. Time is simulated, so waiting takes no time.
import sockets { FakeSignals }
import system { FakeEnv, FakeLog, FakeStdin, FakeStdout }
import unix { FakeTerminal }
import ./autopilot
import ./display { Screen }

with Env = FakeEnv.new(),
  Log = FakeLog.new(),
  Signals = FakeSignals.new(),
  Stdin = FakeStdin { input: [], stays_open: true },
  Stdout, Console = FakeStdout.new(),
  Terminal = FakeTerminal.new()

test "q and y quit, and the terminal is put back" {
  // If the keys were lost, the program would rightly keep running.
  run_as_written()
  Stdin.after(1s, "\r")
  Stdin.after(2s, each("qy", " waqQayqY"))
  expect main() == 0 and Terminal.mode is :normal
  expect Stdout.out.contains("OUT")
}

test "Ctrl-C isn't a success" {
  run_as_written()
  Stdin.after(1s, "\x03")
  expect main() == 130
}

test "the terminal is put back after SIGTERM" {
  run_as_written()  // If the signal were lost, the program would rightly keep running.
  Signals.after(1s, :term)
  _ = main()
  expect Terminal.mode is :normal and Signals.exit_signal == :term
}

test "it says so if there's no terminal" {
  Terminal.attached = false
  expect main() == 1 and Log.lines.any(line => line.contains("can't use the terminal"))
}

test "the options choose the seed and the day" {
  run_as_written()
  Env.arguments = ["--seed", "4321", "--day", "friday"]
  Stdin.after(1s, "q")
  expect main() == 0 and Stdout.out.contains("seed 4321") and Stdout.out.contains("Friday")
}

test "the week after the last seed's can be played again with --seed" {
  set_time_limit(120s)
  run_as_written()
  var app = App.new(4_294_967_295, :saturday)
  autopilot.play_day(edit app)
  app.leave_book()
  expect app.day == :monday and app.seed == 0

  Env.arguments = ["--seed", "{app.seed}"]
  Stdin.after(1s, "q")
  expect main() == 0 and Stdout.out.contains("seed {app.seed}")
}

test "there's no mowing on Sunday" {
  Env.arguments = ["--day", "sunday"]
  expect main() == 2
}

test "a seed that's out of range is refused" {
  Env.arguments = ["--seed", each("4294967296", "-1")]
  expect main() == 2
  expect Log.lines.any(line => line.contains("--seed must be from 0 to 4294967295"))
}

fn resize_after(time: Duration, columns: Int) {
  Terminal.after(time, columns, 24)
  Signals.after(time, :winch)
}

test "a terminal that's too small takes no answer to q, and Ctrl-C ends the game at once" {
  run_as_written()
  Env.arguments = ["--seed", "3"]
  Stdin.after(1s, " waq")
  resize_after(2s, 79)
  Stdin.after(3s, "ya")
  resize_after(4s, 80)
  Stdin.after(5s, "\x03")
  start = Clock.monotonic()
  expect main() == 130 and Clock.monotonic() - start < 5100ms

  screen = display.played(Stdout.out)
  expect screen.words(22).starts_with("Route: 2 legs.") and screen.words(23).starts_with("Quit?")
}

// Runs the game, types the keys, and returns what the terminal shows this long afterward. It's
// for legibility.tests, which can't call main.
pub fn screen_after(term: Str, seed: Int, keys: Str, time: Duration = 1s) -> Screen {
  run_as_written()
  Env.vars["TERM"] = term
  Env.arguments = ["--seed", "{seed}"]
  Stdin.after(1s, keys)
  Stdin.after(1s + time, "\x03")
  expect main() == 130
  display.played(Stdout.out)
}
