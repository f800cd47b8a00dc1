// These tests run the real main on a fake terminal. Time is simulated, so waiting takes no time.
import sockets { FakeSignals }
import system { FakeEnv, FakeLog, FakeStdin, FakeStdout }
import unix { FakeTerminal }
import extra/tui
import ./readback { glyphs, hue }

with Env = FakeEnv.new(),
  Log = FakeLog.new(),
  Signals = FakeSignals.new(),
  Stdin = FakeStdin { input: [], stays_open: true },
  Stdout, Console = FakeStdout.new(),
  Terminal = FakeTerminal.new()

test "q quits, and the terminal is put back" {
  // If the q were lost, the program would rightly keep running.
  run_as_written()
  Stdin.after(1s, "\rh")
  Stdin.after(2s, "q")
  expect main() == 0 and Terminal.mode is :normal
  expect Stdout.out.contains("11 hangers")
}

test "Ctrl-C isn't a success" {
  run_as_written()
  Stdin.after(1s, "\x03")
  expect main() == 130
}

test "the terminal is put back after SIGTERM" {
  run_as_written()  // If the signal were lost, the program would rightly keep running.
  Signals.after(1s, :term)
  _ = main()
  expect Terminal.mode is :normal and Signals.exit_signal == :term
}

test "it says so if there's no terminal" {
  Terminal.attached = false
  expect main() == 1 and Log.lines.any(line => line.contains("can't use the terminal"))
}

test "--hard starts a hard spring" {
  run_as_written()
  is_hard = each(false, true)
  if is_hard { Env.arguments = ["--hard"] }
  Stdin.after(1s, "q")
  expect main() == 0 and Stdout.out.contains("Hard") == is_hard
  expect Stdout.out.contains(if is_hard { "force 9" } else { "force 8" })
}

test "with 16 colors, the navy and silver hangers and I can be seen on a gale's day" {
  run_as_written()
  (Env.arguments, Env.vars["TERM"]) = (["--seed", "0"], "xterm")
  keys = " >>>>>>>>>>hhhhhhhhh>>>h>>hh>>".replace(">", "\x1b[C") + each("", "v")
  Stdin.after(1s, "\r")
  Stdin.after(49050ms, keys)
  Stdin.after(50s, "q")
  expect main() == 0

  // This is the screen as it was before the terminal was put back.
  var screen = tui.Pane.new(80, 24, 0)
  _ = screen.push(Stdout.out.cut_bytes("\x1b[?1049l").0)
  expect screen.frame(0).text().contains("Day 5/20")

  street = glyphs(screen.frame(0)).filter(each => 17 <= each.cell.row <= 19 and each.letter != ' ')
  me = street.filter(each => 73 <= each.cell.column <= 75 and each.style.bold)
  hangers = street.filter(each => each.letter == '∆' and each.cell.column is 66 | 70)
  expect me.size == 6 and hangers.size == 3
  for each in me + hangers { expect hue(each.style.color) != hue(each.style.background) }
}
