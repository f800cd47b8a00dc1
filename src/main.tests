// These tests run the real main on a fake terminal. Time is simulated, so waiting takes no time.
import sockets { FakeSignals }
import system { FakeEnv, FakeLog, FakeStdin, FakeStdout }
import unix { FakeTerminal }
import extra/tui
import ./play/player { down, left, right }
import ./readback { glyphs, hue }

with Env = FakeEnv.new(),
  Log = FakeLog.new(),
  Signals = FakeSignals.new(),
  Stdin = FakeStdin { input: [], stays_open: true },
  Stdout, Console = FakeStdout.new(),
  Terminal = FakeTerminal.new()

test "q quits, and the terminal is put back" {
  // If the q were lost, the program would rightly keep running.
  run_as_written()
  Stdin.after(1s, "\rh")
  Stdin.after(2s, "q")
  expect main() == 0 and Terminal.mode is :normal
  expect Stdout.out.contains("11 hangers")
}

test "Ctrl-C isn't a success" {
  run_as_written()
  Stdin.after(1s, "\x03")
  expect main() == 130
}

test "the terminal is put back after SIGTERM" {
  run_as_written()  // If the signal were lost, the program would rightly keep running.
  Signals.after(1s, :term)
  _ = main()
  expect Terminal.mode is :normal and Signals.exit_signal == :term
}

test "it says so if there's no terminal" {
  Terminal.attached = false
  expect main() == 1 and Log.lines.any(line => line.contains("can't use the terminal"))
}

test "--hard starts a hard spring" {
  run_as_written()
  is_hard = each(false, true)
  if is_hard { Env.arguments = ["--hard"] }
  Stdin.after(1s, "q")
  expect main() == 0 and Stdout.out.contains("Hard") == is_hard
  expect Stdout.out.contains(if is_hard { "force 9" } else { "force 8" })
}

// Returns the screen as it was before the terminal was put back.
fn last_screen() -> tui.Frame {
  var screen = tui.Pane.new(80, 24, 0)
  _ = screen.push(Stdout.out.cut_bytes("\x1b[?1049l").0)
  screen.frame(0)
}

test "with 16 colors, the navy and silver hangers and I can be seen on a gale's day" {
  run_as_written()
  (Env.arguments, Env.vars["TERM"]) = (["--seed", "0"], "xterm")
  keys = " >>>>>>>>>>hhhhhhhhh>>>h>>hh>>".replace(">", "\x1b[C") + each("", "v")
  Stdin.after(1s, "\r")
  Stdin.after(49050ms, keys)
  Stdin.after(50s, "q")
  expect main() == 0

  screen = last_screen()
  expect screen.text().contains("Day 5/20")

  street = glyphs(screen).filter(each => 17 <= each.cell.row <= 19 and each.letter != ' ')
  me = street.filter(each => 73 <= each.cell.column <= 75 and each.style.bold)
  hangers = street.filter(each => each.letter == '∆' and each.cell.column is 66 | 70)
  expect me.size == 6 and hangers.size == 3
  for each in me + hangers { expect hue(each.style.color) != hue(each.style.background) }
}

test "the spring in README.md hatches four chicks, however soon I pause" {
  set_time_limit(120s)
  run_as_written()
  Env.arguments = ["--seed", "644"]
  pegs = "p\r" + left.repeat(26) + "\r" + right.repeat(19) + down.repeat(6) + "\rp"
  bag = left.repeat(5) + "h".repeat(12) + "t".repeat(18) + "s".repeat(6)
  Stdin.after(1s, "\r")
  Stdin.after(each(1010ms, 6s), " ")
  Stdin.after(10s, pegs + bag + right.repeat(8) + " ")
  Stdin.after(245s, "q")
  expect main() == 0
  expect last_screen()
    .text()
    .contains("The nest stood through the gales, and 4 chicks have hatched!")
}
