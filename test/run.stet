// Types into the built program, PROGRAM, on a terminal of its own, and checks what it draws.
//
// The listing is large in each way that could be slow: a cycle of 100,000 functions, one function
// that they all call, a name that they all fail to find, and a source file with a line for each.
import exec
import io
import net
import settings
import tasks
import extra/tui

const cycle_size = 100_000

// Each step has the keys to type, and what the screen then shows.
const session = [
  ("", "Find (100,002)"),
  ("f0\re*G", "f0 ↻ recursion"),
  ("/log\rG", "▶100001 def f99999(): log(); f0()"),
  ("\tkk\r", "Names on app.py:99999 (3)"),
  ("G\r", "f0 › log › f99998"),
  ("b", "▶ 99999 def f99997()"),
  ("/f0\re*x", "100000 hidden"),
  ("u", "Every function is reached."),
]

fn write_project() {
  var listing = "module app app.py\n  entry\n  use f0 1\n  function log 1\n"
  var source = "def log(): pass\n"
  for n in 0..cycle_size {
    (line, next) = (n + 2, (n + 1) % cycle_size)
    listing.add("  function f{n} {line}\n    use len {line}\n")
    listing.add("    use log {line}\n    use f{next} {line}\n")
    source.add("def f{n}(): log(); f{next}(); len(x)\n")
  }

  io.save("calls.xref", listing)
  io.save("app.py", source)
}

// Plays the program's output on `screen`, which is a terminal emulator, until that shows `text`.
fn wait_for(terminal: net.Conn, edit screen: tui.Pane, text: Str) {
  while not screen.frame(0).text().contains(text) {
    output = tasks.limit_waits(10s, () => terminal.next()) catch _ { none }
    _ = screen.push(output else panic("it didn't show {text}, but {screen.frame(0).text()}"))
  }
}

fn main() {
  program = settings.program("PROGRAM") else panic("PROGRAM isn't set")
  options = exec.Start {
    input: :terminal,
    output: :terminal,
    rows: 24,
    columns: 120,
    input_permit: exec.any_input(),
  }

  write_project()
  :started(child) = exec.start("{program} calls.xref", options) else panic("it didn't start")
  terminal = Exec.stream(child, :input) else panic("it has no terminal")
  var screen = tui.Pane.new(120, 24, 0)
  for (keys, expected) in session {
    terminal.add(keys.bytes)
    wait_for(terminal, edit screen, expected)
  }

  terminal.add("q".bytes)

  // Read to the end, since it can't end while the terminal's buffer is full.
  while tasks.limit_waits(10s, () => terminal.next()) is not none {}
  if not exec.wait_for_end(child) is :exited(0) { panic("it didn't end cleanly") }
}
