// These tests run the real main on a fake terminal. Time is simulated, so waiting takes no time.
import sockets { FakeSignals }
import system { FakeDisk, FakeEnv, FakeLog, FakeStdin, FakeStdout }
import unix { FakeTerminal }
import extra/tui

fn disk_with_project() -> FakeDisk {
  var disk = FakeDisk.new()
  disk.files["demo/calls.xref"] = copy "module app app.py\n  function greet 1\n".bytes
  disk.files["demo/app.py"] = copy "def greet():\n".bytes
  disk
}

with Env = FakeEnv { vars: Map(), arguments: ["demo/calls.xref", "demo"] },
  Fs, Disk, FileInfo, FileControl = disk_with_project(),
  Log = FakeLog.new(),
  Signals = FakeSignals.new(),
  Stdin = FakeStdin { input: [], stays_open: true },
  Stdout, Console = FakeStdout.new(),
  Terminal = FakeTerminal.new()

// Plays the output on a terminal emulator, up to the end of the first frame.
fn first_screen() -> Text {
  var pane = tui.Pane.new(80, 24, 0)
  _ = pane.push(Stdout.out.cut_bytes("\x1b[?2026l").0)
  pane.frame(0).text()
}

test "q quits, and the terminal is put back" {
  // If the q were lost, the program would rightly keep running.
  run_as_written()
  Stdin.after(2s, "\x1bq")
  expect main() == 0 and Terminal.mode is :normal
  expect first_screen().contains("def greet():")
}

test "Ctrl-C isn't a success" {
  run_as_written()
  Stdin.after(1s, "\x03")
  expect main() == 130
}

test "the terminal is put back after SIGTERM" {
  run_as_written()  // If the signal were lost, the program would rightly keep running.
  Signals.after(1s, :term)
  _ = main()
  expect Terminal.mode is :normal and Signals.exit_signal == :term
}

test "it says so if there's no terminal" {
  Terminal.attached = false
  expect main() == 1 and Log.lines.any(line => line.contains("can't use the terminal"))
}

test "a mistake in the listing is reported with its line" {
  Fs.files["demo/calls.xref"] = copy "module app app.py\n  use greet 0\n".bytes
  expect main() == 1
  expect Log.lines == ["xref: demo/calls.xref:2: expected a line number, from 1 up"]
}

test "dotted outside a type is a mistake in the listing" {
  listing = """
    module m m.src
      function label 1
      type Cart 2
        dotted
        function label 3
          use label 4
        use label 5
      function main 6
        dotted
        use Cart.label 7
    """
  Fs.files["demo/calls.xref"] = copy listing.bytes
  expect main() == 1
  expect Log.lines == ["xref: demo/calls.xref:9: `dotted` has to be directly inside a type"]
}

test "a misplaced or misspelled extends, TYPE or implicit is a mistake in the listing" {
  listing = """
    module m m.src
      type Base 1
        function init 2
          implicit
        function text 3
          implicit
      type Sub 4
        extends Base 4
        function init 5
          implicit
          use Sub 6
      function main 7
        entry
        use Sub 8
    """
  (right, wrong, line_number) = each(
    ("entry", "implicit", 13),
    ("entry", "extends Base 7", 13),
    ("extends Base 4", "extends Base", 8),
    ("init 2\n      implicit", "init 2\n      implicit 2", 4),
    ("use Sub 8", "variable s of 8", 14),
  )
  Fs.files["demo/calls.xref"] = copy listing.replace(right, wrong).bytes
  expect main() == 1
  expect Log.lines is [line] and line.starts_with("xref: demo/calls.xref:{line_number}: ")
}

test "a listing that isn't UTF-8 is reported with the line that isn't" {
  Fs.files["demo/calls.xref"] = concat(["module app app.py\n  function caf", [u8(0xe9)], " 1\n"])
  expect main() == 1
  expect Log.lines == ["xref: demo/calls.xref:2: this line isn't UTF-8 text"]
}

test "whatever bytes spoil a line of the listing, the report names that line" (damage: List<u8>) {
  run_as_written()
  lines = ["# A comment", "module app app.py", "  function greet 1", "    use greet 2", ""]
  (spoiled, ending) = (each(0..lines.size), each("\n", "\r\n"))
  var contents = List<u8>()
  for at, line in lines {
    added = if at == spoiled { damage.filter(byte => byte != '\n') } else { [] }
    contents.extend(concat([line, added, ending]))
  }

  // If the damage is harmless, it gets as far as the terminal.
  (Fs.files["demo/calls.xref"], Terminal.attached) = (contents, false)
  expect main() == 1
    and Log.lines is [report]
    and (report.starts_with("xref: demo/calls.xref:{spoiled + 1}: ")
      or report.starts_with("xref: can't use the terminal"))
}

test "it says so if the listing is missing" {
  Fs.files.clear()
  expect main() == 1 and Log.lines.any(line => line.contains("no such file"))
}
