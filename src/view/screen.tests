import random
import extra/tui { Run }
import /src/listing { FileId, Location }
import /src/random_programs
import ./driver { Driver, down, escape, page_down, right }

fn top_row(screen: Str) -> Text { screen.cut('\n').0 }

test "going back shows the very screen that was left, and so does going forward" {
  var user = Driver.new()
  _ = user.press("total\re*{down}{down}{down}\t{down}{down}{down}{right}\t")
  left = user.frame().runs()

  expect user.press("\r{down}").contains("▶10 return bundle_price(item)")
  arrived = user.frame().runs()

  // The top row differs, since it has the new stop.
  expect user.press("b").contains("▶17") and user.frame().runs()[1..] == left[1..]
  _ = user.press("f")
  expect user.frame().runs() == arrived
}

test "the trail records jumps, and its list goes to any stop" {
  var user = Driver.new()
  expect top_row(user.press("share\r{down}\r/main\r")) == "share › split › main"
  expect user.select("t") == "main entry in checkout checkout.py:6"
  expect user.select("g") == "share in cart cart.py:21"
  expect user.select("\r") == "└─· split in cart.Cart cart.py:21"

  // A new jump replaces the stops that were ahead.
  expect top_row(user.press("")) == "share › split › main"
  expect top_row(user.press("/rate\r")) == "share › rate"
}

test "a long trail keeps the current stop in sight" {
  var user = Driver.new()
  row = top_row(user.press("price\r" + "{down}\r/price\r".repeat(20) + "/share\r"))
  expect row.starts_with("… › ") and row.ends_with("price › share")
}

test "looking through a list, and closing it, leaves the place as it was" {
  var user = Driver.new()
  before = user.press("total\r{down}\t{down}")
  expect user.press("/label{down}{escape}t{escape}") == before
}

test "a key that can't act says why, until the next key" {
  var user = Driver.new()
  expect user.press("{escape}t").contains("There's no trail")
  expect user.press("/subtotal\rb").contains("This is the start of the trail.")
  expect user.press("f").contains("This is the end of the trail.")
  expect user.press("\r").contains("This is open already.")
  expect user.press("e{down}\r").contains("No scope around this use has its name.")
  expect not user.press(down).contains("No scope")
}

const some_keys = [
  "\r",
  "\r",
  "\r",
  "\t",
  "j",
  "j",
  "k",
  "l",
  "h",
  "*",
  "x",
  "c",
  "e",
  "b",
  "f",
  "G",
  "g",
  "u",
  "t",
  "/",
  "?",
  escape,
  page_down,
]

// The screen without the trail's row and the hints, which a jump and a notice change. `source` is
// the text in the source's pane, on a screen of 70 columns.
data Seen { panes: List<List<Run>>, source: List<List<Char>>, is_hiding: Bool }

fn seen(edit user: Driver) -> Seen {
  frame = user.frame()
  shown = frame.runs()
  lines = frame.text().lines().map(line => line.char_list())
  Seen {
    panes: shown[1..shown.size - 1],
    source: lines
      .filter(line => line.first() is some('╭' | '│' | '╰'))
      .map(line => copy line[32..]),
    is_hiding: user.explorer.is_hiding,
  }
}

test "whatever was pressed, going back or forward shows each screen that was left" (seed: u32) {
  set_time_limit(120s)
  var user = Driver.new(), rng = random.new(seed), left = List<Seen>()
  user.session.resize((70, 16))
  _ = user.press("total\r")

  // The screen of the current stop, as it last showed with no list over it.
  var last_seen = seen(edit user), stop = 0
  for _ in 0..40 {
    key = some_keys[rng.below(some_keys.size)]
    is_revisit = key == "f" or user.explorer.picker?.purpose is some(:trail)
    _ = user.press(key)
    if user.explorer.picker is not none or user.explorer.is_asking_help { continue }

    trail = user.explorer.trail else panic("a name is open")
    (arrived, now) = (trail.behind.size, seen(edit user))
    expect user.border("Callees").ends_with(" hidden") == now.is_hiding
    if arrived != stop {
      left.grow_to(stop + 1, last_seen)
      left[stop] = last_seen
      if arrived < stop or is_revisit {
        expect now.source == left[arrived].source
        if now.is_hiding == left[arrived].is_hiding { expect now.panes == left[arrived].panes }
      }
    }

    (last_seen, stop) = (now, arrived)
  }
}

test "no keys break any program's screen, at any size" (seed: u32, columns: u8, lines: u8) {
  set_time_limit(120s)
  program = if each(false, true) {
    random_programs.random_types(seed)
  } else {
    random_programs.random_program(seed)
  }

  var user = Driver.with_listing(program.text), rng = random.new(seed)
  user.session.resize((Int(columns % 100), Int(lines % 30)))
  for _ in 0..30 { _ = user.press(some_keys[rng.below(some_keys.size)]) }
  expect not user.session.has_quit()
}

test "the example's listing agrees with its sources" {
  project = Driver.new().project
  for file: FileId, _ in project.listing().files {
    for line in 1..=project.line_count(file) {
      text = project.sources[file].line(line - 1) else panic("the listing names a missing line")
      for name in project.names_on(Location { file, line }).names {
        expect name.is_implicit or name.text.split('.').any(part => text.contains(part))
      }
    }
  }
}
