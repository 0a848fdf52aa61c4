// xref LISTING [FOLDER]
//
// Explores who calls a function and what it calls.
import cli
import io
import screen_io { ScreenIo }
import terminal
import extra/term_ui as ui
import ./explorer { Explorer }
import ./parser
import ./project { Project }
import ./source
import ./view/screen

// No file is changed, and the only ones that are read are the listing and its sources.
claim never uses files except [files.read]
claim never uses files except [read_listing, source.read]
claim never uses programs

// Explores the callers and callees in a cross-reference listing.
data Options {
  listing: cli.File,
  folder: cli.File?,  // where the listing's paths begin, if not in the working folder
}

Options is cli.Cli { listing as "LISTING", folder as "FOLDER" }

const working_folder: Path = "."

// How long the program has to finish after a signal such as SIGTERM.
const time_to_stop = 5s

// Takes over the terminal, runs the view until it ends, and then puts the terminal back.
fn run_on_screen(project: Project) -> ui.Ending {
  var explorer = Explorer.new(project)

  // With the mouse off, the terminal can select and copy source. With Alt off, Esc and a quick
  // second key are two keys.
  options = ui.Options { uses_mouse: false, uses_alt: false }
  (ending, received) = terminal.full_screen(time_to_stop, display => with ScreenIo = display.io() {
    // There's no work to lose, and undo would copy every unfolded tree at each key.
    ui.run_without_undo(options, (edit provider) => with ui.View = edit provider {
      screen.show(project, edit explorer)
    })
  })

  // If a signal stopped the program, it exits by that signal once main has returned.
  if received is some(signal) { Signals.exit_with_signal(signal) }
  ending
}

fn read_listing(options: Options) -> List<u8> { io.read(options.listing.path()) }

fn main() -> u8 {
  // Every source is looked for in the folder that the user gave.
  claim before source.read(within, _) {
    any cli.read<Options>(_, _, _, _, _) returned given {
      if given.folder is some(named) { within == named.path() } else { within == working_folder }
    }
  }

  options = cli.read<Options>("xref") catch e { return cli.report(e) }
  contents = read_listing(options) catch e { return io.report(1, "xref: {e}") }
  listing = parser.parse(contents) catch e {
    return io.report(1, "xref: {options.listing}:{e.line_number}: {e.problem.message}")
  }

  folder: Path = if options.folder is some(given) { given.path() } else { working_folder }
  project = Project.new(listing, name => source.read(folder, name))
  ending = run_on_screen(project) catch e {
    return io.report(1, "xref: can't use the terminal: {e}")
  }

  match ending {
    :quit => 0
    :interrupted => 130  // as a shell reports Ctrl-C
  }
}
