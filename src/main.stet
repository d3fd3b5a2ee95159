// lamplighter
//
// The Lamplighter Eel: a cave crawl through a flooded mine, on one store of electric charge.
import cli
import io
import screen_io { ScreenIo }
import terminal
import extra/term_ui as ui
import ./game { Game }
import ./saves { NotASave }
import ./view

// Guide an electric eel down through a flooded mine.
data Options is cli.Cli {
  seed: u32?,       // the same number always digs the same mine
  save: cli.File?,  // where to keep the expedition, in place of lamplighter.json
}

// Nothing else can remove the save, or write a part of it.
claim never uses files except [saves.load, saves.save]

// Whatever --save names, and whenever it's read, no more than a save's worth of it is taken in.
claim before io.File.read_all(_, max_bytes) { max_bytes <= 65_536 }

// How long the program has to finish after a signal such as SIGTERM.
const time_to_stop = 5s

// Takes over the terminal, runs the game until it ends, and then puts the terminal back.
fn play(edit state: Game, save_file: Path) -> ui.Ending {
  options = ui.Options { uses_mouse: false, uses_alt: false }
  (ending, received) = terminal.full_screen(time_to_stop, screen => with ScreenIo = screen.io() {
    state.tints_water = ScreenIo.palette() is :ansi256 | :true_color
    ui.run(edit state, options, (edit draft, edit provider) => with ui.View = edit provider {
      view.show(
        edit draft,
        // A file that can no longer be read keeps nothing for her, so she counts as unsaved.
        load: () => saves.load(save_file) catch _ { none },
        write: (expedition, agreed) => saves.save(save_file, expedition, agreed),
      )
    })
  })

  // If a signal stopped the program, it exits by that signal once main has returned.
  if received is some(signal) { Signals.exit_with_signal(signal) }
  ending
}

fn main() -> u8 {
  options = cli.read<Options>("lamplighter") catch e { return cli.report(e) }
  save_file: Path = options.save?.path() else "lamplighter.json"
  _ = saves.load(save_file) catch e {
    return io.report(1, match e {
      io.Error(problem) => "lamplighter: can't read the save: {problem}"
      NotASave(problem) => "lamplighter: {save_file} isn't a saved expedition, so move it or choose another file with --save: {problem.why}"
    })
  }

  var state = Game { seed: options.seed }
  ending = play(edit state, save_file) catch e {
    return io.report(1, "lamplighter: can't use the terminal: {e}")
  }

  match ending {
    :quit => 0
    :interrupted => 130  // as a shell reports Ctrl-C
  }
}
