// These tests run the real main on a fake terminal. Time is simulated, so waiting takes no time.
import file_details
import json
import sockets { FakeSignals }
import system { FakeDisk, FakeEnv, FakeLog, FakeStdin, FakeStdout }
import tasks
import unix { FakeTerminal }
import extra/tui
import ./dive { Dive }
import ./expedition { Expedition }
import ./gifts { Gifts }
import ./grid
import ./mishaps { Mishap, scribble }
import ./pilot { Manner, joining_the_adit, swim }
import ./samples { above, quit_question }

with Env = FakeEnv.new(),
  Fs, Disk, FileInfo, FileControl = FakeDisk.new(),
  Log = FakeLog.new(),
  Signals = FakeSignals.new(),
  Stdin = FakeStdin { input: [], stays_open: true },
  Stdout, Console = FakeStdout.new(),
  Terminal = FakeTerminal.new()

// Where the game saves without --save.
const usual_file = "lamplighter.json"

// A test that calls main itself is run again with faults and damaged input. These scripts can't
// bear that: with a key or a signal lost the game would rightly keep running, and with a file or an
// argument damaged it would rightly end another way.
fn run_game() -> u8 {
  run_as_written()
  main()
}

// Runs the game while something else happens, two seconds in.
fn run_game_with<E>(meanwhile: concurrent fn() fails E) -> u8 {
  (code, _) = tasks.all(
    () => run_game(),
    () => {
      _ = tasks.sleep(2s)
      meanwhile()
    },
  )

  code
}

// Whether this text was ever on the screen. Only the cells that change are sent, so the output
// itself may hold just pieces of it.
fn was_shown(text: Str) -> Bool {
  end_of_frame = "\x1b[?2026l"
  var screen = tui.Pane.new(80, 24, 0)
  for frame in Stdout.out.utf8_lossy().split_text(end_of_frame) {
    _ = screen.push("{frame}{end_of_frame}")
    if screen.frame(0).text().contains(text) { return true }
  }

  false
}

fn screen_now() -> tui.Frame {
  var screen = tui.Pane.new(80, 24, 0)
  _ = screen.push(Stdout.out)
  screen.frame(0)
}

// Runs the game, and returns the screen that these keys bring up.
fn screen_after(keys: Str) -> tui.Frame {
  Stdout.out.clear()
  Stdin.after(1s, keys)
  Stdin.after(3s, "\x03")
  (_, screen) = tasks.all(
    () => run_game(),
    () => {
      _ = tasks.sleep(2s)
      screen_now()
    },
  )

  screen
}

const readme: [u8] = embed "../README.md"

test "the README's example brings up the screen that it shows" {
  Env.arguments = ["--seed", "7"]
  rows = screen_after("nww").text().lines().map(line => "{line.trim_end()}")
  expect readme.contains("```\n{rows.join("\n")}\n```")
}

test "q quits, the terminal is put back, and nothing is saved unasked" {
  Stdin.after(1s, "n")
  Stdin.after(2s, "qy")
  expect run_game() == 0 and Terminal.mode is :normal
  expect was_shown("Adit") and Fs.files.is_empty()
}

test "Ctrl-C isn't a success" {
  Stdin.after(1s, "\x03")
  expect run_game() == 130
}

test "Ctrl-C quits in the middle of a level without asking" {
  Stdin.after(1s, "n")
  Stdin.after(2s, "\x03")
  expect run_game() == 130 and was_shown("Adit") and not was_shown(quit_question)
}

test "Ctrl-C quits on the gifts without asking or saving" {
  Env.arguments = ["--seed", "7"]
  Stdin.after(1s, "n{joining_the_adit}")
  Stdin.after(2s, "\x03")
  expect run_game() == 130 and was_shown("Choose a gift.")
  expect not was_shown(quit_question) and Fs.files.is_empty()
}

test "a key with Ctrl answers neither question, and Ctrl-C then leaves the file as it was" {
  saves.save(usual_file, above(:pump_rooms, mine: 8))
  kept = io.read(usual_file)
  (ctrl_y, ctrl_n) = ("\x19", "\x0e")
  Env.arguments = ["--seed", "7"]
  Stdin.after(500ms, "n{joining_the_adit}1")
  Stdin.after(1s, ctrl_y)
  Stdin.after(1500ms, ctrl_n)
  Stdin.after(3s, "nq")
  Stdin.after(4s, ctrl_y)
  Stdin.after(6s, "\x03")
  code = run_game_with(() => {
    expect screen_now().text().contains("Replace your save above The Pump Rooms, in mine 8?")
    _ = tasks.sleep(3s)
    expect screen_now().text().contains(quit_question)
  })

  expect code == 130 and Fs.files[usual_file] == kept
}

test "the terminal is put back after SIGTERM" {
  Signals.after(1s, :term)
  _ = run_game()
  expect Terminal.mode is :normal and Signals.exit_signal == :term
}

// This ends the same way whatever fails, so it calls main itself.
test "it says so if there's no terminal" {
  Terminal.attached = false
  expect main() == 1 and Log.lines.any(line => line.contains("can't use the terminal"))
}

test "a seed that's no mine's, or a folder for a save, is refused, and no file is made" {
  (option, value, code, message) = each<(Str, Str, u8, Str)>(
    ("--seed", "4294967296", 2, "--seed must be from 0 to 4294967295"),
    ("--seed", "abc", 2, "--seed has to be an integer"),
    ("--save", "d", 1, "it's a folder"),
  )
  io.make_folders("d")
  Env.arguments = [option, value]
  expect run_game() == code and Log.lines.any(line => line.contains(message))
  expect Fs.files.is_empty()
}

// The map is below the top row.
fn map_backgrounds(screen: tui.Frame) -> List<tui.Color> {
  var backgrounds = List<tui.Color>()
  for row in screen.runs()[1..=grid.rows] {
    for run in row { _ = backgrounds.push_unique(run.style.background) }
  }

  backgrounds
}

test "with 16 colors the screen has the same text, but the lit water isn't tinted" {
  keys = "n{swim("north 2")}"
  Env.arguments = ["--seed", "7"]
  Env.vars["TERM"] = "xterm"
  plain = screen_after(keys)
  Env.vars["COLORTERM"] = "truecolor"
  tinted = screen_after(keys)

  expect plain.text().contains("lights 7 bulbs") and plain.text() == tinted.text()
  expect map_backgrounds(plain).size == 1 and map_backgrounds(tinted).size > 1
}

test "c continues the expedition in the file that --save names" {
  saves.save("mine.json", Expedition { ..Expedition.new(7), charge: 123 })
  Env.arguments = ["--save", "mine.json"]
  Stdin.after(1s, "c")
  Stdin.after(2s, "q")
  expect run_game() == 0 and was_shown("123")
}

test "a full disk is reported, and the game and the old save both survive" {
  saves.save(usual_file, Expedition.new(7))
  Fs.free_bytes = 0
  Stdin.after(1s, "cs")
  Stdin.after(2s, "\r")
  Stdin.after(3s, "qy")
  expect run_game() == 0 and was_shown("Couldn't save") and was_shown("shock")
  expect saves.load(usual_file) == Expedition.new(7)
}

test "a file that isn't a save is left alone" {
  Fs.files[usual_file] = copy scribble.bytes
  expect run_game() == 1 and Fs.files[usual_file] == scribble
  expect Log.lines.any(line => line.contains("isn't a saved expedition"))
}

test "a save that can't be opened isn't taken for no save" {
  saves.save(usual_file, Expedition.new(7))
  Fs.denied = [usual_file]
  Stdin.after(1s, "q")
  expect run_game() == 1 and Log.lines.any(line => line.contains("can't read the save"))
}

// The keys that play this level, and the expedition on the landing below it.
fn rehearse(start: Expedition, manner: Manner = :lamplighter) -> (Text, Expedition) {
  var current = Dive.new(start.enter()), keys = ""
  while current.fate() is none {
    action = pilot.next_action(current, manner)
    _ = current.act(action)
    keys.add(pilot.key_for(action))
  }

  match start.descend(current.charge(), current.eel(), current.report()) {
    :gifts(offer) => (keys + "1", offer.accept(:thrift) else panic("too much Thrift"))
    :landing(next) => (keys, next)
    :home => panic("no landing")
  }
}

test "an expedition that's saved and continued goes just as if she had never stopped" {
  set_time_limit(120s)
  (first_keys, second) = rehearse(Expedition.new(7))
  (second_keys, third) = rehearse(second)

  Env.arguments = ["--seed", "7"]
  Stdin.after(1s, "n{first_keys}sq")
  expect run_game() == 0 and saves.load(usual_file) == second

  Env.arguments = []
  Stdin.after(1s, "c\r{second_keys}sq")
  expect run_game() == 0 and saves.load(usual_file) == third
}

test "when a full disk can't take her progress, q asks, and the old save is still there" {
  (keys, _) = rehearse(Expedition.new(7))
  saves.save(usual_file, Expedition.new(7))
  Fs.free_bytes = 0
  Stdin.after(1s, "c\r{keys}sq")
  Stdin.after(2s, "y")
  expect run_game() == 0 and was_shown(quit_question)
  expect saves.load(usual_file) == Expedition.new(7)
}

test "a save that fails at its last step leaves her unsaved, though the file shows it" {
  (keys, next) = rehearse(Expedition.new(7))
  saves.save(usual_file, Expedition.new(7))
  Fs.syncs_before_failure = 1
  Stdin.after(1s, "c\r{keys}sq")
  Stdin.after(2s, "y")
  expect run_game() == 0 and was_shown(quit_question) and saves.load(usual_file) == next
}

test "when another game has saved over her expedition, q asks" {
  saves.save(usual_file, Expedition.new(7))
  Stdin.after(1s, "c")
  Stdin.after(3s, "q")
  Stdin.after(4s, "n")
  Stdin.after(5s, "s")
  Stdin.after(6s, "yq")
  expect run_game_with(() => saves.save(usual_file, Expedition.new(9), agreed: Expedition.new(7)))
    == 0
  expect was_shown(quit_question) and was_shown("Replace your save above The Adit, in mine 9?")
  expect saves.load(usual_file) == Expedition.new(7)
}

test "whatever becomes of the file, q asks just when it doesn't hold her expedition" (
  hers: Expedition,
  happenings: List<Mishap>,
) {
  saves.save(usual_file, hers)
  kept = io.read(usual_file)
  Stdin.after(1s, each("c", "cs"))

  // Each mishap takes some time on the disk, and she quits after the last.
  quitting = 3s + 100ms * happenings.size
  Stdin.after(quitting, "q")
  Stdin.after(quitting + 1s, "y")
  code = run_game_with(() => {
    for mishap in happenings { mishap.befall(usual_file, hers) }
  })

  is_kept = Fs.files.get(usual_file) == kept
  expect code == 0 and was_shown(quit_question) == not is_kept
}

test "a file that isn't a save is left alone, even if it turns up during the game" {
  saves.save(usual_file, Expedition.new(7))
  Stdin.after(1s, "c")
  Stdin.after(3s, "s")
  Stdin.after(4s, "qy")
  expect run_game_with(() => io.save(usual_file, scribble)) == 0
  expect Fs.files[usual_file] == scribble
  expect was_shown("Couldn't save") and was_shown("isn't a saved expedition")
}

test "the game starts without the save's folder, and can save once it's made" {
  (keys, next) = rehearse(Expedition.new(7))
  Env.arguments = ["--seed", "7", "--save", "saves/eel.json"]
  Stdin.after(1s, "n{keys}s")
  Stdin.after(3s, "sq")
  expect run_game_with(() => io.make_folders("saves")) == 0 and was_shown("Couldn't save")
  expect saves.load("saves/eel.json") == next
}

// Joins The Adit in mine 7, takes Thrift and quits. Returns what the usual file then holds.
fn first_checkpoint() -> Expedition {
  Env.arguments = ["--seed", "7"]
  Stdin.after(1s, "n{joining_the_adit}1q")
  expect run_game() == 0
  saves.load(usual_file) else panic("the gift wasn't saved")
}

test "a gift saves in the usual file, and a fresh run continues from it" {
  expect first_checkpoint().gifts == Gifts { thrift: 1 }

  Stdout.out.clear()
  Env.arguments = []
  Stdin.after(1s, "c")
  Stdin.after(2s, "q")
  expect run_game() == 0 and was_shown("Gifts: 1 Thrift") and was_shown("Saved.")
}

test "without the save's folder she keeps her gift, and s or her next gift saves once it's made" {
  set_time_limit(120s)
  second = first_checkpoint()
  (keys, third) = rehearse(second, :joiner)
  expect third.gifts.total() == 2
  (later_keys, saved) = each(("s", second), ("\r{keys}", third))

  Stdout.out.clear()
  Env.arguments = ["--seed", "7", "--save", "no/eel.json"]
  Stdin.after(500ms, "n{joining_the_adit}1")
  Stdin.after(1s, "q")
  Stdin.after(1500ms, "n")
  Stdin.after(3s, "{later_keys}q")
  code = run_game_with(() => {
    expect was_shown(`Couldn't save: "no/eel.json": no such file or folder`)
    expect was_shown("Gifts: 1 Thrift") and was_shown(quit_question) and not was_shown("Saved.")
    io.make_folders("no")
  })

  expect code == 0 and saves.load("no/eel.json") == saved
}

test "once a later try gets as far as the question, the landing says what saving would replace" {
  other = Expedition { ..first_checkpoint(), seed: 8 }
  Stdout.out.clear()
  Env.arguments = ["--seed", "7", "--save", "no/eel.json"]
  Stdin.after(1s, "n{joining_the_adit}1")
  for index, key in ["s", "n", "q", "y"] { Stdin.after(3s + 1s * index, key) }
  code = run_game_with(() => {
    expect was_shown("Couldn't save")
    io.make_folders("no")
    saves.save("no/eel.json", other)
  })

  expect code == 0 and was_shown("Saving replaces your save above The Pump Rooms, in mine 8.")
  expect was_shown(quit_question) and saves.load("no/eel.json") == other
}

test "while another game is stuck in its turn to save, s gives up, and the keys work again" {
  saves.save(usual_file, Expedition.new(7))
  Stdin.after(1s, "c")
  Stdin.after(3s, "s")
  Stdin.after(7s, "?")
  Stdin.after(7500ms, ".q")
  Stdin.after(10s, "nsq")
  code = run_game_with(() => {
    _ = tasks.all(
      () => io.update(usual_file, held => {
        _ = tasks.sleep(7s)
        copy held else panic("there's no save")
      }),
      () => {
        _ = tasks.sleep(6s)
        expect was_shown("Couldn't save: another game is saving to this file, so try again")
        expect was_shown("Press any key") and was_shown(quit_question)
      },
    )
  })

  // The last q didn't ask, so she was saved.
  expect code == 0 and saves.load(usual_file) == Expedition.new(7)
}

fn put_pipe_at_save(is_linked: Bool) {
  io.remove(usual_file)
  if is_linked {
    file_details.make_pipe("pipe", 0o644)
    file_details.make_symlink("pipe", usual_file)
  } else {
    file_details.make_pipe(usual_file, 0o644)
  }
}

test "the game won't start on a pipe, or a link to one" {
  put_pipe_at_save(is_linked: each(false, true))
  expect run_game() == 1
  expect Log.lines.any(line => line.contains(usual_file) and line.contains("ordinary file"))
}

test "if the file becomes a pipe, she plays on unsaved, and the pipe stays" {
  saves.save(usual_file, Expedition.new(7))
  is_linked = each(false, true)
  Stdin.after(1s, "c")
  for index, keys in ["s", "?", ".q", "n\r", "qy"] { Stdin.after(3s + 1s * index, keys) }
  expect run_game_with(() => put_pipe_at_save(is_linked)) == 0
  expect was_shown("Couldn't save: the file isn't a saved expedition now")
  expect was_shown("Press any key") and was_shown(quit_question) and was_shown("space shock")
  expect io.stat(usual_file)?.kind == :pipe
}

test "a link to an ordinary file is continued from, and saved through" {
  saves.save("real.json", Expedition.new(7))
  file_details.make_symlink("real.json", usual_file)
  Stdin.after(1s, "c\r{joining_the_adit}1q")
  expect run_game() == 0 and saves.load("real.json")?.gifts == Gifts { thrift: 1 }
}

// A good save, padded with spaces.
fn save_of_size(size: Size) -> List<u8> {
  json.encode(Expedition.new(7)).pad_end(size).into_bytes()
}

test "a save of 65,536 bytes is offered on the title" {
  Fs.files[usual_file] = save_of_size(65_536)
  Stdin.after(1s, "q")
  expect run_game() == 0 and was_shown("continue above The Adit")
}

test "a file of 65,537 bytes isn't a save" {
  Fs.files[usual_file] = save_of_size(65_537)
  Stdin.after(1s, "q")
  expect run_game() == 1 and Log.lines.any(line => line.contains("isn't a saved expedition"))
}

test "a file that grows to 65,537 bytes during the game is left alone, and q asks" {
  saves.save(usual_file, Expedition.new(7))
  Stdin.after(1s, "c")
  tries_saving = each(false, true)
  if tries_saving { Stdin.after(3s, "s") }
  Stdin.after(4s, "q")
  Stdin.after(5s, "y")
  expect run_game_with(() => io.save(usual_file, save_of_size(65_537))) == 0
  expect Fs.files[usual_file] == save_of_size(65_537) and was_shown(quit_question)
  if tries_saving {
    expect was_shown("Couldn't save: the file isn't a saved expedition")
  }
}
