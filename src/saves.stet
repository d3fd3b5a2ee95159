// Keeps one expedition in a file.
import file_changes { Snapshot }
import file_details
import io
import json
import tasks
import ./expedition { Expedition, is_earlier_landing }

const max_bytes = 65_536

const max_wait_for_turn = 3s

// How often a save looks at what kind of file it's replacing.
const watch_interval = 500ms

// The umask is taken off these. Without them, a new file would be private.
const new_file_permissions = 0o666

pub data NotASave { why: LogLine }

pub NotASave is Shown {
  fn text(self) -> LogLine {
    "the file isn't a saved expedition now, so move it and try again"
  }
}

// The file holds a save that's only replaced if she agrees.
pub data NeedsConsent { held: Expedition }

// Another game has kept its turn to save for too long, as one that's stopped does.
pub data NoTurn {}

pub NoTurn is Shown {
  fn text(self) -> LogLine { "another game is saving to this file, so try again" }
}

// `save`, with its path filled in. It takes her expedition, and any save that she has agreed to
// lose.
pub type Writer = fn(Expedition, Expedition?) fails io.Error | NotASave | NeedsConsent | NoTurn

// Returns none if there's no file. One that can't be read is a failure, and not a fresh start.
pub fn load(path: Path) -> Expedition? {
  claim never uses files except [look]

  expedition_in(look(path))
}

// The file is replaced whole, so it holds the old expedition or the new one whatever goes wrong.
// `agreed` is the save that she has agreed to lose, if any.
pub fn save(path: Path, expedition: Expedition, agreed: Expedition? = none) {
  claim never uses files except [look, io.stat, Snapshot.replace_if_unchanged]
  claim before Snapshot.replace_if_unchanged(seen, to, bytes, _) {
    to == path and bytes == to_text(expedition).bytes and last look(to) returned seen
  }

  claim succeeds == (Snapshot.replace_if_unchanged returned _)

  // It writes only where it has just found a save, or no file. A save that's neither her expedition
  // nor an earlier landing of it goes only if she agreed.
  claim before Snapshot.replace_if_unchanged(seen, _, _, _) {
    last expedition_in(seen) returned found and not is_at_stake(found, expedition, agreed)
  }

  // She's asked about no other.
  claim if fails NeedsConsent(refusal) {
    last expedition_in returned found
      and found == refusal.held
      and is_at_stake(found, expedition, agreed)
  }

  text = to_text(expedition)
  deadline = Clock.monotonic() + max_wait_for_turn
  loop {
    seen = look(path)
    check_consent(expedition_in(seen), expedition, agreed)

    // If the file has changed since that look, it's what's there now that has to be judged.
    replace_while_ordinary(seen, path, text, deadline) catch io.Error { reason: :changed, .. } {
      continue
    }

    return
  }
}

spec fn is_at_stake(found: Expedition?, hers: Expedition, agreed: Expedition?) -> Bool {
  found is some(held) and held != hers and held != agreed and not is_earlier_landing(held, hers)
}

fn check_consent(found: Expedition?, hers: Expedition, agreed: Expedition?) {
  if found is some(held) and not hers.supersedes(held) and held != agreed {
    fail NeedsConsent { held }
  }
}

// A write reads the file once more at its end, and would hang if that had become a pipe meanwhile.
// So this cancels the write once the file isn't an ordinary one, and reports that as a change.
fn replace_while_ordinary(seen: Snapshot, path: Path, text: Str, deadline: MonotonicTime) {
  tasks.cancel_when(
    () => replace_in_turn(seen, path, text, deadline),
    () => wait_until_not_ordinary(path),
  ) catch io.Error(problem) {
    is_stopped_by_watch = problem.reason is :canceled and not tasks.is_canceled()
    fail if is_stopped_by_watch { io.error(path, :changed) } else { problem }
  }
}

fn wait_until_not_ordinary(path: Path) {
  while tasks.sleep(watch_interval) is :woke {
    found = io.stat(path) catch _ { continue }  // The write reports its own failures.
    if found is some(stat) and stat.kind is not :file { return }
  }
}

// Games that share a file take turns to write it. This waits for its turn until the deadline.
fn replace_in_turn(seen: Snapshot, path: Path, text: Str, deadline: MonotonicTime) {
  var patience = Patience { deadline }
  with Timer = edit patience {
    seen.replace_if_unchanged(path, text, mode: new_file_permissions)
  } catch problem {
    if problem.reason is :busy and patience.has_run_out { fail NoTurn {} }
    fail problem
  }
}

// A Timer that refuses to sleep once its deadline has passed, which makes a write give up as busy.
//
// This relies on how the library works: `replace_if_unchanged` sleeps through the Timer port while
// it waits for its turn, and at no other time. The tests of waiting in saves.tests will fail if
// that changes. `tasks.limit_waits` wouldn't rely on it, but would also fail a save that has its
// turn, on a slow disk or in a game that was stopped.
type Patience { deadline: MonotonicTime, has_run_out: Bool = false }

Patience is Timer {
  fn sleep(edit self, time: Duration) -> Timer.sleep {
    @has_run_out = Clock.monotonic() >= @deadline
    if @has_run_out { :timed_out } else { Timer.sleep(time) }
  }

  forward block_core
}

// It opens only an ordinary file, since a read of a pipe or a device may never end.
fn look(path: Path) -> Snapshot {
  claim never uses files except [file_details.open_regular_file, io.File.read_all]
  claim before io.File.read_all(_, _) { file_details.open_regular_file(path) returned _ }
  claim if succeeds {
    if result.bytes is some(bytes) {
      io.File.read_all returned bytes
    } else {
      file_details.open_regular_file(path) failed io.Error { reason: :missing, .. }
    }
  }

  file = file_details.open_regular_file(path) catch e {
    if e.reason is :missing { return Snapshot { bytes: none } }
    if e.reason is :not_file { fail NotASave { why: "it isn't an ordinary file" } }
    fail e
  }

  contents = file.read_all(max_bytes) catch io.Error { reason: :too_large, .. } {
    fail NotASave { why: "it has more than {max_bytes} bytes" }
  }

  Snapshot { bytes: contents }
}

fn expedition_in(seen: Snapshot) -> Expedition? {
  claim if succeeds { (result is none) == (seen.bytes is none) }

  from_bytes(try seen.bytes) catch e { fail NotASave { why: "{e}" } }
}

fn to_text(expedition: Expedition) -> Text { json.encode(expedition) }

fn from_bytes(saved: [u8]) -> Expedition { json.decode_saved<Expedition>(saved) }

// Nothing calls this. It states the round trip, for every expedition.
pub fn reads_back(expedition: Expedition) -> Bool {
  claim succeeds and result

  from_bytes(to_text(expedition)) == expedition
}
