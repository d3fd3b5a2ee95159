// Keeps one expedition in a file.
import io
import json
import ./expedition { Expedition }

const max_bytes = 65_536

pub data NotASave { why: LogLine }

pub NotASave is Shown {
  fn text(self) -> LogLine {
    "the file isn't a saved expedition now, so move it and try again"
  }
}

// The file holds a save that's only replaced if she agrees.
pub data NeedsConsent { held: Expedition }

// Returns none if there's no file. One that can't be read is a failure, and not a fresh start.
pub fn load(path: Path) -> Expedition? {
  claim never uses files except [io.read]

  saved = io.read(path, max_bytes) catch e {
    if e.reason is :missing { return none }
    if e.reason is :too_large { fail NotASave { why: "it has more than {max_bytes} bytes" } }
    fail e
  }

  from_bytes(saved) catch e { fail NotASave { why: "{e}" } }
}

// The file is replaced whole, so it holds the old expedition or the new one whatever goes wrong.
// `agreed` is the save that she has agreed to lose, if any.
pub fn save(path: Path, expedition: Expedition, agreed: Expedition? = none) {
  claim never uses files except [load, io.save]
  claim before io.save(to, bytes, durable) {
    to == path and bytes == to_text(expedition).bytes and durable
  }

  claim succeeds == (io.save returned _)

  // It writes only where it has just found a save, or no file.
  claim before io.save(to, _, _) { load(to) returned _ }

  // A save of another mine, or a different one that's at least as deep, goes only if she agreed.
  claim before io.save(to, _, _) {
    last load(to) returned found and not is_at_stake(found, expedition, agreed)
  }

  // She's asked about no other.
  claim if fails NeedsConsent(_) {
    last load(path) returned found and is_at_stake(found, expedition, agreed)
  }

  if load(path) is some(held) and not expedition.supersedes(held) and held != agreed {
    fail NeedsConsent { held }
  }

  io.save(path, to_text(expedition))
}

spec fn is_at_stake(found: Expedition?, hers: Expedition, agreed: Expedition?) -> Bool {
  found is some(held)
    and held != hers
    and held != agreed
    and (held.seed != hers.seed or held.finished.size >= hers.finished.size)
}

fn to_text(expedition: Expedition) -> Text { json.encode(expedition) }

fn from_bytes(saved: [u8]) -> Expedition { json.decode_saved<Expedition>(saved) }

// Nothing calls this. It states the round trip, for every expedition.
pub fn reads_back(expedition: Expedition) -> Bool {
  claim succeeds and result

  from_bytes(to_text(expedition)) == expedition
}
