import sim
import system { FakeDisk }
import tasks
import ./gifts { Gifts }
import ./pouch { Pouch }
import ./samples { joined_report, report }
import ./world { Report }

const sample = Expedition {
  seed: 7,
  charge: 33,
  health: 5,
  pouch: Pouch { clips: 2, bulbs: 0 },
  finished: [report],
}

const sample_text = `{"seed":7,"charge":33,"health":5,"pouch":{"clips":2,"bulbs":0},`
  + `"finished":[{"turns":90,"fish_eaten":3,"bulbs_lit":5,"bulb_count":12}]}`

with Fs, Disk, FileInfo, FileControl = FakeDisk.new()

test "an expedition comes back as it was saved" (expedition: Expedition) {
  expect load("save") is none
  save("save", expedition)
  expect load("save") == expedition
}

test "the longest save that the game can write is within the limit" {
  most = 1 << 56
  longest = Expedition {
    seed: u32.max_value(),
    charge: 200,
    health: 12,
    pouch: Pouch { clips: 9, bulbs: 9 },
    finished: List.filled(6, Report {
      turns: most,
      fish_eaten: most,
      bulbs_lit: most,
      bulb_count: most,
    }),
  }

  save("save", longest)
  expect load("save") == longest
}

test "a save from before there were gifts opens as it was, with no marks and no gifts" {
  opened = from_bytes(sample_text)
  expect opened == sample and not opened.finished[0].is_joined and opened.gifts.total() == 0
}

const gifted_text = `{"seed":7,"charge":33,"health":5,"pouch":{"clips":2,"bulbs":0},"finished":[`
  + [`{"turns":90,"fish_eaten":3,"bulbs_lit":5,"bulb_count":12,"is_joined":true}`; 4].join(",")
  + `],"gifts":{"thrift":3,"appetite":1,"sting":0}}`

test "the format stays readable" {
  finished = List.filled(4, joined_report)
  expect from_bytes(gifted_text)
    == Expedition { ..sample, finished, gifts: Gifts { thrift: 3, appetite: 1 } }
}

test "a file whose gifts she couldn't have earned isn't a save" {
  (good, bad) = each(
    (`"sting":0`, `"sting":1`),
    (`"appetite":1`, `"appetite":0`),
    (`"thrift":3,"appetite":1`, `"thrift":4,"appetite":0`),
    (`"appetite":1,"sting":0`, `"appetite":2,"sting":-1`),
    (`"appetite":1`, `"greed":1`),
    (`true}]`, `false}]`),
    (`,"gifts":{"thrift":3,"appetite":1,"sting":0}`, ""),
  )
  io.save("save", gifted_text.replace(good, bad))
  expect load("save") fails NotASave { .. }
}

test "a file that holds an impossible expedition is refused" {
  (good, bad) = each(
    (`"charge":33`, `"charge":201`),
    (`"health":5`, `"health":0`),
    (`"clips":2`, `"clips":-1`),
    (`"seed"`, `"sead"`),
    (`[`, `[` + `{"turns":1,"fish_eaten":1,"bulbs_lit":1,"bulb_count":1},`.repeat(6)),
    ("]}", ""),
  )
  expect from_bytes(sample_text.replace(good, bad)) fails json.Error { .. }
}

test "whatever fails during a save, the file holds the old expedition or the new one" {
  earlier = Expedition.new(1)
  save("save", earlier)
  is_confirmed = simulate(() => sim.with_crashes(() => {
    save("save", sample, agreed: earlier) catch _ { return false }
    true
  }))

  Disk.restart(Sim.below(9))
  kept = from_bytes(Fs.files["save"])
  expect kept == sample or (kept == earlier and not is_confirmed)
}

test "of two saves at once, one is kept whole" {
  rivals = [sample, Expedition.new(1)]
  _ = tasks.map([0, 1], index => save("save", rivals[index], agreed: rivals[1 - index]))
  expect rivals.has(load("save") else panic("there's no save"))
}

test "of two mines that are saved at once, the later has to ask about the earlier" {
  rivals = [sample, Expedition.new(1)]
  asked_about = tasks.map(rivals, rival => {
    save("save", rival) catch NeedsConsent(refusal) { return some(refusal.held) }
    none
  })

  expect asked_about.filter_map(held => held) == [load("save") else panic("there's no save")]
}

// Each game is in a mine of its own, and has agreed to lose only what the file held at first.
test "however saves overlap or fail, no game's is replaced by another's" (delays: [u8; 3]) {
  set_time_limit(120s)
  earlier = each(none, some(sample))
  if earlier is some(held) { save("save", held) }
  games = List.filled_by(delays.size, index => (Expedition.new(u32(index)), delays[index] % 32))
  outcomes = simulate(() => tasks.map(games, ((hers, delay)) => {
    _ = tasks.sleep(1ms * Int(delay))
    save("save", hers, agreed: earlier) catch _ { return none }
    some(hers)
  }))

  for saved in outcomes.filter_map(outcome => outcome) {
    expect from_bytes(Fs.files["save"]) == saved
  }
}

// Three seconds is left out, since a turn that ends just then could go either way.
type Tenths = Int where 1 <= it <= 60 and not 29 <= it <= 31

test "however long another game keeps its turn, a save waits for it up to three seconds" (
  tenths: Tenths,
) {
  set_time_limit(120s)
  earlier = Expedition.new(7)
  if each(true, false) { save("save", earlier) }
  turn = 100ms * tenths
  (_, (outcome, waited)) = tasks.all(
    () => io.update("save", _ => {
      _ = tasks.sleep(1s + turn)
      to_text(earlier).into_bytes()
    }),
    () => {
      _ = tasks.sleep(1s)
      start = Clock.monotonic()
      (outcome_of_saving(sample), Clock.monotonic() - start)
    },
  )

  expect waited < min(turn, 3s) + 200ms
  if turn < 3s {
    expect outcome == "saved" and load("save") == sample
  } else {
    expect outcome == "another game is saving to this file, so try again"
      and load("save") == earlier
  }
}

fn outcome_of_saving(expedition: Expedition) -> Text {
  save("save", expedition) catch e { return "{e}" }
  "saved"
}

test "on a slow disk, a save that has its turn may take longer than three seconds" {
  simulate(only: [:slow], () => save("save", sample))
  expect load("save") == sample
}
