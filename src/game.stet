// The state of the interface, and what the player can do to it.
import ./dive { Dive }
import ./expedition { Expedition, Offer }
import ./gifts { Gift, Gifts }
import ./narration
import ./saves { NeedsConsent, Writer }
import ./world { Action, Fate, Report }

// `reports` has an entry for each level that she entered, and `fate` is how the last one ended.
pub data Ending { seed: u32, reports: List<Report>, fate: Fate }

// A dive keeps the expedition as it was at the top of the level.
pub type Scene =
  | title
  | diving(Expedition, Dive)
  | choosing(Offer)
  | landing(Expedition)
  | ended(Ending)

// Something that has the keys, in place of the scene. A question on saving keeps the save that it's
// about, since the file may hold another by the time that she answers.
pub type Interruption = help | confirming_quit | confirming_save(Expedition)

pub type Tone = stale | fresh | urgent

// Her latest try at saving, which failed.
pub data FailedSave {
  // The file may show it, and yet not keep it. So it counts as unsaved until her next try, even if
  // she dies and continues it.
  expedition: Expedition,
  // What the landing says of the failure. It's none once she has swum on.
  warning: Text?,
}

pub data Game {
  scene: Scene = :title,
  interruption: Interruption? = none,
  // The seed that the player asked for, if any.
  seed: u32? = none,
  // A terminal with only 16 colors has none dark enough to draw over.
  tints_water: Bool = true,
  failed_save: FailedSave? = none,
  // The last thing that happened in a level, or on the gifts. In a level it stays on the screen,
  // faded, until something else does.
  news: Text = "",
  tone: Tone = :stale,
}

pub fn Game.enter(edit self, take expedition: Expedition) {
  if edit @failed_save is some(failure) { failure.warning = none }
  @announce(narration.arrival(expedition.level()))
  @scene = :diving(expedition, Dive.new(expedition.enter()))
}

pub fn Game.act(edit self, action: Action) {
  :diving(_, current) = edit @scene else return
  if current.fate() is not none { return }
  events = current.act(action) catch refusal { return @announce(narration.explain(refusal)) }
  is_through = current.fate() is some(:got_through)
  @tone = :stale
  if not events.is_empty() { @announce(events.map(narration.tell).join(" ")) }
  if events.any(event => event is :bitten(_)) { @tone = :urgent }

  // After a death the level stays on the screen, so that the player can see what happened.
  if is_through { @leave_level() }
}

// Does nothing until the level has ended.
pub fn Game.leave_level(edit self) {
  // She never has to join a level to get below it, or to win. Only a level that she has joined, and
  // lived through, brings up the gifts.
  claim if old @scene is :diving(top, left) and left.fate() is some(end) {
    if end is not :got_through or top.finished.size == 6 {
      @scene is :ended(ending) and ending.fate == end
    } else if left.is_joined() {
      @scene is :choosing(offer) and offer.above == top
    } else {
      @scene is :landing(next) and next.finished.size == top.finished.size + 1
    }
  }

  :diving(expedition, current) = @scene else return
  fate = current.fate() else return
  report = current.report()
  below = if fate is :got_through {
    some(expedition.descend(current.charge(), current.eel(), report))
  } else {
    none
  }

  @scene = match below {
    some(:gifts(offer)) => :choosing(offer)
    some(:landing(next)) => :landing(next)
    some(:home) | none => {
      :ended(Ending { seed: expedition.seed, reports: expedition.finished + [report], fate })
    }
  }

  @announce("")
}

// A gift is a checkpoint. She's on the landing before the save is tried, so she keeps the gift
// whether it's written, fails or has to ask first.
pub fn Game.choose(edit self, gift: Gift, write: Writer) {
  // A gift that she takes brings her to its landing, and tries to save, whatever comes of that.
  claim if old @scene is :choosing(offer) and offer.accept(gift) is some(next) {
    @scene is :landing(shown) and shown == next and write_with(expedition: next) called
  } else {
    identical(@scene, old @scene) and write_with never called
  }

  // It saves nothing but that landing, and taking a gift isn't a yes to losing a save.
  claim before write_with(_, written, agreed) {
    old @scene is :choosing(offer) and offer.accept(gift) == written and agreed is none
  }

  :choosing(offer) = @scene else return
  next = offer.accept(gift) else return @announce(narration.no_more_of(gift))
  @resume(next)
  @save(next, write)
}

pub fn Game.resume(edit self, take expedition: Expedition) { @scene = :landing(expedition) }

// Saves, or asks first. `agreed` is the save that she has just said yes to losing, if any.
// The game goes on after a failure, so that the player can make room and try again.
pub fn Game.save(edit self, expedition: Expedition, write: Writer, agreed: Expedition? = none) {
  // She can agree to lose only the save that the question is about.
  proved require if agreed is some(held) { @interruption == :confirming_save(held) }

  // A question clears any earlier failure, and changes nothing else. Otherwise it counts as saved
  // just when it has been written.
  claim if @interruption is some(:confirming_save(held)) {
    write_with failed NeedsConsent { held: held }
      and identical(self, Game { ..old self, interruption: @interruption, failed_save: none })
  } else {
    @is_saved(expedition, in_file: expedition) == (write_with returned _)
  }

  // A warning is only ever about this try.
  claim if write_with returned _ { @failed_save is none }

  claim write_with(expedition: expedition) called
  claim identical(@scene, old @scene)
  claim before write_with(_, _, passed_on) { passed_on == agreed }

  (@interruption, @failed_save) = (none, none)
  write_with(write, expedition, agreed) catch e {
    if e is NeedsConsent(refusal) {
      @interruption = :confirming_save(refusal.held)
    } else {
      @failed_save = FailedSave { expedition, warning: "Couldn't save: {e}" }
    }
  }
}

// A claim can't name the calls of a parameter, so it names these.
fn write_with(write: Writer, expedition: Expedition, agreed: Expedition?) {
  write(expedition, agreed)
}

// The game keeps no copy of what's in the file, since another game may write to it at any time.
pub fn Game.is_saved(self, expedition: Expedition, in_file: Expedition?) -> Bool {
  claim if result { in_file == expedition }

  in_file == expedition and @failed_save?.expedition != expedition
}

// Outside an expedition she has none.
pub fn Game.gifts(self) -> Gifts {
  match @scene {
    :title | :ended(_) => Gifts {}
    :diving(_, current) => current.eel().gifts
    :choosing(offer) => offer.above.gifts
    :landing(next) => next.gifts
  }
}

// Whether quitting now would lose something.
pub fn Game.has_unsaved_progress(self, in_file: Expedition?) -> Bool {
  match @scene {
    :title | :ended(_) => false
    :diving(_, current) => current.fate() is none
    :choosing(_) => true
    :landing(next) => not @is_saved(next, in_file)
  }
}

fn Game.announce(edit self, news: Str) { (@news, @tone) = (news, :fresh) }
