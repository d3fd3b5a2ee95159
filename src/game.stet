// The state of the interface, and what the player can do to it.
import ./dive { Dive }
import ./narration
import ./world { Action }

pub data Game {
  dive: Dive,
  // The last thing that happened. It stays on the screen, faded, until something else does.
  news: Text = "",
  is_news_fresh: Bool = false,
}

pub fn Game.act(edit self, action: Action) {
  if @dive.fate() is not none { return }
  events = @dive.act(action) catch refusal { return @report(narration.explain(refusal)) }
  @is_news_fresh = false
  if not events.is_empty() { @report(events.map(narration.tell).join(" ")) }
}

fn Game.report(edit self, news: Str) { (@news, @is_news_fresh) = (news, true) }
