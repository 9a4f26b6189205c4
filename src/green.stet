// The village green: all the state that the players share. Nothing here waits.
part green_rules

import server/saved_state
import server/store
import ./braid { Braid, copies, NoteId, origin }
import ./names
import ./refusal { Refusal }
import ./ring { Ribbon }
import ./secrets { Secrets }
import ./villagers

const max_news = 1_000  // A listener who falls further behind than this misses the oldest lines.

// One connection's stay on the green.
pub type VisitId = distinct u64

// `last_action` isn't a date, so that setting the machine's clock makes nobody doze off.
pub data Visitor { name: Text, last_action: MonotonicTime, ribbon: Ribbon? = none }

pub type Green {
  pub braid: Braid = Braid.new(),
  pub secrets: Secrets = Secrets.new(),
  pub rumors_told: Size = 0,
  pub readonly visitors: store.Table<VisitId, Visitor, store.Unsaved> = store.Table(),

  // What everyone has been told, numbered from 0. Each connection follows it at its own pace.
  news: store.Table<Int, Text, store.Unsaved> = store.Table(),
}

pub Green is store.Tables

pub Green is saved_state.Stored {
  // This runs after every change, and nothing is saved or announced if the rule is broken.
  fn rules(before: Green, after: Green, edit tx: saved_state.Tx) {
    tx.guard_rule(
      "a secret stays unread exactly as long as its one note is on the pole",
      after.braid.notes().sorted() == after.secrets.notes(),
    )

    if not tx.skips_proof {
      proved require after.is_as_sound_as(before)
    }
  }
}

pub const database = saved_state.Database<Green>.new()

pub fn Green.new() -> Green { Green {} }

// ## Visitors

pub fn Green.visitor(self, visit: VisitId) -> Visitor {
  @visitors.get(visit) else panic("a connection acts only between arriving and leaving")
}

pub fn Green.visitor_named(self, name: Str) -> Visitor? {
  @visitors.all().values().first_where(visitor => names.same(visitor.name, name))
}

pub fn Green.add_visitor(edit self, visit: VisitId, name: Str, now: MonotonicTime) fails Refusal {
  if @visitor_named(name) is not none { fail Refusal.name_taken }
  @visitors.insert(visit, Visitor { name, last_action: now })
}

pub fn Green.mark_active(edit self, visit: VisitId, now: MonotonicTime) {
  @visitors.put(visit, Visitor { ..@visitor(visit), last_action: now })
}

pub fn Green.remove_visitor(edit self, visit: VisitId) { @visitors.remove(visit) }

// ## Ribbons

// Returns none if a villager holds it.
pub fn Green.player_holding(self, ribbon: Ribbon) -> Visitor? {
  claim if result is some(holder) {
    holder.ribbon == ribbon and any visit: VisitId { identical(@visitors.row(visit), result) }
  }

  claim if result is none {
    every visit: VisitId { @visitors.row(visit)?.ribbon != ribbon }
  }

  @visitors.all().values().first_where(visitor => visitor.ribbon == ribbon)
}

pub fn Green.holder(self, ribbon: Ribbon) -> Text {
  @player_holding(ribbon)?.name else villagers.minder(ribbon)
}

// As in "Ann (A)".
pub fn Green.label(self, ribbon: Ribbon) -> Text { "{@holder(ribbon)} ({ribbon.letter()})" }

// Finds a ribbon by its color, its letter or the name of whoever holds it now.
pub fn Green.find_ribbon(self, word: Str) -> Ribbon fails Refusal {
  ring.ribbon_called(word)
    else Ribbon.all.first_where(ribbon => names.same(word, @holder(ribbon)))
    else fail Refusal.not_dancing(word)
}

pub fn Green.ribbon_of(self, visit: VisitId) -> Ribbon fails Refusal {
  @visitor(visit).ribbon else fail Refusal.no_ribbon
}

pub fn Green.hand_over(edit self, visit: VisitId, ribbon: Ribbon) fails Refusal {
  // Nobody's ribbon is taken from them.
  claim every other: VisitId {
    if (old @visitors).row(other)?.ribbon is not none {
      @visitors.row(other) == (old @visitors).row(other)
    }
  }

  visitor = @visitor(visit)
  if visitor.ribbon is not none { fail Refusal.has_ribbon }
  if @player_holding(ribbon) is some(holder) { fail Refusal.ribbon_taken(holder.name) }
  @visitors.put(visit, Visitor { ..visitor, ribbon })
}

pub fn Green.hand_back(edit self, visit: VisitId) {
  @visitors.put(visit, Visitor { ..@visitor(visit), ribbon: none })
}

// ## News

// Returns the number that the next piece of news will have.
pub fn Green.news_end(self) -> Int {
  var newest_first = @news.all().reversed()
  newest = newest_first.next() else return 0
  newest.key() + 1
}

pub fn Green.has_news(self, first: Int) -> Bool { @news_end() > first }

// Tells the whole green.
pub fn Green.announce(edit self, line: Str) {
  number = @news_end()
  @news.insert(number, line)
  @news.remove(number - max_news)
}

// Returns the lines from the one numbered `first` on, ready to send.
pub fn Green.news_from(self, first: Int) -> Text {
  var text = ""
  if first < @news_end() and not @news.has(first) {
    text.add("(You were daydreaming, and missed some of what happened.)\n")
  }

  for line in @news.all().from(first).values() { text.add("{line}\n") }
  text
}
