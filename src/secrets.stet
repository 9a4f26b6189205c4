// What the notes say. The words are private to this module, and leave it only by being read aloud.
part secret_rules

import server/store
import ./braid { NoteId }
import ./names
import ./reading_layout
import ./refusal { Refusal }

pub const max_hidden = 200
const max_helpers = 100  // Those who helped longest ago are thanked as "many others".
const max_readings = 200

type Secret { author: Text, words: Text, helpers: List<Text> = [], has_more_helpers: Bool = false }
pub Secret is store.Row

pub type Secrets {
  hidden: store.Table<NoteId, Secret> = store.Table(),

  // The latest readings, in the order they fell. `find` searches all of them, and `gossip` shows
  // only the last few.
  fallen: store.Table<Int, Text> = store.Table(),
  tucked_count: Int = 0,
  fallen_count: Int = 0,
}

pub Secrets is store.Tables { fallen as "gossip" }  // as saved poles have it

pub fn Secrets.new() -> Secrets { Secrets {} }

// Returns the notes that haven't fallen, oldest first.
pub fn Secrets.notes(self) -> List<NoteId> {
  claim every note: NoteId { result.has(note) == @is_hidden(note) }
  claim result.strictly_sorted((a, b) => a < b) and result.size == @hidden.size()

  @hidden.all().keys()
}

fn Secrets.secret(self, note: NoteId) -> Secret {
  @hidden.get(note) else panic("every note in the braid has a secret")
}

pub fn Secrets.notes_by(self, name: Str) -> List<NoteId> {
  claim every note: NoteId {
    result.has(note) == (@author(note) is some(author) and author.equals_no_case_ascii(name))
  }

  claim result.strictly_sorted((a, b) => a < b)

  @notes().filter(note => names.same(@secret(note).author, name))
}

// As in "Ann's note #3".
pub fn Secrets.title(self, note: NoteId) -> Text {
  reading_layout.title(@secret(note).author, note)
}

pub fn Secrets.hide(edit self, author: Str, words: Str) -> NoteId fails Refusal {
  claim if succeeds { @follows(old self) }
  claim if succeeds {
    not (old self).is_hidden(result) and @author(result) == author
  }

  claim if succeeds { @hidden.differs_only_at(old @hidden, result) }
  claim if succeeds { result == @newest() and @says(result, words) }
  claim fails == ((old @hidden).size() >= 200)

  if @hidden.size() >= max_hidden { fail Refusal.too_many_notes }
  @tucked_count += 1
  note = NoteId(@tucked_count)
  @hidden.insert(note, Secret { author, words })
  note
}

// Records that someone undid a crossing that pinned this note.
pub fn Secrets.credit(edit self, note: NoteId, helper: Str) {
  claim @is_credited(old self, note, [helper]) and @hidden.differs_only_at(old @hidden, note)

  var secret = @secret(note)
  if secret.helpers.any(name => names.same(name, helper)) { return }
  secret.helpers.push(helper)
  if secret.helpers.size > max_helpers {
    _ = secret.helpers.remove(0)
    secret.has_more_helpers = true
  }

  @hidden.put(note, secret)
}

pub fn Secrets.credit_all(edit self, notes: [NoteId], helpers: [Text]) {
  claim @follows(old self)
  claim @has_credited(old self, notes, helpers)
  claim every note: NoteId { @author(note) == (old self).author(note) }

  for notes_done, note in notes {
    for done, helper in helpers {
      invariant every each: NoteId {
        earlier = credits_for(each, notes[..notes_done], helpers)
        @is_credited(old self, each, if each == note { earlier + helpers[..done] } else { earlier })
      }

      @credit(note, helper)
    }
  }
}

// Returns the reading, and keeps it among the latest.
pub fn Secrets.read_aloud(edit self, note: NoteId) -> Text {
  claim @follows(old self)
  claim (old self).is_hidden(note) and not @is_hidden(note)
  claim @hidden.differs_only_at(old @hidden, note)
  claim (old @hidden).row(note) is some(secret) and secret.is_told_by(result)

  // The reading is kept as the latest, and so are the 199 before it.
  claim @fallen_count == old @fallen_count + 1 and @fallen.row(old @fallen_count) == result
  claim every earlier: Int {
    if @fallen_count - 200 <= earlier < old @fallen_count {
      @fallen.row(earlier) == (old @fallen).row(earlier)
    }
  }

  reading = @secret(note).reading(note)
  @hidden.remove(note)
  @fallen.insert(@fallen_count, reading)
  @fallen.remove(@fallen_count - max_readings)
  @fallen_count += 1
  reading
}

fn Secret.reading(self, note: NoteId) -> Text {
  claim @is_told_by(result)

  var helpers = copy @helpers
  if @has_more_helpers { helpers.push("many others") }
  thanks: Text = if helpers.is_empty() {
    "It slipped out before anyone had buried it."
  } else {
    "Freed by {names.in_words(helpers)}."
  }

  reading_layout.compose(@author, note, @words, thanks)
}

// Returns the latest readings, in the order they fell.
pub fn Secrets.readings(self, count: Size = max_readings) -> List<Text> {
  @fallen.all().values().last_items(count).map(reading => reading_layout.rewrapped(reading))
}
