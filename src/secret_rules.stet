// The words that claims about secrets use.
part of secrets

pub spec fn Secrets.is_hidden(self, note: NoteId) -> Bool { @hidden.row(note) is not none }

pub spec fn Secrets.author(self, note: NoteId) -> Text? { @hidden.row(note)?.author }

pub spec fn Secrets.says(self, note: NoteId, words: Str) -> Bool {
  @hidden.row(note)?.words == words
}

pub spec fn Secrets.newest(self) -> NoteId { NoteId(@tucked_count) }

// Whether each unread secret is one from before, with the same author and words, or else has a
// number that was given out since. So a secret that has fallen never comes back.
pub spec fn Secrets.follows(self, before: Secrets) -> Bool {
  @tucked_count >= before.tucked_count and every note: NoteId {
    if @hidden.row(note) is some(now) and not (before.tucked_count < Int(note) <= @tucked_count) {
      before.hidden.row(note) is some(was) and now.author == was.author and now.words == was.words
    }
  }
}

// Whether a reading begins with this secret's author, and quotes its words.
spec fn Secret.is_told_by(self, reading: Str) -> Bool {
  ("*** ".bytes + @author.bytes + "'s note #".bytes).is_prefix_of(reading.bytes)
    and reading.contains(reading_layout.quotation(@words))
}

spec data Thanks { names: List<Text>, has_more: Bool }

spec fn Secret.thanks(self) -> Thanks { Thanks { names: @helpers, has_more: @has_more_helpers } }

// Each helper is named once, and past 100 the earliest makes way.
spec fn with_helpers(thanks: Thanks, helpers: [Text]) -> Thanks {
  helper = helpers.last() else return thanks
  so_far = with_helpers(thanks, helpers[..helpers.size - 1])
  if so_far.names.any(name => name.equals_no_case_ascii(helper)) { return so_far }
  if so_far.names.size >= 100 {
    return Thanks { names: so_far.names[1..] + [helper], has_more: true }
  }

  Thanks { names: so_far.names + [helper], has_more: so_far.has_more }
}

// Who is to be added to a note's helpers, when these helpers have loosened these notes.
spec fn credits_for(note: NoteId, loosened: [NoteId], helpers: [Text]) -> [Text] {
  last = loosened.last() else return []
  earlier = credits_for(note, loosened[..loosened.size - 1], helpers)
  if last == note { earlier + helpers } else { earlier }
}

// Whether a note's secret is as it was before, but for these new helpers.
spec fn Secrets.is_credited(self, before: Secrets, note: NoteId, helpers: [Text]) -> Bool {
  was = before.hidden.row(note) else return @hidden.row(note) is none
  @hidden.row(note) is some(now)
    and now.author == was.author
    and now.words == was.words
    and now.thanks() == with_helpers(was.thanks(), helpers)
}

// Whether the only change is that these helpers have been added to these notes.
pub spec fn Secrets.has_credited(self, before: Secrets, notes: [NoteId], helpers: [Text]) -> Bool {
  opaque
  identical(self, Secrets { ..before, hidden: @hidden }) and every note: NoteId {
    @is_credited(before, note, credits_for(note, notes, helpers))
  }
}

// Whether two sets of secrets are the same in all but the words of one unread note.
pub spec fn Secrets.differs_only_in_words(self, other: Secrets, note: NoteId) -> Bool {
  identical(@fallen, other.fallen)
    and @tucked_count == other.tucked_count
    and @fallen_count == other.fallen_count
    and (every each: NoteId {
      each == note or identical(@hidden.row(each), other.hidden.row(each))
    })
    and @hidden.row(note) is some(mine)
    and other.hidden.row(note) is some(theirs)
    and identical(mine, Secret { ..theirs, words: mine.words })
}

pub proof fn lists_agree(a: Secrets, b: Secrets, note: NoteId) {
  require a.differs_only_in_words(b, note)
  claim a.notes() == b.notes() and a.hidden.size() == b.hidden.size()

  same_members_sorted(a.notes(), b.notes(), (x, y) => x < y)
}

pub proof fn finds_agree(a: Secrets, b: Secrets, note: NoteId, name: Str) {
  require a.differs_only_in_words(b, note)
  claim a.notes_by(name) == b.notes_by(name)

  same_members_sorted(a.notes_by(name), b.notes_by(name), (x, y) => x < y)
}

pub proof fn credits_agree(
  a: Secrets,
  b: Secrets,
  next_a: Secrets,
  next_b: Secrets,
  note: NoteId,
  notes: [NoteId],
  helpers: [Text],
) {
  require a.differs_only_in_words(b, note)
  require next_a.has_credited(a, notes, helpers), next_b.has_credited(b, notes, helpers)

  claim next_a.differs_only_in_words(next_b, note)
}
