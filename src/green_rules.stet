// The words that claims about the whole green use.
part of green

// Each unread secret has one note on the pole, and there are no other notes.
pub spec fn Green.notes_match(self) -> Bool {
  every note: NoteId {
    copies(@braid, note) == if @secrets.is_hidden(note) { 1 } else { 0 }
  }
}

// Whether this visitor is here, and holds the ribbon that's at this place.
pub spec fn Green.stands_at(self, visit: VisitId, place: Int) -> Bool {
  @visitors.row(visit)?.ribbon is some(ribbon) and Int(ribbon) == origin(@braid.crossings, place)
}

// A note that's under no crossing is held by its own author, who is here and still has the ribbon.
// A restart breaks this, since visitors aren't saved, until `actions.open_green` has run.
pub spec fn Green.has_no_stray_thumb(self) -> Bool {
  every place in 0..8 {
    if @braid.held[place] is some(note) {
      any visit: VisitId {
        @stands_at(visit, place) and @visitors.row(visit)?.name == @secrets.author(note)
      }
    }
  }
}

// No two visitors have the same ribbon, or the same name in any case.
pub spec fn Green.nobody_shares(self) -> Bool {
  every a: VisitId {
    every b: VisitId {
      if a != b and @visitors.row(a) is some(one) and @visitors.row(b) is some(other) {
        not one.name.equals_no_case_ascii(other.name)
          and (one.ribbon is none or one.ribbon != other.ribbon)
      }
    }
  }
}

// Whether a change has kept each of those rules that held before it. Every change has to prove
// this.
pub spec fn Green.is_as_sound_as(self, before: Green) -> Bool {
  (if before.notes_match() { @notes_match() })
    and (if before.notes_match() and before.has_no_stray_thumb() { @has_no_stray_thumb() })
    and (if before.nobody_shares() { @nobody_shares() })
    and @secrets.follows(before.secrets)
}

pub proof fn a_new_green_is_sound() {
  claim Green.new().notes_match()
    and Green.new().has_no_stray_thumb()
    and Green.new().nobody_shares()
}

// Whether the only change to the braid is that those who let go of a ribbon lifted their thumbs.
pub spec fn Green.only_lost_abandoned_notes(self, before: Green) -> Bool {
  @braid.crossings == before.braid.crossings and every place in 0..8 {
    is_abandoned = any visit: VisitId {
      before.stands_at(visit, place) and not @stands_at(visit, place)
    }

    @braid.held[place] == if is_abandoned { none } else { before.braid.held[place] }
  }
}

// No thumb goes astray if those that are still down have the same notes, ribbons and owners.
pub proof fn thumbs_stay_put(before: Green, after: Green) {
  require every place in 0..8 {
    if after.braid.held[place] is some(note) {
      before.braid.held[place] == note
        and origin(after.braid.crossings, place) == origin(before.braid.crossings, place)
        and after.secrets.author(note) == before.secrets.author(note)
        and every visit: VisitId {
          if before.stands_at(visit, place) {
            after.visitors.row(visit) == before.visitors.row(visit)
          }
        }
    }
  }

  claim if before.has_no_stray_thumb() { after.has_no_stray_thumb() }
}

// Whether two greens are the same in all but the words of one unread note.
pub spec fn Green.differs_only_in_words(self, other: Green, note: NoteId) -> Bool {
  identical(self, Green { ..other, secrets: @secrets })
    and @secrets.differs_only_in_words(other.secrets, note)
}
