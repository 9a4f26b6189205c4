import ./ring { Place, Ribbon }

// A player's name is their ribbon's letter, and then this many more. With none, a villager has it.
type Tail = Int where 0 <= it <= 15

// Returns the word that begins in a column, if one does.
fn word_at(line: Str, column: Int) -> Text? {
  if try line.get(column - 1) != ' ' or try line.get(column) == ' ' { return none }
  line[column..].cut(' ').0
}

test "the name that begins under each ribbon is the one that finds it, and there are no others" (
  tails: [Tail; 8],
  crossed: Place,
) {
  var green = Green.new()
  watcher = VisitId(8)
  green.add_visitor(watcher, "Watcher", Clock.monotonic())
  for place, ribbon in Ribbon.all {
    if tails[place] == 0 { continue }
    visit = VisitId(u64(place))
    green.add_visitor(visit, ribbon.letter() + "x".repeat(tails[place]), Clock.monotonic())
    green.hand_over(visit, ribbon)
  }

  _ = green.braid.dance(ring.Step { from: crossed, pass: :over, toward: :right })

  below = look(green, watcher, 1, none).lines()[1 + picture.draw(green.braid, 1).size..]
  expect below.join(" ").words().count() == 8 and not below.has("")
  for place in 0..8 {
    [name] = below.filter_map(line => word_at(line, 4 * place + 2)) else panic("not one name")
    expect name == green.holder(green.braid.ribbon_at(place))
    expect green.find_ribbon(name) == green.braid.ribbon_at(place)
  }
}

type Author = ann | anne | bob
type Batch = Int where 0 <= it <= 100

// One author tucks some notes, and then some of those on the pole fall.
type Spell { author: Author, tucked: Batch, freed: Batch, is_newest_first: Bool }
type History = List<Spell> where it.size <= 6

// Returns the notes that a reply names, in order.
fn notes_named(reply: Str) -> List<NoteId> {
  reply.words().filter_map(word => word.strip_prefix("#")?.to_int()).map(number => NoteId(number))
}

test "a name finds its author's notes that are unread or among the last 200 to fall" (
  history: History,
) {
  // This brings every history near the limit.
  opening = List.filled(2, Spell { author: :ann, tucked: 100, freed: 95, is_newest_first: true })
  var green = Green.new(), authors = Map<NoteId, Author>()
  var unread = List<NoteId>(), fallen = List<NoteId>()
  for spell in opening + history {
    for _ in 0..min(spell.tucked, 200 - unread.size) {
      note = green.secrets.hide(spell.author.name, "boo")
      authors[note] = spell.author
      unread.push(note)
    }

    for _ in 0..min(spell.freed, unread.size) {
      note = unread.remove(if spell.is_newest_first { unread.size - 1 } else { 0 })
      _ = green.secrets.read_aloud(note)
      fallen.push(note)
    }
  }

  expect notes_named(gossip(green)) == fallen.last_items(20)
  for author in Author.all {
    expect notes_named(find(green, author.name))
      == (unread + fallen.last_items(200)).filter(note => authors[note] == author)
  }
}
