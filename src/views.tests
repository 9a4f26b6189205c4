import ./helpers { notes_named }
import ./ring { Place, Ribbon }

// A player's name is their ribbon's letter, and then this many more. With none, a villager has it.
type Tail = Int where 0 <= it <= 15

// Returns the word that begins in a column, if one does.
fn word_at(line: Str, column: Int) -> Text? {
  if try line.get(column - 1) != ' ' or try line.get(column) == ' ' { return none }
  line[column..].cut(' ').0
}

const watcher = VisitId(8)

fn green_with(tails: [Tail; 8]) -> Green {
  var green = Green.new()
  green.add_visitor(watcher, "Watcher", Clock.monotonic())
  for place, ribbon in Ribbon.all {
    if tails[place] == 0 { continue }
    visit = VisitId(u64(place))
    green.add_visitor(visit, ribbon.letter() + "x".repeat(tails[place]), Clock.monotonic())
    green.hand_over(visit, ribbon)
  }

  green
}

test "the name that begins under each ribbon is the one that finds it, and there are no others" (
  tails: [Tail; 8],
  crossed: Place,
) {
  var green = green_with(tails)
  _ = green.braid.dance(ring.Step { from: crossed, pass: :over, toward: :right })

  // The names come after the heading, and the five lines that draw one crossing.
  below = look(green, watcher, 1, none).lines()[1 + 5..]
  expect below.join(" ").words().count() == 8 and not below.has("")
  for place in 0..8 {
    [name] = below.filter_map(line => word_at(line, 4 * place + 2)) else panic("not one name")
    expect name == green.holder(green.braid.ribbon_at(place))
    expect green.find_ribbon(name) == green.braid.ribbon_at(place)
  }
}

// Some dancers tuck notes, and then there are some steps.
type Round { tucks: [Bool; 8], steps: List<ring.Step> } where steps.size <= 12
type Rounds = List<Round> where it.size <= 6
type Digits = Int where 1 <= it <= 18

// Returns what a line has from column 35 on, unless a name is in the way.
fn margin_of(line: Str) -> Text? {
  if (line.get(34) else ' ') != ' ' { none } else { line[min(35, line.size)..] }
}

test "no line of a picture is over 79 columns, and each corner's number is there once, in order" (
  tails: [Tail; 8],
  rounds: Rounds,
  digits: Digits,
) {
  var green = green_with(tails), ribbons = Map<Text, Text>()
  for round in rounds {
    for place in 0..8 {
      if not round.tucks[place] or green.braid.held[place] is not none { continue }
      number = max(10.pow(digits) - 9, 1) + ribbons.size  // These soon gain a digit.
      green.braid.tuck(place, NoteId(number))
      ribbons["#{number}"] = green.braid.ribbon_at(place).letter()
    }

    for step in round.steps { _ = green.braid.dance(step) }
  }

  var numbered = List<NoteId>()
  for page in 1..=picture.page_count(green.braid) {
    lines = look(green, watcher, page, none).lines()
    expect lines.all(line => line.size <= 79)

    margins = lines.filter_map(line => margin_of(line))
    corners = lines.join("").split('>').list()
    numbers = margins.join(" ").words().filter(word => word.starts_with("#"))
    expect numbers.size == corners.size - 1
    for at, number in numbers {
      letter = corners[at].last_bytes(1)
      expect ribbons[number] == letter and margins.any(it => it.contains("{number} under {letter}"))
    }

    // A margin that ends in a comma is full, and runs on in the very next one.
    for at, margin in margins {
      if not margin.ends_with(",") { continue }
      next_entry = margins[at + 1].words().list()[..3].join(" ")
      expect 35 + "{margin} {next_entry}".size > 79
    }

    // Until numbers are so long that a margin holds just one, each line's begin beside it.
    for line in lines {
      if digits > 10 or not line.has('>') { continue }
      expect line[35..].words().list()[2].starts_with(line.cut('>').0.last_bytes(1))
    }

    numbered.append(notes_named(margins.join(" ")))
  }

  expect numbered.sorted() == green.braid.notes().sorted()
}

expect each(greeting, help).lines().all(line => line.size <= 79)

type Author = ann | anne | bob
type Batch = Int where 0 <= it <= 100

// One author tucks some notes, and then some of those on the pole fall.
type Spell { author: Author, tucked: Batch, freed: Batch, is_newest_first: Bool }
type History = List<Spell> where it.size <= 6

test "a name finds its author's notes that are unread or among the last 200 to fall" (
  history: History,
) {
  // This brings every history near the limit.
  opening = List.filled(2, Spell { author: :ann, tucked: 100, freed: 95, is_newest_first: true })
  var green = Green.new(), authors = Map<NoteId, Author>()
  var unread = List<NoteId>(), fallen = List<NoteId>()
  for spell in opening + history {
    for _ in 0..min(spell.tucked, 200 - unread.size) {
      note = green.secrets.hide(spell.author.name, "boo")
      authors[note] = spell.author
      unread.push(note)
    }

    for _ in 0..min(spell.freed, unread.size) {
      note = unread.remove(if spell.is_newest_first { unread.size - 1 } else { 0 })
      _ = green.secrets.read_aloud(note)
      fallen.push(note)
    }
  }

  expect notes_named(gossip(green)) == fallen.last_items(20)
  for author in Author.all {
    expect notes_named(find(green, author.name))
      == (unread + fallen.last_items(200)).filter(note => authors[note] == author)
  }
}
