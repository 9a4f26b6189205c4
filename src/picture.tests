import ./ring { Step }

fn braid_of(steps: [Step]) -> Braid {
  var braid = Braid.new()
  for step in steps { _ = braid.dance(step) }
  braid
}

fn page_of(braid: Braid, page: Int, traced: NoteId? = none) -> List<Text> {
  with_margin(draw(braid, page, traced))
}

test "the letter where two ribbons meet is the one on top, behind the pole too" {
  braid = braid_of([
    Step { from: 0, pass: :over, toward: :right },
    Step { from: 1, pass: :under, toward: :right },
    Step { from: 7, pass: :over, toward: :right },
  ])
  expect page_of(braid, 1) == [
    `  A   B   C   D   E   F   G   H`,
    `   \ /    |   |   |   |   |   |`,
    `    A     |   |   |   |   |   |`,
    `   / \    |   |   |   |   |   |`,
    `  B   A   C   |   |   |   |   H`,
    ` /     \ /    |   |   |   |    \`,
    `H       C     |   |   |   |     H`,
    ` \     / \    |   |   |   |    /`,
    `  H   C   A   D   E   F   G   B`,
  ]
}

test "paper corners poke out above the crossing that pins them, or at a dancer's thumb" {
  var braid = Braid.new()
  braid.tuck(7, NoteId(1))
  braid.tuck(0, NoteId(2))
  _ = braid.dance(Step { from: 7, pass: :under, toward: :right })
  braid.tuck(2, NoteId(3))
  expect page_of(braid, 1) == [
    `  A>  B   C   D   E   F   G   H>   #2 under A, #1 under H`,
    ` /    |   |   |   |   |   |    \`,
    `A     |   |   |   |   |   |     A`,
    ` \    |   |   |   |   |   |    /`,
    `  H   B   C>  D   E   F   G   A    #3 under C`,
  ]
}

test "only the crossings that pin the traced note are marked, and at both edges behind the pole" {
  var braid = braid_of([Step { from: 1, pass: :over, toward: :right }])
  braid.tuck(0, NoteId(1))
  for from in [7, 0, 4] { _ = braid.dance(Step { from, pass: :over, toward: :right }) }
  expect page_of(braid, 1, NoteId(1)) == [
    `  A>  B   C   D   E   F   G   H    #1 under A`,
    ` /     \ /    |   |   |   |    \`,
    `H*      B     |   |   |   |     H*`,
    ` \     / \    |   |   |   |    /`,
    `  H   C   B   |   E   F   |   A`,
    `   \ /    |   |    \ /    |   |`,
    `    H*    |   |     E     |   |`,
    `   / \    |   |    / \    |   |`,
    `  C   H   B   D   F   E   G   A`,
  ]
}

// Reads a page as a player would, and returns steps that would weave it, or its marked crossings.
fn steps_shown(lines: [Text], only_marked: Bool = false) -> List<Step> {
  var steps = List<Step>()
  for top in 0..lines.size - 1 by 4 {
    for place in 0..ribbon_count {
      column = 4 * place + 2
      if lines[top + 1].get(column + 1) != '\\' { continue }
      if only_marked and lines[top + 2].get(column + 3) != '*' { continue }
      (from_left, on_top) = (lines[top][column], lines[top + 2][column + 2])
      expect lines[top + 4][(column + 4) % 32] == from_left
      steps.push(Step {
        from: place,
        pass: if on_top == from_left { :over } else { :under },
        toward: :right,
      })
    }
  }

  steps
}

fn expect_picture_unpicks(take braid: Braid) {
  pages = List.filled_by(page_count(braid), index => page_of(braid, index + 1))
  expect pages[pages.size - 1][0] == "  A   B   C   D   E   F   G   H"

  for page in pages {
    for shown in reverse steps_shown(page) {
      expect braid.dance(Step { from: shown.to(), pass: shown.pass, toward: :left })
        == :undone([], [])
    }
  }

  expect braid.crossings.is_empty()
}

type Dance = List<Step> where it.size <= 60

test "dancing the picture backward, page by page, leaves a bare pole" (steps: Dance) {
  expect_picture_unpicks(braid_of(steps + steps + steps))
}

test "the picture of a full pole can be danced backward too" {
  steps = List.filled_by(1_000, i => Step { from: i * i % 8, pass: :over, toward: :right })
  expect_picture_unpicks(braid_of(steps))
}

test "dancing just the marked crossings backward frees the traced note, and each of them helps" (
  earlier: Dance,
  burial: Step,
  later: Dance,
) {
  note = NoteId(1)
  var braid = braid_of(earlier)
  braid.tuck(burial.from, note)
  _ = braid.dance(burial)
  for step in later + later { _ = braid.dance(step) }

  pages = List.filled_by(page_count(braid), index => page_of(braid, index + 1, note))
  marked = pages.flat_map(page => steps_shown(page, only_marked: true).reversed())
  expect marked.size == braid.pin_count(note)
  for shown in marked {
    outcome = braid.dance(Step { from: shown.to(), pass: shown.pass, toward: :left })
    expect outcome is :undone(_, loosened) and loosened == [note]
  }

  expect braid.notes().is_empty()
}
