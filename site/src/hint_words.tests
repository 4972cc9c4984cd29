import ./forest { Tree, Wood, puzzle_on }
import ./play/hint { hint_for }
import ./play/messes { Scribble, hints_to_finish, pinned_puzzle, scribbled }
import ./rules/shelf { Cell, Side }
import ./rules/sketch
import ./rules/trunk { End }
import ./solver/puzzle { Puzzle }

fn all_hints(wood: Wood, number: Int) -> List<Text> {
  puzzle = puzzle_on(Tree { wood, number })
  var board = Board(puzzle.clues.buds), said = List<Text>()
  while board.trunk != puzzle.answer {
    hint = hint_for(board, puzzle) else panic("there's no hint")
    said.push(explain(hint, board, puzzle.clues))
    board = hint.followed(board, puzzle)
  }

  said
}

// Each of these was checked by hand against the lesson's board.
test "the hints for the lesson on totals give their reasons" {
  expect all_hints(:hazel, 3) == [
    "The 2 at C2 has to reach right to D2. Otherwise it couldn't shelter 2 shelves.",
    "The 0 at E3 has to reach left to D3. Otherwise the 2 at C2 couldn't shelter 2 shelves.",
    "The 2 at C2 has to reach left to B2. Otherwise it couldn't shelter 2 shelves.",
    "Column C already has its 1 shelf, so C1 is bare.",
    "The 3 at D1 has to reach right to F1. Otherwise it couldn't shelter 3 shelves.",
  ]
}

test "a hint says which way a shelf would go round to a cell" {
  expect all_hints(:hazel, 4)[1..4] == [
    "C2 is bare. If the 0 at B2 reached right to there, it would shelter too many.",
    "The 0 at B2 has to reach left to F2. Otherwise the 2 at D1 couldn't shelter 2 shelves.",
    "E2 is bare. If the 0 at B2 reached left to there, the 2 at D1 couldn't shelter 2 shelves.",
  ]
}

test "each kind of clash has its own words" {
  clues = Clues.of(sketch.read(["o=...", ".o..."]), [0, 1])
  expect trouble(:too_few(0), 1, clues) == "the 1 at A1 would shelter nothing"
  expect trouble(:too_many(1), 1, clues) == "it would shelter too many"
  expect trouble(:underfull(0), 0, clues) == "column A would be empty"
  expect trouble(:underfull(1), 0, clues) == "column B couldn't have 2 shelves"
  expect trouble(:overfull(1), 0, clues) == "column B would have too many"
}

test "one hint clears all that a full column rules out" {
  puzzle = puzzle_on(Tree { wood: :birch, number: 2 })
  board = Board(puzzle.clues.buds)
  hint = hint_for(board, puzzle) else panic("there's no hint")
  expect explain(hint, board, puzzle.clues)
    == "Column B already has its 1 shelf, so B1, B2 and B3 are bare."
  expect hint.followed(board, puzzle).marks.size == 3
}

// These read a hint's words as a player would, by the letters and numbers on the bark. They share
// no code with the page's words.
fn read_column(letter: Str) -> Column { letter[0] - 'A' }

fn read_cell(name: Str) -> Cell { Cell { row: name[1] - '1', column: read_column(name) } }

fn read_shelf(number: Str, root: Str, clues: Clues) -> Size {
  shelf = clues.buds.shelves.find_where(bud => bud.root == read_cell(root))
    else panic("{root} isn't a root")
  expect number == "{clues.numbers[shelf]}"
  shelf
}

fn read_end(number: Str, root: Str, side: Str, clues: Clues) -> End {
  End {
    shelf: read_shelf(number, root, clues),
    side: Side.from_name(side) else panic("{side} isn't a side"),
  }
}

fn steps_to(name: Str, end: End, clues: Clues) -> Int {
  (root, cell) = (clues.buds.shelves[end.shelf].root, read_cell(name))
  expect cell.row == root.row
  ((cell.column - root.column) * (if end.side == :right { 1 } else { -1 })).floor_mod(
    clues.buds.girth
  )
}

fn read_shelf_trouble(said: [Str], shelf: Size, clues: Clues) -> Clash {
  match said {
    ["would", "shelter", "too", "many"] => return :too_many(shelf)
    ["would", "shelter", "nothing"] => expect clues.numbers[shelf] == 1
    ["couldn't", "shelter", number, "shelves"] => expect number == "{clues.numbers[shelf]}"
    else => panic("it makes no sense: {said.join(" ")}")
  }

  :too_few(shelf)
}

fn read_trouble(said: [Str], subject: Size, clues: Clues) -> Clash {
  match said {
    ["it", ..] => return read_shelf_trouble(said[1..], subject, clues)
    ["the", number, "at", root, ..] =>
      return read_shelf_trouble(said[4..], read_shelf(number, root, clues), clues)
    ["column", letter, "would", "have", "too", "many"] => return :overfull(read_column(letter))
    ["column", letter, "would", "be", "empty"] => expect clues.totals[read_column(letter)] == 1
    ["column", letter, "couldn't", "have", total, "shelves"] =>
      expect clues.totals[read_column(letter)] == total.to_int()
    else => panic("it makes no sense: {said.join(" ")}")
  }

  :underfull(read_column(said[1]))
}

fn read_objection(sentence: Str, clues: Clues) -> Objection {
  said = sentence.words().list()
  ["If", "the", number, "at", root, "reached", side, "to", "there", ..] =
    said else panic("it makes no sense: {sentence}")
  end = read_end(number, root, side, clues)
  Objection { end, clash: read_trouble(said[9..], end.shelf, clues) }
}

fn read_full(letter: Str, total: Int?, rest: [Str], clues: Clues) -> Hint {
  expect clues.totals[read_column(letter)] == total
  names = rest[..rest.size - 2].filter(word => word != "and")
  expect rest[rest.size - 2..].join(" ") == if names.size == 1 { "is bare" } else { "are bare" }
  :full(read_column(letter), names.map(name => read_cell(name)))
}

fn read_hint(text: Str, board: Board, clues: Clues) -> Hint {
  plain = text.replace(",", "")
  sentences = plain.split('.').list().filter(sentence => not sentence.is_blank())
  said = sentences.flat_map(sentence => sentence.words().list())
  match said {
    [
      "The",
      number,
      "at",
      root,
      "reaches",
      "too",
      "far",
      side,
      "Draw",
      "it",
      "back",
      "from",
      tip,
    ] => {
      end = read_end(number, root, side, clues)
      expect steps_to(tip, end, clues) == board.trunk.reach(end)
      :too_long(end)
    }
    [cell, "is", "marked", "as", "bare", "but", "a", "shelf", "belongs", "there"] =>
      :wrong_mark(read_cell(cell))
    ["The", number, "at", root, "has", "to", "reach", side, "to", cell, "Otherwise", ..] => {
      end = read_end(number, root, side, clues)
      :next(:grow(end, steps_to(cell, end, clues), read_trouble(said[11..], end.shelf, clues)))
    }
    [cell, "is", "bare", ..] => :next(
      :clear(read_cell(cell), sentences[1..].map(sentence => read_objection(sentence, clues)))
    )
    ["Column", letter, "has", "no", "shelves", "so", ..] => read_full(letter, 0, said[6..], clues)
    ["Column", letter, "already", "has", "its", total, _, "so", ..] =>
      read_full(letter, total.to_int(), said[8..], clues)
    else => panic("it makes no sense: {text}")
  }
}

// The hint and its reason are proved, so words that read back as that hint are true too.
fn expect_words_to_read_back(board: Board, puzzle: Puzzle) {
  for (shown, hint) in hints_to_finish(board, puzzle) {
    meant = match hint {
      :full(column, cells) => Hint.full(column, cells.sorted_by(cell => cell.row))
      else => hint
    }

    expect read_hint(explain(hint, shown, puzzle.clues), shown, puzzle.clues) == meant
  }
}

test "a hint's words say just what the hint does, in any mess" (
  choice: u8,
  scribbles: List<Scribble>,
) {
  set_time_limit(120s)
  puzzle = pinned_puzzle(choice)
  expect_words_to_read_back(scribbled(puzzle, scribbles), puzzle)
}

test "a hint's words say just what the hint does, all the way through many birches" {
  puzzle = puzzle_on(Tree { wood: :birch, number: each(1..=30) })
  expect_words_to_read_back(Board(puzzle.clues.buds), puzzle)
}
