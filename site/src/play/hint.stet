// Help for a player who's stuck: a mistake to take back, or else the solver's next step.
import ../rules/board { Board }
import ../rules/clues { Clues }
import ../rules/shelf { Cell, Column, Reach }
import ../rules/trunk { End, Trunk }
import ../solver/bounds { Clash }
import ../solver/puzzle { Puzzle }
import ../solver/steps { Step, is_open, next_steps, take_step }

pub type Hint =
  | too_long(End)
  | wrong_mark(Cell)
  | next(Step)

  // A column has its total, so these cells in it are bare. Nobody wants a hint for each.
  | full(Column, cells: List<Cell>)

// A hint never misleads: what it says is so in the solution, and the reason that it gives is true.
pub spec fn Hint.is_right_for(self, board: Board, puzzle: Puzzle) -> Bool {
  board.trunk.has_roots_of(puzzle.answer) and match self {
    :too_long(end) =>
      end.shelf < board.trunk.shelves.size and board.trunk.reach(end) > puzzle.answer.reach(end)
    :wrong_mark(cell) => board.marks.has(cell) and puzzle.answer.is_covered(cell)
    :next(step) => board.leads_to(puzzle.answer)
      and step.is_true_of(puzzle.answer)
      and step.is_explained(board, puzzle.clues)
      and step.is_news(board)
    :full(column, cells) => board.leads_to(puzzle.answer)
      and column < puzzle.clues.totals.size
      and puzzle.clues.totals[column] == board.trunk.total(column)
      and cells.size > 0
      and every cell in cells {
        cell.column == column and is_open(cell, board) and not puzzle.answer.is_covered(cell)
      }
  }
}

pub fn hint_for(board: Board, puzzle: Puzzle) -> Hint? {
  require board.trunk.has_roots_of(puzzle.answer)
  claim if result is some(hint) {
    hint.is_right_for(board, puzzle)
  } else {
    board.leads_to(puzzle.answer)
  }

  if mistake_in(board, puzzle.answer) is some(mistake) { return mistake }
  steps = next_steps(board, puzzle.clues)
  step = try best_of(steps, board, puzzle.clues)
  column = (crowded_out(step) else return :next(step)).column
  proof column_is_full(step, column, board, puzzle)
  :full(column, steps.filter_map(crowded_out).filter(cell => cell.column == column))
}

// The cell that a step clears, if that's just because its own column has no room.
fn crowded_out(step: Step) -> Cell? {
  :clear(cell, objections) = step else return none
  if objections.all(objection => objection.clash == :overfull(cell.column)) { cell } else { none }
}

// One more shelf would overfill the column, and the board has no more than the solution does.
proof fn column_is_full(step: Step, column: Column, board: Board, puzzle: Puzzle) {
  require crowded_out(step) is some(cell) and cell.column == column
  require board.leads_to(puzzle.answer)
    and step.is_explained(board, puzzle.clues)
    and step.is_news(board)
  claim column < puzzle.clues.totals.size
    and puzzle.clues.totals[column] == board.trunk.total(column)

  prove board.trunk.total(column) <= puzzle.answer.total(column)
  prove every end: End {
    every reach: Reach {
      if board.can_grow(end, reach) {
        board.trunk.stretched(end, reach).total(column) <= board.trunk.total(column) + 1
      }
    }
  }
}

fn mistake_in(board: Board, answer: Trunk) -> Hint? {
  for shelf, mine in board.trunk.shelves {
    if mine.left > answer.shelves[shelf].left { return :too_long(End { shelf, side: :left }) }
    if mine.right > answer.shelves[shelf].right { return :too_long(End { shelf, side: :right }) }
  }

  :wrong_mark(try board.marks.first_where(cell => answer.is_covered(cell)))
}

// A step that stretches a shelf is best, and after that a mark that leads straight to one.
fn best_of(steps: [Step], board: Board, clues: Clues) -> Step? {
  steps.first_where(step => step is :grow(_, _, _))
    else steps.first_where(step => opens_the_way(step, board, clues))
    else steps.first()
}

fn opens_the_way(step: Step, board: Board, clues: Clues) -> Bool {
  var after = copy board
  take_step(edit after, step)
  next_steps(after, clues).any(later => later is :grow(_, _, _))
}

spec fn Hint.moves(self, end: End) -> Bool {
  match self {
    :too_long(named) | :next(:grow(named, _, _)) => named == end
    else => false
  }
}

spec fn Hint.marks(self, cell: Cell) -> Bool {
  match self {
    :next(:clear(named, _)) => named == cell
    :full(_, named) => named.has(cell)
    else => false
  }
}

pub fn Hint.followed(self, board: Board, puzzle: Puzzle) -> Board {
  claim result.trunk.has_roots_of(board.trunk)

  // It makes the move that the hint named, which changes the board.
  claim if @is_right_for(board, puzzle) {
    match self {
      :too_long(end) => result.trunk.reach(end) == puzzle.answer.reach(end)
      :wrong_mark(cell) => not result.marks.has(cell)
      :next(:grow(end, reach, _)) => result.trunk.reach(end) == reach
      :next(:clear(cell, _)) => result.marks.has(cell)
      :full(_, cells) => every cell in cells { result.marks.has(cell) }
    }
  }

  claim if @is_right_for(board, puzzle) { result != board }

  // It makes no other move, so it neither gives more away nor takes back any more of the player's.
  claim every end: End {
    if end.shelf < board.trunk.shelves.size and not @moves(end) {
      result.trunk.reach(end) == board.trunk.reach(end)
    }
  }

  claim every cell in result.marks { board.marks.has(cell) or @marks(cell) }
  claim every cell in board.marks {
    result.marks.has(cell) or result.trunk.is_covered(cell) or self == :wrong_mark(cell)
  }

  // It never brings a mistake to a board that had none.
  claim if @is_right_for(board, puzzle) and board.leads_to(puzzle.answer) {
    result.leads_to(puzzle.answer)
  }

  // The marks are new, since a shelf could still have grown into their cells.
  prove every cell: Cell {
    if is_open(cell, board) { not board.marks.has(cell) }
  }

  var after = copy board
  match self {
    :too_long(end) => after.stretch(end, puzzle.answer.reach(end))
    :wrong_mark(cell) => after.set_mark(cell, false)
    :next(step) => take_step(edit after, step)
    :full(_, cells) => for cell in cells { after.set_mark(cell, true) }
  }

  after
}

// The cells that a hint is about.
pub fn Hint.cells(self, board: Board) -> List<Cell> {
  match self {
    :too_long(end) => [board.cell_at(end, board.trunk.reach(end))]
    :next(:grow(end, reach, _)) => [board.cell_at(end, reach)]
    :wrong_mark(cell) | :next(:clear(cell, _)) => [cell]
    :full(_, cells) => cells
  }
}

// The clashes that a hint argues from.
pub fn Hint.clashes(self) -> List<Clash> {
  match self {
    :next(:grow(_, _, clash)) => [clash]
    :next(:clear(_, objections)) => objections.map(objection => objection.clash)
    :full(column, _) => [:overfull(column)]
    :too_long(_) | :wrong_mark(_) => []
  }
}
