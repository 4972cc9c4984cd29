// The steps that follow from a board, each of which a person can check by looking at one clue.
import ../rules/board { Board }
import ../rules/clues { Clues }
import ../rules/shelf { Cell, Reach, Shelf, distance }
import ../rules/trunk { End, Trunk }
import ./bounds { Clash, Span, all_allow, find_clash }
import ./columns { either, without }

// What would go wrong if this end reached a cell.
pub data Objection { end: End, clash: Clash }

pub type Step =
  // This end has to reach at least this far, since any shorter would lead to the clash.
  | grow(end: End, reach: Reach, clash: Clash)

  // This cell is bare, since there's an objection to each end that could reach it.
  | clear(cell: Cell, objections: List<Objection>)

pub spec fn Step.is_true_of(self, trunk: Trunk) -> Bool {
  match self {
    :grow(end, reach, _) => end.shelf < trunk.shelves.size and reach <= trunk.reach(end)
    :clear(cell, _) => not trunk.is_covered(cell)
  }
}

// Whether this trunk is a solution that the board could still become.
pub spec fn is_ahead(trunk: Trunk, board: Board, clues: Clues) -> Bool {
  clues.is_solved_by(trunk) and board.leads_to(trunk)
}

// Whether this end of a shelf extends to the cell, or past it.
pub spec fn reaches(trunk: Trunk, end: End, cell: Cell) -> Bool {
  end.shelf < trunk.shelves.size
    and trunk.shelves[end.shelf].root.row == cell.row
    and distance(trunk.shelves[end.shelf].root.column, cell.column, end.side, trunk.girth)
      <= trunk.reach(end)
}

// Whether the clash would follow if the end reached this cell, however the rest of the board grew.
pub spec fn Objection.is_fair(self, cell: Cell, board: Board, clues: Clues) -> Bool {
  @end.shelf < board.trunk.shelves.size
    and board.trunk.shelves[@end.shelf].root.row == cell.row
    and every trunk: Trunk {
      if board.leads_to(trunk) and reaches(trunk, @end, cell) { @clash.is_true_of(trunk, clues) }
    }
}

// Whether the reason that a step gives is true, and leaves no other way out. It rests on just the
// board and the clue that it names, so a player can check it without knowing the solution.
pub spec fn Step.is_explained(self, board: Board, clues: Clues) -> Bool {
  match self {
    :grow(end, reach, clash) => every trunk: Trunk {
      if board.leads_to(trunk) and end.shelf < trunk.shelves.size and trunk.reach(end) < reach {
        clash.is_true_of(trunk, clues)
      }
    }
    :clear(cell, objections) => (every objection in objections {
      objection.is_fair(cell, board, clues)
    })
      and every trunk: Trunk {
        if board.leads_to(trunk) and trunk.is_covered(cell) {
          any objection in objections { reaches(trunk, objection.end, cell) }
        }
      }
  }
}

// Whether one end could grow into this cell, which has no shelf yet.
pub spec fn is_open(cell: Cell, board: Board) -> Bool {
  not board.trunk.is_covered(cell) and any end: End {
    any reach: Reach {
      board.can_grow(end, reach) and board.trunk.stretched(end, reach).is_covered(cell)
    }
  }
}

// Whether a step decides something that the board leaves open.
pub spec fn Step.is_news(self, board: Board) -> Bool {
  match self {
    :grow(end, reach, _) => board.can_grow(end, reach) and board.trunk.reach(end) < reach
    :clear(cell, _) => is_open(cell, board)
  }
}

// A board, with the widest that each of its shelves could become.
type Outlook { board: Board, widest: List<Shelf>, spans: List<Span> }
  claim @widest.size == @spans.size == @board.trunk.shelves.size
  claim every trunk: Trunk {
    if @board.leads_to(trunk) {
      all_allow(@spans, trunk)
        and every i in 0..@widest.size { trunk.shelves[i].is_within(@widest[i]) }
    }
  }

  claim every end: End {
    if end.shelf < @widest.size {
      every reach in @board.trunk.reach(end)..=@widest[end.shelf].reach(end.side) {
        @board.can_grow(end, reach)
      }
    }
  }

fn Outlook.of(board: Board) -> Outlook {
  claim result.board == board

  shelves = board.trunk.shelves
  widest = List.filled_by(shelves.size, index => board.widest(index))
  spans = List.filled_by(shelves.size, i => Span.of(shelves[i], widest[i], board.trunk.girth))
  Outlook { board, widest, spans }
}

fn Outlook.reach(self, end: End) -> Reach { @board.trunk.reach(end) }

fn Outlook.furthest(self, end: End) -> Reach { @widest[end.shelf].reach(end.side) }

// The clash that follows from supposing that a shelf lies between `least` and `most`.
fn Outlook.suppose(self, clues: Clues, index: Size, least: Shelf, most: Shelf) -> Clash? {
  claim every trunk: Trunk {
    if @board.leads_to(trunk)
        and least.is_within(trunk.shelves[index])
        and trunk.shelves[index].is_within(most)
        and result is some(clash) {
      clash.is_true_of(trunk, clues)
    }
  }

  (before, after) = (@spans[index], Span.of(least, most, @board.trunk.girth))
  changed = either(without(after.sure, before.sure), without(before.possible, after.possible))
  var spans = copy @spans
  spans[index] = after
  find_clash(spans, clues, index, changed)
}

fn Outlook.if_reaching(self, clues: Clues, end: End, reach: Reach) -> Clash? {
  claim every trunk: Trunk {
    if @board.leads_to(trunk) and trunk.reach(end) >= reach and result is some(clash) {
      clash.is_true_of(trunk, clues)
    }
  }

  least = @board.trunk.shelves[end.shelf].with_reach(end.side, reach)
  @suppose(clues, end.shelf, least, @widest[end.shelf])
}

fn Outlook.if_stopping(self, clues: Clues, end: End, reach: Reach) -> Clash? {
  claim every trunk: Trunk {
    if @board.leads_to(trunk) and trunk.reach(end) <= reach and result is some(clash) {
      clash.is_true_of(trunk, clues)
    }
  }

  most = @widest[end.shelf].with_reach(end.side, reach)
  @suppose(clues, end.shelf, @board.trunk.shelves[end.shelf], most)
}

spec fn is_sound(step: Step, board: Board, clues: Clues) -> Bool {
  every trunk: Trunk {
    if is_ahead(trunk, board, clues) { step.is_true_of(trunk) }
  }
}

fn Outlook.growth(self, clues: Clues, end: End) -> Step? {
  claim if result is some(step) { step.is_explained(@board, clues) and step.is_news(@board) }

  var found: Step? = none
  for reach in @reach(end)..@furthest(end) {
    clash = @if_stopping(clues, end, reach) else break
    found = :grow(end, reach + 1, clash)
  }

  found
}

// The nearest cell that this end has room to reach, but mustn't.
fn Outlook.first_forbidden(self, clues: Clues, end: End) -> Cell? {
  claim if result is some(cell) { is_open(cell, @board) }

  for reach in @reach(end) + 1..=@furthest(end) {
    if @if_reaching(clues, end, reach) is not none { return @board.cell_at(end, reach) }
  }

  none
}

// Why an end can't reach a cell in its row. The list is empty if it simply hasn't the room, and
// it's none if the end might reach the cell.
fn Outlook.objections(self, clues: Clues, end: End, cell: Cell) -> List<Objection>? {
  proved require end.shelf < @widest.size and @board.trunk.shelves[end.shelf].root.row == cell.row
  claim if result is some(found) {
    (every objection in found {
      objection.end == end and objection.is_fair(cell, @board, clues)
    })
      and every trunk: Trunk {
        if @board.leads_to(trunk) and reaches(trunk, end, cell) { found.size == 1 }
      }
  }

  root = @board.trunk.shelves[end.shelf].root
  reach = distance(root.column, cell.column, end.side, @board.trunk.girth)
  if reach > @furthest(end) { return [] }
  [Objection { end, clash: try @if_reaching(clues, end, reach) }]
}

fn Outlook.clearing(self, clues: Clues, cell: Cell) -> Step? {
  claim if result is some(step) {
    step.is_explained(@board, clues) and step is :clear(cleared, _) and cleared == cell
  }

  var objections = List<Objection>()
  for index, shelf in @board.trunk.shelves {
    invariant every trunk: Trunk {
      every i in 0..index {
        if @board.leads_to(trunk) and trunk.shelves[i].is_at(cell, trunk.girth) {
          any objection in objections { reaches(trunk, objection.end, cell) }
        }
      }
    }

    if shelf.root.row != cell.row { continue }
    objections.append(try @objections(clues, End { shelf: index, side: :left }, cell))
    objections.append(try @objections(clues, End { shelf: index, side: :right }, cell))
  }

  :clear(cell, objections)
}

pub fn next_steps(board: Board, clues: Clues) -> List<Step> {
  claim every step in result { is_sound(step, board, clues) }
  claim every step in result { step.is_explained(board, clues) and step.is_news(board) }

  outlook = Outlook.of(board)
  var steps = List<Step>()
  for end in board.trunk.ends() {
    if outlook.growth(clues, end) is some(step) { steps.push(step) }
    cell = outlook.first_forbidden(clues, end) else continue
    if outlook.clearing(clues, cell) is some(step) { steps.push_unique(step) }
  }

  steps
}

pub fn take_step(edit board: Board, step: Step) {
  claim every trunk: Trunk {
    if (old board).leads_to(trunk) and step.is_true_of(trunk) { board.leads_to(trunk) }
  }

  match step {
    :grow(end, reach, _) => board.stretch(end, max(reach, board.trunk.reach(end)))
    :clear(cell, _) => board.set_mark(cell, true)
  }
}
