import ../forest { puzzle_on }
import ../rules/helpers { Small }

// Most of these are on a lesson's bark, but some are below it or past its seam.
fn spot_at(row: Small, column: Small) -> Spot { Spot { row: row % 4, column: column - 1 } }

type Move =
  | press(row: Small, column: Small)
  | point_at(row: Small, column: Small)
  | lift
  | cancel
  | roll
  | look_away
  | move_cursor(Side)
  | nudge(Side)
  | toggle_mark
  | ask_for_hint
  | follow_hint
  | put_hint_away
  | solve
  | ask_to_start_over
  | keep_board
  | clear_board
  | start_over
  | undo
  | redo
  | forget

fn make(edit play: Play, move: Move) {
  match move {
    :press(row, column) => play.press(spot_at(row, column))
    :point_at(row, column) => play.point_at(spot_at(row, column))
    :lift => play.lift()
    :cancel => play.cancel()
    :roll => play.roll_by(1)
    :look_away => play.look_away()
    :move_cursor(side) => play.move_cursor(across: if side == :left { -1 } else { 1 })
    :nudge(side) => play.nudge(side)
    :toggle_mark => play.toggle_mark()
    :ask_for_hint => play.take_hint()
    :follow_hint => {
      if play.hint is none { play.take_hint() }
      play.take_hint()
    }
    :put_hint_away => play.put_hint_away()
    :solve => play.commit(Board(play.puzzle.answer))
    :ask_to_start_over => play.ask_to_start_over()
    :keep_board => play.keep_board()
    :clear_board => play.start_over()
    :start_over => {
      play.ask_to_start_over()
      play.start_over()
    }
    :undo => play.undo()
    :redo => play.redo()
    :forget => play.take_up(Board(play.puzzle.clues.buds), play.times_forgotten + 1)
  }
}

test "after any moves, Undo and Redo agree with a plain list of boards" (moves: List<Move>) {
  tree = Tree { wood: :hazel, number: each(1, 3) }
  puzzle = puzzle_on(tree)
  var play = Play(tree, puzzle, Board(puzzle.clues.buds))
  var boards: List<Board> = [play.board], at = 0
  for move in moves {
    if move == :solve and play.is_solved() { continue }
    before = copy play
    make(edit play, move)
    if move == :undo {
      at = max(at - 1, 0)
    } else if move == :redo {
      at = min(at + 1, boards.size - 1)
    } else if move == :forget {
      boards = [Board(puzzle.clues.buds)]
      at = 0
    } else if play.board != before.board {
      expect move is :start_over | :clear_board or not before.is_solved()
      boards = boards[..at + 1] + [play.board]
      at += 1
    }

    expect play.board == boards[at]
    expect play.can_undo() == (at > 0) and play.can_redo() == (at < boards.size - 1)
    expect play.roll == before.roll + Int(move == :roll)

    // Nothing is left of a forgotten game, even if its board was already bare.
    if move == :forget {
      expect play.hint is none and play.gesture is none
      expect play.asked_about is none and play.blocked is none
      continue
    }

    // The question stays until it's answered or the board changes, and a yes needs it.
    is_answer = move is :keep_board | :clear_board | :start_over
    is_kept = before.asked_about is not none and play.board == before.board and not is_answer
    expect (play.asked_about is not none) == (move == :ask_to_start_over or is_kept)
    if move == :clear_board and before.asked_about is none { expect play.board == before.board }

    // A stretch that was refused is spoken of until the cursor moves or the board changes.
    is_stretch = move is :nudge(_)
      and not before.is_solved()
      and before.cursor.map(cell => before.board.trunk.is_covered(cell)) == true
    stays = before.blocked is not none and play.cursor == before.cursor
    expect (play.blocked is not none) == (play.board == before.board and (is_stretch or stays))

    // Unless it's put away, a hint stays for just as long as the board on the screen does.
    if move == :put_hint_away {
      expect play.hint is none and play.shown() == before.shown()
    } else if is_stretch {
      expect play.hint is none
    } else if before.hint is not none {
      expect play.hint == if play.shown() == before.shown() { before.hint } else { none }
    }
  }
}
