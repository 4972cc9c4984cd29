// The buttons under the bark, and the keys that do the same.
import icons { Icon }
import widgets/shortcuts { Command, Listener }
import ./address
import ./dialogs { Confirmation }
import ./game
import ./play/play { Play }

pub table Action | label: Str          | keys: Str {
  roll_left      | "Roll left"         | "a"
  roll_right     | "Roll right"        | "d"
  undo           | "Undo"              | "mod+z"
  redo           | "Redo"              | "mod+shift+z"
  start_over     | "Start over"        | ""
  hint           | "Hint"              | "h"
  put_hint_away  | "Put the hint away" | "escape"
}

pub const commands = Action.all.map(id => Command { id, label: id.label, keys: id.keys })

var listener = Listener()

pub fn take_key(event: KeyEvent) {
  chosen = @listener.press(event, commands) else return

  // Each hint gives something away, so it takes a press of its own.
  if not (event.repeat and chosen == :hint) { perform(chosen) }
}

fn perform(chosen: Action) {
  if game.current is some(play) and is_possible(chosen, play) { address.carry_on() }
  game.make((edit play) => match chosen {
    :undo => play.undo()
    :redo => play.redo()
    :start_over => play.ask_to_start_over()
    :hint => play.take_hint()
    :put_hint_away => play.put_hint_away()
    :roll_left => play.roll_by(1)
    :roll_right => play.roll_by(-1)
  })
}

fn is_possible(chosen: Action, play: Play) -> Bool {
  match chosen {
    :undo => play.can_undo()
    :redo => play.can_redo()
    :start_over => not play.is_untouched()
    :hint => not play.is_solved()
    :put_hint_away => play.hint is not none
    :roll_left | :roll_right => true
  }
}

pub view Toolbar() {
  <div class="toolbar">
    <Tool does={:roll_left}><Icon name={icons.chevrons_left}/></Tool>
    <Tool does={:roll_right}><Icon name={icons.chevrons_right}/></Tool>
    <Tool does={:undo}><Icon name={icons.undo_2}/></Tool>
    <Tool does={:redo}><Icon name={icons.redo_2}/></Tool>
    <Tool does={:start_over}><Icon name={icons.eraser}/></Tool>
    <Tool does={:hint}><Icon name={icons.lightbulb}/></Tool>
  </div>
  if game.current?.asked_about is not none { <StartOverQuestion/> }
}

view StartOverQuestion() {
  <Confirmation
    class="starting-over"
    title="Start over?"
    no="Keep my board"
    yes="Clear the board"
    on.no={game.make((edit play) => play.keep_board())}
    on.yes={game.make((edit play) => play.start_over())}
  >
    "This takes back every stretch and mark on this tree. Undo can bring them back, but only until you leave the tree or reload."
  </Confirmation>
}

// This goes beside a hint's words.
pub view PutHintAway() {
  does = Action.put_hint_away

  if game.current is some(play) and is_possible(does, play) {
    <button class="ghost icon" aria-label={does.label} on.click={perform(does)}>
      <Icon name={icons.x}/>
    </button>
  }
}

view Tool(does: Action, children: view()) {
  live is_offer = does == :hint and game.current?.hint is not none
  live label = if @is_offer { "Do it" } else { does.label }

  <button
    class="tool"
    class.primary={@is_offer}
    aria-label={@label}
    disabled={game.current.map(play => is_possible(does, play)) != true}
    on.click={perform(does)}
  >
    children()
    <span>{@label}</span>
  </button>
}
