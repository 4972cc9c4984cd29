// The page's layout: the turning trunk on one side, and the puzzle on the other.
import icons { Icon }
import site
import widgets/tabs
import ./address
import ./bark_view { Bark }
import ./field_book { FieldBook }
import ./forest { Tree, Wood }
import ./game
import ./help { Help }
import ./hint_words
import ./play/play { Play }
import ./play/progress { Progress }
import ./presses
import ./saving
import ./toolbar { PutHintAway, Toolbar }
import ./trunk_view { TurningTrunk }
import ./words

const config = site.Config { base: "./", wasm: ["site/src/solver/setter"] }

// A new game has lost the player's place, so only opening a tree may start one.
claim never uses Play.new except [game.set_puzzle]

// The game has to take up each change to the progress, so only the game may make one.
claim never uses saving.save except [game.set_puzzle, game.make, game.forget]

// Forgetting can't be undone, so only the question that asks first may do it.
claim never uses Progress.forget except [game.forget]
claim never uses game.forget except [field_book.ForgetQuestion]

view Page() {
  <div
    class="page dark"
    class.solved={game.is_solved}
    on.keydown={toolbar.take_key(event)}
    on.mount={presses.drop_strays()}
  >
    <title>"{address.tree.title()} · Shelves Around the Trunk"</title>
    <header>
      <h1>"Shelves " <small>"Around the Trunk"</small></h1>
      <div class="guides"><FieldBook/><Help/></div>
    </header>
    <TurningTrunk key={address.tree.id()} tree={address.tree}/>
    <main>
      <Woods/>
      <tabs.Panel id="woods" class="puzzle">
        <Heading tree={address.tree}/>
        <div class="table">
          if game.current is some(play) {
            <Bark key={play.tree.id()} play={play}/>
          } else {
            <p class="growing"><span class="spinner"></span>"Growing the fungi…"</p>
          }
        </div>
        <Message/>
        <Toolbar/>
      </tabs.Panel>
    </main>
  </div>
}

view Woods() {
  <tabs.Tabs
    id="woods"
    aria-label="Woods"
    items={Wood.all}
    selected={address.tree.wood}
    on.select={if value != address.tree.wood { address.open(saving.progress.last_in(value)) }}
  >
    view label(wood) {
      solved = saving.progress.solved_in(wood)

      <span>{wood.title}</span>
      <small>
        {wood.level} if solved > 0 { <span class="wide-only">" · {solved} solved"</span> }
      </small>
    }
  </tabs.Tabs>
}

view Heading(tree: Tree) {
  <div class="heading">
    <Step to={Tree.find(tree.wood, tree.number - 1)} label="Previous tree">
      <Icon name={icons.chevron_left}/>
    </Step>
    <h2>
      {tree.title()}
      if saving.progress.is_unaided(tree.id()) {
        <span class="badge primary">"Unaided"</span>
      } else if saving.progress.solved.has(tree.id()) {
        <span class="badge success">"Solved"</span>
      }
    </h2>
    <Step to={tree.next()} label="Next tree"><Icon name={icons.chevron_right}/></Step>
  </div>
  if tree.lesson() is some(lesson) { <p class="advice">{lesson.advice}</p> }
}

view Step(to: Tree?, label: Str, children: view()) {
  <button
    class="ghost icon"
    aria-label={label}
    disabled={to is none}
    on.click={if to is some(tree) { address.open(tree) }}
  >
    children()
  </button>
}

// There's always the one status line, so that a screen reader hears each change to it.
view Message() {
  <div class="message">
    <p
      role="status"
      class.triumph={game.is_solved and not address.is_stand_in}
      class.hint={game.current?.hint is not none}
    >
      if address.is_stand_in {
        "There's no such tree, so here's your last one."
      } else if game.current is some(play) {
        {message_for(play)}
      }
    </p>
    <PutHintAway/>
    if game.is_solved and address.tree.next() is some(next) {
      <button class="primary" on.click={address.open(next)}>
        "On to the next" <Icon name={icons.arrow_right}/>
      </button>
    }
  </div>
}

fn message_for(play: Play) -> Text {
  if play.is_solved() { return "Every shelf has found its width." }
  if play.hint is some(hint) {
    return hint_words.explain(hint, play.board, play.puzzle.clues)
  }

  words.commentary(play) else "Drag a shelf to stretch it. Tap the bark to mark it as bare."
}
