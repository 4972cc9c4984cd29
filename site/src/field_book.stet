// The field book: a dialog that shows how far the player has got with each tree.
import icons { Icon }
import locale
import widgets/tabs
import ./address
import ./calendar
import ./dialogs { Confirmation, Guide }
import ./forest { Tree, Wood }
import ./game
import ./play/book { Entry, Leaf, State }
import ./play/daily
import ./play/progress { Question }
import ./saving

pub view FieldBook() {
  var is_open = false

  fn choose(tree: Tree) {
    @is_open = false
    if tree != address.tree { address.open(tree) }
  }

  <Guide class="book light" title="Field book" icon={icons.notebook_text} is_open={edit @is_open}>
    <Today on.choose={choose(value)}/>
    <Chapters on.choose={choose(value)}/>
  </Guide>
}

// This comes first in the book, and keeps up with the date while it's open.
view Today(on.choose: Tree) {
  var today = calendar.today()
  live tree = daily.tree_on(@today)
  live run = daily.run_of_days(saving.progress, @today)

  // One long sleep would miss midnight if the device slept too, or changed its time zone.
  task follow_the_date {
    loop {
      await sleep(1s)
      @today = calendar.today()
    }
  }

  <section class="today" aria-labelledby="today-title">
    <hgroup>
      <h3 id="today-title">"Tree of the day"</h3>
      <p>{locale.date(@today, :full)}</p>
    </hgroup>
    <TreeButton entry={book.entry_for(saving.progress, @tree)} on.choose={on.choose(@tree)}>
      {@tree.title()}
    </TreeButton>
    <p class="run" class.is-going={@run > 0}>
      <Icon name={icons.sprout}/>
      if @run == 0 { "No days in a row yet" } else { "{@run.with_noun("day", "days")} in a row" }
    </p>
  </section>
}

type Chapter = wood(Wood) | begun

const chapters = Wood.all.map(wood => Chapter.wood(wood)) + [Chapter.begun]

view Chapters(on.choose: Tree) {
  var chapter = Chapter.wood(address.tree.wood)

  <tabs.Tabs
    id="chapters"
    aria-label="Chapters"
    items={chapters}
    selected={@chapter}
    on.select={@chapter = value}
  >
    view label(item) {
      if item is :wood(wood) { {wood.title} } else { "Begun" }
    }
  </tabs.Tabs>
  <tabs.Panel id="chapters">
    match @chapter {
      :wood(wood) => <WoodPages key={wood.name} wood={wood} on.choose={on.choose(value)}/>
      :begun => <BegunList on.choose={on.choose(value)}/>
    }
  </tabs.Panel>
}

view BegunList(on.choose: Tree) {
  live entries = book.begun(saving.progress)
  var question: Question? = none

  fn close_question() {
    asked = @question.take() else return

    // "chapters-tab" is the id that the tabs give to the selected one.
    Window.focus(
      book.nearest(@entries, asked.tree).map(it => "forget-{it.id()}") else "chapters-tab"
    )
  }

  task withdraw_question {
    run while @question?.stands_in(saving.progress) == false

    close_question()
  }

  <div class="caption">
    <h3>"Begun" <small>" and not yet won"</small></h3>
    <p class="counts">{@entries.size.with_noun("tree", "trees")}</p>
  </div>
  if @entries.is_empty() {
    <p class="empty">
      "A tree is listed here once it has a stretch, a mark or a hint, until it's won."
    </p>
  }
  <ul class="begun" aria-label="Begun" tabindex="-1">
    for entry in @entries key entry.tree.id() {
      <li>
        <TreeButton entry={entry} on.choose={on.choose(entry.tree)}>
          {entry.tree.title()}
        </TreeButton>
        <button
          id="forget-{entry.tree.id()}"
          class="ghost forget"
          aria-label="Forget {entry.tree.title()}"
          on.click={@question = saving.progress.question_about(entry.tree)}
        >
          "Forget"
        </button>
      </li>
    }
  </ul>
  if @question is some(question) {
    <ForgetQuestion question={question} on.close={close_question()}/>
  }
}

view ForgetQuestion(question: Question, on.close) {
  fn forget() {
    game.forget(question)
    on.close()
  }

  <Confirmation
    class="forgetting"
    title="Forget {question.tree.title()}?"
    no="Keep it"
    yes="Forget it"
    on.no={on.close()}
    on.yes={forget()}
  >
    "It loses its stretches and marks. This can't be undone."
    if not saving.progress.record_for(question.tree.id()).is_free_of_hints() {
      " Any hints still count, so it can't be won unaided."
    }
  </Confirmation>
}

view WoodPages(wood: Wood, on.choose: Tree) {
  var leaf =
    Leaf.of(if wood == address.tree.wood { address.tree } else { saving.progress.last_in(wood) })

  <div class="caption">
    <h3>"The {wood.fungus}" <small>" on {wood.name}"</small></h3>
    <p class="counts">
      "{saving.progress.solved_in(wood)} solved, {saving.progress.unaided_in(wood)} unaided"
    </p>
  </div>
  <div class="finder">
    <Pager leaf={edit @leaf}/>
    <NumberBox wood={wood} on.choose={on.choose(value)}/>
  </div>
  <ul class="trees" aria-label="{wood.title} {span_of(@leaf)}">
    for entry in @leaf.entries(saving.progress) key entry.tree.number {
      <li>
        <TreeButton entry={entry} on.choose={on.choose(entry.tree)}>
          "{entry.tree.number}"
        </TreeButton>
      </li>
    }
  </ul>
}

view NumberBox(wood: Wood, on.choose: Tree) {
  var typed = ""
  var is_refused = false

  fn go() {
    if book.typed_tree(wood, @typed) is some(tree) { on.choose(tree) } else { @is_refused = true }
  }

  <form class="number-box" on.submit={go()}>
    <label for="tree-number">"Tree number"</label>
    <input
      id="tree-number"
      inputmode="numeric"
      autocomplete="off"
      aria-invalid="{@is_refused}"
      aria-describedby="refusal"
      value={edit @typed}
      on.input={@is_refused = false}
    />
    <button>"Open"</button>
  </form>
  <p id="refusal" role="alert">
    if @is_refused {
      if wood == :hazel {
        "The lessons are 1 to {wood.tree_count()}."
      } else {
        "{wood.title} has trees 1 to {wood.tree_count()}."
      }
    }
  </p>
}

fn span_of(leaf: Leaf) -> Text { "{leaf.first()} to {leaf.last()}" }

view Pager(edit leaf: Leaf) {
  <div class="pager">
    <Turn leaf={edit @leaf} pages={-1} label="Previous page">
      <Icon name={icons.chevron_left}/>
    </Turn>
    <select
      aria-label="Page"
      value={@leaf.index}
      on.change={@leaf = Leaf { ..@leaf, index: value }}
    >
      for other in Leaf.all_in(@leaf.wood) key other.index {
        <option value="{other.index}">{span_of(other)}</option>
      }
    </select>
    <Turn leaf={edit @leaf} pages={1} label="Next page"><Icon name={icons.chevron_right}/></Turn>
  </div>
}

// At the end of a wood it isn't `disabled`, which would take the focus from someone on the keys.
view Turn(edit leaf: Leaf, pages: Int, label: Str, children: view()) {
  <button
    class="ghost icon"
    aria-label={label}
    aria-disabled="{@leaf.turned(pages) is none}"
    on.click={if @leaf.turned(pages) is some(next) { @leaf = next }}
  >
    children()
  </button>
}

view TreeButton(entry: Entry, on.choose, children: view()) {
  live hints = if entry.hints is some(count) and count > 0 {
    count.with_noun("hint", "hints")
  } else {
    none
  }

  live label = "{entry.tree.title()}, {entry.state.name}"

  <button
    class="plain entry is-{entry.state.name}"
    aria-label={if @hints is some(hints) { "{@label}, {hints}" } else { @label }}
    aria-current="{entry.tree == address.tree}"
    on.click={on.choose()}
  >
    <strong>children()</strong>
    <span class="state"><StateIcon state={entry.state}/>{entry.state.name}</span>
    if @hints is some(hints) { <span class="hints">{hints}</span> }
  </button>
}

view StateIcon(state: State) {
  match state {
    :new => {}
    :begun => <Icon name={icons.pencil}/>
    :solved => <Icon name={icons.check}/>
    :unaided => <Icon name={icons.star}/>
  }
}
