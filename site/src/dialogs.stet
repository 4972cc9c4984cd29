// The frames of the page's two kinds of dialog.
import icons { Drawing, Icon }
import widgets/dialog

// A button in the page's header, and the dialog that it opens to be read.
pub view Guide(title: Str, icon: Drawing, edit is_open: Bool, children: view(), ...dialog) {
  <button class="ghost" aria-label={title} on.click={@is_open = true}>
    <Icon name={icon}/>
    <span>{title}</span>
  </button>
  if @is_open {
    <dialog.Dialog class="guide" aria-label={title} on.close={@is_open = false} ...>
      <header>
        <h2>{title}</h2>
        <button class="ghost icon" aria-label="Close" on.click={@is_open = false}>
          <Icon name={icons.x}/>
        </button>
      </header>
      children()
    </dialog.Dialog>
  }
}

// Asks before some work is taken away. The focus starts on the no, and Escape is a no too.
pub view Confirmation(title: Str, no: Str, yes: Str, on.no, on.yes, children: view(), ...dialog) {
  <dialog.AlertDialog
    class="question"
    aria-labelledby="question-title"
    aria-describedby="question-detail"
    on.close={on.no()}
    ...
  >
    <h2 id="question-title">{title}</h2>
    <p id="question-detail">children()</p>
    <footer>
      <button autofocus on.click={on.no()}>{no}</button>
      <button class="danger" on.click={on.yes()}>{yes}</button>
    </footer>
  </dialog.AlertDialog>
}
