// The rules and the controls, in a dialog.
import icons
import widgets/shortcuts
import ./dialogs { Guide }
import ./toolbar

pub view Help() {
  var is_open = false

  <Guide class="help" title="How to play" icon={icons.book_open} is_open={edit @is_open}>
    <Rules/>
    <Hints/>
    <Controls/>
  </Guide>
}

view Rules() {
  <p>
    "The grid is a tree's bark, unrolled, so its left and right edges join. Stretch each fungus sideways to its proper width."
  </p>
  <ul>
    <li>
      <strong>"A number"</strong>
      " counts the different shelves that lie directly beneath some part of that shelf, at any depth, with nothing between. Each counts once, however much of it is covered."
    </li>
    <li><strong>"A tag"</strong> " under a column says how many shelves hang in that column."</li>
    <li>
      <strong>"Shelves in a row never touch,"</strong>
      " even across the seam, and none rings the trunk."
    </li>
  </ul>
  <p>
    "Every tree has one solution, which you can find without guessing. A clue turns "
    <span class="met">"green"</span>
    " while it's met, and "
    <span class="over">"red"</span>
    " while it has too many. A green shelf may still need to grow, for another clue's sake."
  </p>
}

view Hints() {
  <h3>"Hints are counted"</h3>
  <p>
    "Until a tree's first win, each hint that you're shown counts one, whether or not you follow it. “Do it” adds none, and nor does asking again on the very same board. Undo, Start over and reloading never lower the count."
  </p>
  <p>
    "The first win fixes the record. The tree is "
    <strong>"Unaided"</strong>
    " if you had no hint, and otherwise "
    <strong>"Solved"</strong>
    ". A tree that you played before hints were counted can only be Solved."
  </p>
}

view Controls() {
  <h3>"Controls"</h3>
  <p>
    "Drag a shelf to stretch or shorten it, and point at one to see what it shelters. Tap or brush the bark to mark it as bare. Roll the bark to move the seam."
  </p>
  <p>
    "On the bark, the arrow keys move, "
    <kbd>"Shift"</kbd>
    " with an arrow stretches, and "
    <kbd>"Space"</kbd>
    " marks. On the trunk, the left and right arrows turn it."
  </p>
  <p>
    "To give a tree a fresh start, press Forget beside it in the field book's Begun list, which clears its stretches and marks for good, though its hints still count."
  </p>
  <shortcuts.Sheet commands={toolbar.commands}/>
}
