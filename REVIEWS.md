# Reviews

## 9 January 2027, at 9cf2415

The built page was tried in headless Chromium, with mouse, touch and key events sent through DevTools. No real phone or screen reader was tried. Each case begins with nothing saved.

### Bugs, worst first

**1. A double click in the book, or on an answer to "Start over?", also makes a move on the bark behind it.**

- **Input.** In a window of 1100 by 750, open `?tree=birch-7`. Mark C2, A1 and B1, and undo once. Open the field book, and double-click the middle of "Birch no. 7, begun", with 150 ms between the clicks.
- **Right answer.** The book closes, C2 and A1 keep their marks, and Redo brings B1 back. README.md says that it must always hold that "Looking through the book never changes a board, a record, or the steps to undo and redo."
- **What it did.** The mark on C2 was rubbed out, that board was saved, and Redo was off. Undo can bring C2 back, if the player notices, but the steps to redo are lost.
- **Also seen, in the same window.**
  - From birch-1, a double click on "Birch no. 7, new", 200 ms apart, opens it with C2 marked as bare, and saves that. Birch no. 16 gets B3.
  - On birch-1, mark A3 and A4, undo once, press Start over, and double-click "Keep my board". F3 is marked and Redo is off, though README.md says that keeping the board changes neither. A double tap at 390 by 800 marks B3.
  - A double click on "Clear the board" leaves B3 marked on the cleared board.

**2. After one failed save, a tab can stop saving even though there's room again, and its hinted tree can then be won "unaided".**

- **Input.** Open birch-1, and fill the site's storage with other keys. Press Hint, and dismiss "Your changes couldn't be saved on this device." Remove those keys. Open birch-2 in a second tab, and close it. In the first tab, solve birch-1 by hand, wait ten seconds, and reload.
- **Right answer.** Birch no. 1 is solved, with one hint. README.md only allows the hint to be lost "if the page is left before there's room", and there was room for every move. Without the second tab, the next move does save the hint.
- **What it did.** The heading said "Solved", and no notice came back, but nothing was saved. After the reload the board was bare, and the win and the hint were gone. Solving it again gave "Unaided". If the notice isn't dismissed, it stays, and the moves are lost just the same.

**3. Holding Escape on the question of forgetting closes the book too.** This one is slight, and loses nothing.

- **Input.** Mark A3 on birch-1, and press "Forget Birch no. 1" in the Begun list. Hold Escape until it repeats once.
- **Right answer.** The question goes, the book stays open, and the focus is on "Forget Birch no. 1", as TICKET.md asks. README.md says "In a dialog, Escape only closes the dialog", and the page keeps to that for a held Escape in "How to play".
- **What it did.** Both dialogs closed, and the focus was on "Field book".

### For the owner to decide

Each of these was seen. README.md names the second, third and fourth.

- **A slow double tap forgets a tree for good.** On a phone, "Forget it" can open under the finger, as it does for the list's first row at 360 by 550, and its third at 390 by 800. A second tap on the left part of Forget was dropped after 350 ms, but forgot the tree after 400 ms. "Clear the board", which can be undone, is kept clear of its own button.
- **Two tabs that save at once can lose a move,** even on different trees. One was lost in 22 of 30 pairs of taps that were sent together. One person could hardly do that by hand.
- **A tab that still has an older page spoils records.** With the page from before the book, just going to the next tree turned another tree's "Unaided" into "Solved". With the page from before Forget, it put a forgotten, hinted tree back in the Begun list.
- **A hint from before the book isn't known if no move followed it.** Birch no. 1 was hinted on that page, and then won "Unaided" on this one.
- **One unreadable value empties the whole book, without a word.** With one count of hints set to -1 by hand, every board and win was gone as the page opened, and an empty book was saved. The old text is kept under "shelves.unread", which the page never offers. No way was found for the page itself to save such a value.

### Tried, with nothing wrong

- **Puzzles.** A native build of the setter gave the lessons, every birch, and 1,001 trees of each other wood. A separate checker agreed with every number and total, with the gaps between shelves and with rule 5, and found just one solution for each lesson and birch. Hints finished every tree, from a bare board and from three messes. README.md's counts of birches that miss their recipe are right.
- **Forgetting,** by mouse, touch and keys, with storage blocked, and with the tree open in a tab that then comes back by Back.
- **The page,** with a frozen tab, the worker or the Wasm failing to load, 25 quick changes of oak, odd addresses and tree numbers, Enter held on Hint, and today's tree at UTC+14, UTC-11 and UTC+5:45.
- **A large save,** of 2,000 wins and 2,000 begun trees. A move, the Begun list and forgetting each took under half a second.

A killed browser and a list of all 40,000 trees weren't tried.

## 9 January 2027, a second review, at e529fb4

The code is the same as above, so those three bugs stand, and weren't tried again. The released page was tried in headless Chromium, through DevTools. No real phone, screen reader or other browser was tried.

### One more bug

**4. If the browser's graphics restart, the puzzle goes blank, and the trunk disappears.** A browser can do that after a driver fault, or when it's short of memory. Nothing saved is lost.

- **Input.** Start Chromium with its canvases on the GPU. Here that took `--use-gl=angle --use-angle=swiftshader --enable-unsafe-swiftshader --ignore-gpu-blocklist --enable-gpu-rasterization --enable-gpu`. Open `?tree=birch-1` at 390 by 664, with touch. Send DevTools' `Browser.crashGpuProcess`, and wait without touching the page.
- **Right answer.** The bark and the trunk are drawn again. The browser gives both canvases back with `contextrestored`, and the rest of the page recovers. SPEC.md has the player stretch shelves "while a turning trunk shows the result".
- **What it did.** After 30 seconds the bark's canvas was still empty, with no grid, shelves or clues, above "Drag a shelf to stretch it." A tap on the empty space marked A4, saved that, and brought the grid back without its grain. The trunk stayed missing, with its fungi turning in the air, until the next tree was opened. It was the same with a mouse at 800 by 620.

### For the owner to decide

Each of these was seen. README.md names the first and the last.

- **A killed browser loses a win and its hint, without a word.** Birch-1 was hinted and won after a minute of play, and the browser was killed 20 seconds later. It came back unsolved, with an earlier board and no hints, so it could be won unaided. In a browser that had just started, a win was lost after 1 second, and kept after 10 and after 70.
- **A stroke that runs off the canvas goes on round the trunk.** On birch-1 at 1100 by 750, mark A3, B3, E3 and F3. Press on B3, and sweep left to about 70 pixels past the canvas. E3 and F3, at the far side, are rubbed out too. Undo brings them back. A shelf has to wrap like that, but a brush needn't.
- **With a larger font set in the browser, the page outgrows small windows.** At 20 pixels in place of 16, every tool is at least partly off the screen at 360 by 550 and 660 by 370, and the page scrolls. README.md's least sizes don't mention the font's size.
- **With a light high-contrast theme, the columns' letters and rows' numbers are faint.** They stay pale green, on white, and every hint names cells by them.
- **The Begun list took 15 seconds to open** with all 39,996 numbered trees in it. No player is likely to get there.

### Tried, with nothing wrong

- **Every numbered tree.** A native build set all 39,996, and hints finished each from a bare board. A separate checker agreed with every number, total and gap, and with rule 5. No beech, pine or oak repeats another. A separate search found just one solution for every beech and pine, and for 393 of oaks 5000 to 5399. It gave up on the other seven. The page showed the same clues as the native build for 24 trees.
- **731 random actions in two tabs,** one with a mouse and one with touch. They took in drags, keys in the middle of a drag, hints, Undo, Start over, forgetting, Back and reloads. After each, both tabs' lists of clues matched a separate tally of the saved board, every hint and win was recorded, and no other tree had changed.
- **The tree of the day and the run of days,** on a leap day, when the clocks change, where the number goes round in 2026 and 2040, and with a run of 425 days.
- **The layout,** in about 200 windows each for an oak, a lesson and a long hint, with a mouse and with touch.
- **Keys and dialogs.** Enter was held on Undo, "Next tree", "On to the next", "Clear the board" and the hint's close button, and an arrow on the woods' tabs. Also tried were a capital H, Undo on a Cyrillic keyboard, Back under the book and under the Forget question, and the game's keys after a click outside a question.
- **A double tap on a tree in the book doesn't press the Hint button behind it,** with up to about half a second between the taps. Bug 1 was only seen to reach the bark.
