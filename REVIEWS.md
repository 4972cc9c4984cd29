# Reviews

## 9 January 2027, at 9cf2415

The built page was tried in headless Chromium, with mouse, touch and key events sent through DevTools. No real phone or screen reader was tried. Each case begins with nothing saved.

### Bugs, worst first

**1. A double click in the book, or on an answer to "Start over?", also makes a move on the bark behind it.**

- **Input.** In a window of 1100 by 750, open `?tree=birch-7`. Mark C2, A1 and B1, and undo once. Open the field book, and double-click the middle of "Birch no. 7, begun", with 150 ms between the clicks.
- **Right answer.** The book closes, C2 and A1 keep their marks, and Redo brings B1 back. README.md says that it must always hold that "Looking through the book never changes a board, a record, or the steps to undo and redo."
- **What it did.** The mark on C2 was rubbed out, that board was saved, and Redo was off. Undo can bring C2 back, if the player notices, but the steps to redo are lost.
- **Also seen, in the same window.**
  - From birch-1, a double click on "Birch no. 7, new", 200 ms apart, opens it with C2 marked as bare, and saves that. Birch no. 16 gets B3.
  - On birch-1, mark A3 and A4, undo once, press Start over, and double-click "Keep my board". F3 is marked and Redo is off, though README.md says that keeping the board changes neither. A double tap at 390 by 800 marks B3.
  - A double click on "Clear the board" leaves B3 marked on the cleared board.

**2. After one failed save, a tab can stop saving even though there's room again, and its hinted tree can then be won "unaided".**

- **Input.** Open birch-1, and fill the site's storage with other keys. Press Hint, and dismiss "Your changes couldn't be saved on this device." Remove those keys. Open birch-2 in a second tab, and close it. In the first tab, solve birch-1 by hand, wait ten seconds, and reload.
- **Right answer.** Birch no. 1 is solved, with one hint. README.md only allows the hint to be lost "if the page is left before there's room", and there was room for every move. Without the second tab, the next move does save the hint.
- **What it did.** The heading said "Solved", and no notice came back, but nothing was saved. After the reload the board was bare, and the win and the hint were gone. Solving it again gave "Unaided". If the notice isn't dismissed, it stays, and the moves are lost just the same.

**3. Holding Escape on the question of forgetting closes the book too.** This one is slight, and loses nothing.

- **Input.** Mark A3 on birch-1, and press "Forget Birch no. 1" in the Begun list. Hold Escape until it repeats once.
- **Right answer.** The question goes, the book stays open, and the focus is on "Forget Birch no. 1", as TICKET.md asks. README.md says "In a dialog, Escape only closes the dialog", and the page keeps to that for a held Escape in "How to play".
- **What it did.** Both dialogs closed, and the focus was on "Field book".

### For the owner to decide

Each of these was seen. README.md names the second, third and fourth.

- **A slow double tap forgets a tree for good.** On a phone, "Forget it" can open under the finger, as it does for the list's first row at 360 by 550, and its third at 390 by 800. A second tap on the left part of Forget was dropped after 350 ms, but forgot the tree after 400 ms. "Clear the board", which can be undone, is kept clear of its own button.
- **Two tabs that save at once can lose a move,** even on different trees. One was lost in 22 of 30 pairs of taps that were sent together. One person could hardly do that by hand.
- **A tab that still has an older page spoils records.** With the page from before the book, just going to the next tree turned another tree's "Unaided" into "Solved". With the page from before Forget, it put a forgotten, hinted tree back in the Begun list.
- **A hint from before the book isn't known if no move followed it.** Birch no. 1 was hinted on that page, and then won "Unaided" on this one.
- **One unreadable value empties the whole book, without a word.** With one count of hints set to -1 by hand, every board and win was gone as the page opened, and an empty book was saved. The old text is kept under "shelves.unread", which the page never offers. No way was found for the page itself to save such a value.

### Tried, with nothing wrong

- **Puzzles.** A native build of the setter gave the lessons, every birch, and 1,001 trees of each other wood. A separate checker agreed with every number and total, with the gaps between shelves and with rule 5, and found just one solution for each lesson and birch. Hints finished every tree, from a bare board and from three messes. README.md's counts of birches that miss their recipe are right.
- **Forgetting,** by mouse, touch and keys, with storage blocked, and with the tree open in a tab that then comes back by Back.
- **The page,** with a frozen tab, the worker or the Wasm failing to load, 25 quick changes of oak, odd addresses and tree numbers, Enter held on Hint, and today's tree at UTC+14, UTC-11 and UTC+5:45.
- **A large save,** of 2,000 wins and 2,000 begun trees. A move, the Begun list and forgetting each took under half a second.

A killed browser and a list of all 40,000 trees weren't tried.
