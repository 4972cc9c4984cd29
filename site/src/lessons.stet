// Four small puzzles that bring in the rules one at a time.
import ./rules/sketch
import ./rules/trunk { Trunk }

pub data Lesson { title: Text, advice: Text, answer: List<Text> }

pub const all: List<Lesson> = [
  Lesson {
    title: "Stretch a shelf",
    advice: "A number counts the shelves directly beneath that shelf. Drag the 2 sideways until it hangs over two of them.",
    answer: [".o==.o", ".o.o.o"],
  },
  Lesson {
    title: "Meet halfway",
    advice: "A shelf is sheltered at any depth, if nothing hangs between. Shelves in a row never touch, so the lower ones may have to reach out too.",
    answer: ["o.=o.", "o==..", "...=o"],
  },
  Lesson {
    title: "Column totals",
    advice: "A tag under a column says how many shelves hang in it. Tap any bark that you know is bare, to mark it.",
    answer: ["...o==", ".=o=.o", ".o.=o."],
  },
  Lesson {
    title: "Around the back",
    advice: "The left and right edges are one seam. Drag a shelf off one edge, and it comes back at the other.",
    answer: [".o.o==", "=o...=", "..o.o."],
  },
]

pub fn Lesson.trunk(self) -> Trunk { sketch.read(@answer.map(row => row[..])) }
