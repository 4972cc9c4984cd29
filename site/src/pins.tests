// People's links and saved boards name a puzzle by its tree, so these must never change. They're
// copied from the page as it was first released.
import ./rules/helpers { sketch_of }
import ./solver/puzzle { Puzzle }

pub data Pin {
  id: Text,
  answer: List<Text>,

  // Each shelf's number and root, as in "2B1". Their order matters too, since a saved board goes by
  // it.
  numbers: Text,

  // Each column's total, or `.` where it's hidden.
  totals: Text,
}

pub fn Pin.of(id: Str, puzzle: Puzzle) -> Pin {
  var numbers = List<Text>()
  for i, shelf in puzzle.clues.buds.shelves {
    root = "{Char(u8('A' + shelf.root.column))}{shelf.root.row + 1}"
    numbers.push("{puzzle.clues.numbers[i]}{root}")
  }

  Pin {
    id,
    answer: sketch_of(puzzle.answer),
    numbers: numbers.join(" "),
    totals: puzzle.clues.totals.map(total => total.map(count => "{count}") else ".").join(""),
  }
}

pub const all: List<Pin> = [
  Pin {
    id: "hazel-1",
    answer: [".o==.o", ".o.o.o"],
    numbers: "2B1 1F1 0B2 0D2 0F2",
    totals: "......",
  },
  Pin {
    id: "hazel-2",
    answer: ["o.=o.", "o==..", "...=o"],
    numbers: "1A1 2D1 0A2 0E3",
    totals: ".....",
  },
  Pin {
    id: "hazel-3",
    answer: ["...o==", ".=o=.o", ".o.=o."],
    numbers: "3D1 2C2 0F2 0B3 0E3",
    totals: "0.1...",
  },
  Pin {
    id: "hazel-4",
    answer: [".o.o==", "=o...=", "..o.o."],
    numbers: "1B1 2D1 0B2 0C3 0E3",
    totals: "......",
  },
  Pin {
    id: "birch-1",
    answer: [".=o=.o", "...==o", "..=o==", ".=o=.o"],
    numbers: "1F2 0F4 0C4 2D3 1F1 3C1",
    totals: "0..4..",
  },
  Pin {
    id: "beech-1",
    answer: ["==.=o.o=", "=...o===", "===.=o.o", "=o=.o==.", "=.==o.=o", "=o=....."],
    numbers: "1E5 3E2 3B4 2G1 2E1 2H3 1H5 0B6 2E4 1F3",
    totals: "6.425..4",
  },
  Pin {
    id: "pine-1",
    answer: [
      ".o===.o.o=", "..o=.==o==", "===....o.o", ".o===...o=", "......=o=.", "==.==o=.=o",
      "o====...o.",
    ],
    numbers: "2C2 1F6 0I7 0A7 2H5 1I1 5H2 2I4 3J3 1H3 3B1 3B4 2J6 1G1",
    totals: "3..542.3.5",
  },
  Pin {
    id: "oak-1",
    answer: [
      "=.====o.=o==", "o.=o=.==o.==", "o...==o.=o.=", "..o==.==o...", "....o==..o==",
      "...=o...o==.", "..=o=.......", "=.==o.=o=.=o", "=.===o=..==o",
    ],
    numbers: "1H8 3E5 3I4 1D7 3I6 2J5 1E6 1E8 3I2 3G1 0L9 2J3 3J1 2A2 1L8 0F9 2D2 3G3 3C4 2A3",
    totals: "5067...36...",
  },
]
