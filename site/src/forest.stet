// All of the page's puzzles. Each is a tree, which is named by its wood and a number.
import ./lessons { Lesson }
import ./rules/trunk { Trunk }
import ./solver/puzzle { Puzzle }
import ./solver/setter { Recipe }
import ./solver/slides { sliding_columns }

pub table Wood | title: Str | level: Str   | fungus: Str {
  hazel        | "Lessons"  | "Start here" | "cinnamon bracket"
  birch        | "Birch"    | "Easy"       | "cinnabar polypore"
  beech        | "Beech"    | "Medium"     | "turkey tail"
  pine         | "Pine"     | "Hard"       | "red-belted conk"
  oak          | "Oak"      | "Very hard"  | "chicken of the woods"
}

table recipe_for(wood: Wood) -> Recipe? {
  :hazel => none
  :birch => Recipe { height: 4, girth: 6, shelves: 6, totals: 3, depth: 4 }
  :beech => Recipe { height: 6, girth: 8, shelves: 10, totals: 4, depth: 7 }
  :pine  => Recipe { height: 7, girth: 10, shelves: 14, totals: 5, depth: 10 }
  :oak   => Recipe { height: 9, girth: 12, shelves: 20, totals: 6, depth: 13 }
}

pub fn Wood.tree_count(self) -> Int {
  if self == :hazel { lessons.all.size } else { 9999 }
}

pub data Tree { wood: Wood, number: Int } where 1 <= number <= wood.tree_count()

pub const first_tree = Tree { wood: :hazel, number: 1 }

pub fn Tree.find(wood: Wood, number: Int) -> Tree? {
  if 1 <= number <= wood.tree_count() { Tree { wood, number } } else { none }
}

// The name of a tree in an address or in storage, such as "oak-12".
pub fn Tree.id(self) -> Text { "{@wood.name}-{@number}" }

pub fn Tree.parse(id: Str) -> Tree? {
  (wood, number) = id.cut('-')
  Tree.find(try Wood.from_name(wood), try (try number).to_int())
}

// The lessons lead on to the easiest wood.
pub fn Tree.next(self) -> Tree? {
  if @wood == :hazel and @number == lessons.all.size { return Tree { wood: :birch, number: 1 } }
  Tree.find(@wood, @number + 1)
}

pub fn Tree.lesson(self) -> Lesson? {
  if @wood == :hazel { lessons.all[@number - 1] } else { none }
}

pub fn Tree.title(self) -> Text {
  if @lesson() is some(lesson) {
    "Lesson {@number}: {lesson.title}"
  } else {
    "{@wood.title} no. {@number}"
  }
}

fn answer_on(tree: Tree) -> Trunk {
  recipe = recipe_for(tree.wood) else return lessons.all[tree.number - 1].trunk()
  var trunk = Trunk(recipe.height, recipe.girth)
  for shelf in setter.set_shelves(recipe, tree.number) {
    if not trunk.add(shelf) { panic("the setter gave a shelf that doesn't fit") }
  }

  trunk
}

pub fn puzzle_on(tree: Tree) -> Puzzle {
  answer = answer_on(tree)
  Puzzle.of(answer, sliding_columns(answer)) else panic("a tree can't be solved")
}
