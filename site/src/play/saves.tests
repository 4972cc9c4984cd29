// Saved text for the tests to load. It's spelled out here, and never made by the page's own
// encoder, so that it goes on pinning what older pages wrote.
import json
import ./progress { Progress }

fn quoted(text: Str) -> Text { "\"{text}\"" }

// A field of a JSON object, whose own value is an object with these fields.
fn object_field(name: Str, fields: [Text]) -> Text { quoted(name) + ":\{" + fields.join(",") + "}" }

fn list_field(name: Str, items: [Text]) -> Text { "{quoted(name)}:[{items.join(",")}]" }

// A tree's board, with each shelf's left and right reach, and each mark's row and column.
pub fn board(id: Str, reaches: [Int], marks: [(Int, Int)] = []) -> Text {
  object_field(id, [
    list_field("reaches", reaches.map(reach => "{reach}")),
    list_field("marks", marks.map(((row, column)) => "[{row},{column}]")),
  ])
}

// A tree's record, with only the fields that are given.
pub fn record(id: Str, hints: Int? = none, won_on: Str? = none) -> Text {
  var fields = List<Text>()
  if hints is some(count) { fields.push(`"hints":` + "{count}") }
  if won_on is some(date) { fields.push(`"won_on":` + quoted(date)) }
  object_field(id, fields)
}

// A whole save. One that has no records is as the page wrote it before there was a book.
pub fn text(boards: [Text] = [], solved: [Text] = [], records: [Text] = []) -> Text {
  var fields = List<Text>()
  if not boards.is_empty() { fields.push(object_field("boards", boards)) }
  if not solved.is_empty() {
    fields.push(list_field("solved", solved.map(id => quoted(id))))
  }

  if not records.is_empty() { fields.push(object_field("records", records)) }
  "\{" + fields.join(",") + "}"
}

pub fn progress_in(save: Str) -> Progress {
  json.try_decode<Progress>(save) else panic("it's unreadable: {save}")
}

test "a save is spelled as the page has always spelled it" {
  expect text(boards: [board("birch-1", [0, 1], marks: [(2, 0), (3, 0)])], solved: ["oak-2"])
    == `{"boards":{"birch-1":{"reaches":[0,1],"marks":[[2,0],[3,0]]}},"solved":["oak-2"]}`
  expect text(records: [record("oak-1"), record("oak-2", hints: 3, won_on: "2027-01-09")])
    == `{"records":{"oak-1":{},"oak-2":{"hints":3,"won_on":"2027-01-09"}}}`
}
