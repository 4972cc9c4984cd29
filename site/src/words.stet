// How the page speaks of cells, shelves and columns.
import ./rules/shelf { Column }

pub fn letter(column: Column) -> Text { "{Char(u8('A' + column))}" }
