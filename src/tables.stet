// What the tables of `report` and `compare` have in common.
import unicode { Align }

// How many loops, and how many rows of each table, are shown.
pub type Top = Int where it >= 1, "must be at least 1"

pub fn indented(rows: [List<Text>], alignments: [Align]) -> Text {
  unicode.format_table(rows, alignments).lines().map(line => "  {line}\n").join("")
}

// The line that counts the rows which `top` leaves out, if there are any.
pub fn omitted(count: Int, top: Top, noun: Str) -> Text {
  if count > top { "  … and {(count - top).with_noun(noun)}\n" } else { "" }
}
