// How ranges and counts are written, on the screen and in the saved text.

// Writes "3–5", or just "3" if that's both ends.
pub fn range(first: Int, last: Int) -> Text {
  if first == last { "{first}" } else { "{first}–{last}" }
}

pub fn named_range(noun: Str, first: Int, last: Int) -> Text {
  "{noun}{if first == last { "" } else { "s" }} {range(first, last)}"
}

expect named_range("page", 3, 5) == "pages 3–5" and named_range("page", 3, 3) == "page 3"

// Unlike `with_noun` this puts no commas in a number, since in the plan they go between numbers.
pub table counted(count: Int, noun: Str) -> Text {
  0 | _ => "no {noun}s"
  1 | _ => "1 {noun}"
  _ | _ => "{count} {noun}s"
}
