// The words that go with a sheet's drawing. The screen and the saved text share all of them, so
// rewording one changes saved files too. Those that only the screen has are in screen_words.stet.
import extra/tui { Run, Style }
import ./book { Book, Sheet }
import ./diagram { corner_mark }
import ./folding { Fold, Turn }
import ./nesting
import ./numbers { named_range }

const label_width = 7

pub fn book_title(layout: Book) -> Text {
  title = "{layout.pages.with_noun("page")} · {layout.folding.name} · {real_sizes(layout)}"
  if layout.makeup is :even { "{title}, evened out" } else { title }
}

// This stays short however many sizes there are, so that it never crowds out the sheet.
fn real_sizes(layout: Book) -> Text {
  (thinnest, thickest) = layout.size_range()
  usual = "{thickest.with_noun("sheet")} to a gathering"
  if thinnest == thickest {
    usual
  } else if layout.makeup is :thin and nesting.only_size(layout.sizes) is not none {
    "{usual}, {thinnest} in the last"
  } else {
    // Unlike in `numbers.range`, large sizes have commas, to match the rest of the title.
    "{thinnest.with_commas()}–{usual}"
  }
}

pub fn sheet_title(layout: Book, sheet: Sheet) -> Text {
  (first, last) = sheet.gathering_pages()
  number = "Sheet {sheet.index + 1} of {layout.sheet_count()}"
  gathering = "gathering {sheet.gathering + 1} of {layout.gathering_count()}"
  title = "{number} · {gathering} ({named_range("page", first, last)})"
  match (sheet.outer_sheets, sheet.inner_sheets) {
    (0, 0) => title
    (0, _) => "{title} · outermost"
    (_, 0) => "{title} · innermost"
    (outer, _) => "{title} · inside {outer.with_noun("other")}"
  }
}

// Returns a line for each thing to do with this sheet, in order.
pub fn steps(sheet: Sheet) -> List<List<Run>> {
  start = "this sheet by itself, {starting_position(sheet.turn)}:"
  var lines = List<List<Run>>()
  lines.push(turn_step(sheet.turn))
  lines.push(labeled("Fold", diagram.fold_style, start))
  for number in 1..=sheet.folding.fold_count {
    lines.push(
      labeled("  {diagram.fold_label(number)}", diagram.fold_style, fold_step(sheet, number))
    )
  }

  lines.push(labeled("Nest", Style { bold: true }, nest_step(sheet)))
  lines
}

pub fn turn_step(turn: Turn) -> List<Run> { labeled("Turn", diagram.turn_style, turning(turn)) }

// Each step has to wrap to as many rows for one turn as for the other, or v would move the sheet.
// So these two are the same length. `screen_words.answer_padding` lists what else that rests on.
table turning(turn: Turn) -> Text {
  :sideways => "sideways, like a book's page. The top edge stays on top; {corner_mark} goes right."
  :tumble   => "end over end, top edge to the bottom. The left edge stays on the left."
}

// These have to be the same length, as in `turning`.
table starting_position(turn: Turn) -> Text {
  :sideways => "from BACK up with {corner_mark} at the top right"
  :tumble   => "with BACK up and {corner_mark} at the lower left"
}

// v swaps each fold for its opposite, so these have to be the same length, as in `turning`.
table motion(fold: Fold) -> Str {
  :right_over_left => "right half over onto the left"
  :left_over_right => "left half over onto the right"
  :top_down        => "top half down onto the bottom"
  :bottom_up       => "bottom half over onto the top"
}

fn fold_step(sheet: Sheet, number: Int) -> Text {
  (moving, still) = sheet.folding.pages_meeting_at(number)
  check = "{sheet.book_page(moving)} lands on {sheet.book_page(still)}"
  ending = if number == sheet.folding.fold_count { ". It's the spine." } else { "." }
  "{motion(sheet.folding.fold(sheet.turn, number))}, so {check}{ending}"
}

fn nest_step(sheet: Sheet) -> Text {
  first = sheet.book_page(1)
  hold = "with {first} on top, spine left"
  if sheet.outer_sheets > 0 {
    after = sheet.book_page(sheet.folding.pages_per_sheet) + 1
    "{hold}: into sheet {sheet.index}, between {first - 1} and {after}."
  } else if sheet.inner_sheets > 0 {
    half = sheet.folding.pages_per_sheet / 2
    opening = "{sheet.book_page(half)} and {sheet.book_page(half + 1)}"
    "{hold}: sheet {sheet.index + 2} goes in between {opening}."
  } else {
    "nothing: {hold}, this is the whole gathering."
  }
}

pub fn blanks(layout: Book) -> List<Run> {
  (first, last) =
    layout.sheets_with_blanks() else return labeled("Blanks", Style { bold: true }, "none.")

  pages = named_range("page", layout.pages + 1, layout.last_page())
  sheets = named_range("sheet", first + 1, last + 1)
  labeled("Blanks", diagram.blank_style, "{layout.blank_count()} at the end: {pages}, {sheets}.")
}

fn labeled(label: Str, style: Style, text: Str) -> List<Run> {
  [Run { text: label.pad_end(label_width), style }, Run { text }]
}

pub fn plain(line: [Run]) -> Text { line.map(run => run.text).join("") }
