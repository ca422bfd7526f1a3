// The words that only the screen has, so rewording them changes no saved file. The key help is in
// keys.stet, and an answer's refusal is worded where the answer is read.
import extra/tui { Run, Style }
import ./app { Question }
import ./book { Book, Sheet }
import ./folding { Head, Turn }

pub const no_room_for_steps = "Make the window larger to see the other steps."
pub const no_room_for_sheet = "Make the window larger to see this sheet."
pub const no_room_for_plan = "Make the window larger to see the plan."

// On the screen this ends the line from `captions.blanks`, if t would leave fewer blanks.
pub fn thin_end_hint(layout: Book) -> List<Run> {
  fewest = Book { ..layout, makeup: :thin }.blank_count()
  if fewest == layout.blank_count() { return [] }
  [
    Run {
      text: " Press t for {if fewest == 0 { "none" } else { "only {fewest}" }}.",
      style: Style { dim: true },
    },
  ]
}

pub table question(asked: Question) -> Str {
  :page_count   => "How many pages?"
  :nesting      => "How many sheets nest in each gathering?"
  :page_to_find => "Go to which page?"
}

pub fn example_answer(asked: Question) -> Str {
  if asked is :nesting { "such as 4 or 2,3,4" } else { "" }
}

pub fn saved(file_name: Str) -> Text { "Saved in this folder as {file_name}" }
pub fn not_saved(reason: Str) -> Text { "Not saved: {reason}" }
pub const stopped_reason = "you stopped it"

pub fn offer_to_stop(layout: Book) -> Text {
  "Saving {layout.sheet_count().with_noun("sheet")}. Press any key to stop."
}

pub fn way_back_to(sheet: Sheet) -> Text { "o or Esc goes back to sheet {sheet.index + 1}." }

// Counts the plan's rows that are out of sight. Returns none if they're all shown.
pub fn more_rows(above: Int, below: Int) -> Text? {
  var parts = List<Text>()
  if above > 0 { parts.push("{above} above") }
  if below > 0 { parts.push("{below} below") }
  if parts.is_empty() { return none }
  "More rows: {parts.join(", ")}"
}

// Begins the rule under the plan. A narrow one gets just the turn's name.
pub fn turn_label(turn: Turn, width: Int) -> Text {
  phrase = "Sheets turn {turn_name(turn)} "
  if phrase.size <= width { phrase } else { turn_name(turn) }
}

table turn_name(turn: Turn) -> Str {
  :sideways => "sideways"
  :tumble   => "end over end"
}

// Returns how many empty rows go under `page_answer`, to make it as tall as with the other turn.
//
// The drawing fills the room that the words leave, so v would move the sheet if they took more rows
// with one turn than with the other. Three things prevent that, and turn.tests checks them:
// 1. Each step in captions.stet is as long for both turns, and wraps to as many rows.
// 2. The tumbled answer has more to say, so it leaves out "Page". Wherever a sheet fits, it's then
//    no taller than the sideways answer, and a sideways sheet never loses a row to padding.
// 3. Where the tumbled answer is the shorter one, this padding makes up the difference.
pub fn answer_padding(layout: Book, page: Int, width: Size) -> Int {
  other_turn: Turn = if layout.turn is :sideways { :tumble } else { :sideways }
  turned = Book { ..layout, turn: other_turn }
  max(0, answer_height(turned, page, width) - answer_height(layout, page, width))
}

fn answer_height(layout: Book, page: Int, width: Size) -> Int {
  tui.wrap([Run { text: page_answer(layout, page) }], width).size
}

// Says where a page is on its sheet, and what's on its back. The lengths of its two forms matter,
// so read `answer_padding` before you reword either.
pub fn page_answer(layout: Book, page: Int) -> Text {
  place = layout.locate(page)
  behind = layout.behind(place)
  head = layout.folding.head_at(layout.turn, place.panel)
  other_head = layout.folding.head_at(layout.turn, behind.panel)
  other = page_name(layout, layout.page_at(behind))
  start = "{page_name(layout, page)} is on the {place.panel.side.name.upper_ascii()}"
  if head == other_head {
    "Page {start}, backed by {other}. Both are {facing(head)}."
  } else {
    "{start}, {facing(head)}, backed by {other}, {facing(other_head)}."
  }
}

table facing(head: Head) -> Str {
  :up   => "upright"
  :down => "upside down"
}

fn page_name(layout: Book, page: Int) -> Text {
  if layout.is_blank(page) { "{page} (blank)" } else { "{page}" }
}
