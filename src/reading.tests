// Reads a sheet's drawing and its steps off the screen or the saved text, for the tests. It goes by
// the lines and marks alone, so the drawing can be of any size and in any position.
import extra/tui { Frame }
import ./folding { Turn }

pub data Page { number: Int, is_upright: Bool, is_blank: Bool }

// A dashed line between two pages, and the number that's written at its end.
pub data Crease { fold: Int, between: (Int, Int) }

// One side of a sheet. Its rows run from the top, and each row from the left.
pub data SideDrawing { rows: List<List<Page>>, creases: List<Crease> }

pub fn SideDrawing.pages(self) -> List<Int> { @rows.flat_map(row => row.map(page => page.number)) }

// Writes out the rows, as in "5↓ 4↓ / 8↑ blank 1↑".
pub fn SideDrawing.summary(self) -> Text {
  @rows.map(row => row.map(page => page.summary()).join(" ")).join(" / ")
}

fn Page.summary(self) -> Text {
  "{@number}{if @is_upright { "↑" } else { "↓" }}{if @is_blank { " blank" } else { "" }}"
}

// `is_tumbled` is what the sign between the sides and the corner marks say.
pub data ShownSheet {
  title: Text,
  front: SideDrawing,
  back: SideDrawing,
  is_tumbled: Bool,
  steps: List<Text>,
}

type Picture { lines: List<List<Char>> }

// Returns the words in a rectangle. The ends are left out, and may be beyond the text.
fn Picture.words(self, left: Int, right: Int, top: Int, bottom: Int) -> Text {
  var text = ""
  for line in @lines[top..bottom] {
    for x in left..min(right, line.size) { text.push_char(line[x]) }
    text.push(' ')
  }

  single_spaced(text)
}

fn Picture.cell(self, x: Int, y: Int) -> Char { @lines[y].get(x) else ' ' }

fn Picture.row_with(self, mark: Char) -> Int {
  @lines.find_where(line => line.has(mark)) else panic("there's no {mark} in the drawing")
}

fn positions(from: Int, to: Int, is_wanted: fn(Int) -> Bool) -> List<Int> {
  List.filled_by(to - from, offset => from + offset).filter(at => is_wanted(at))
}

fn single_spaced(text: Str) -> Text { text.words().list().join(" ") }

// Joins lines that were wrapped, at a space or after the dash in a range.
pub fn unwrapped(lines: [Str]) -> Text { single_spaced(lines.join(" ")).replace("– ", "–") }

pub fn numbers_in(text: Str) -> List<Int> {
  digits = text.bytes.chunks_by(byte => byte.is_digit())
  digits.filter_map(run => run.parse_digits(10)).map(number => Int(number))
}

// Returns the text with a # in place of each number.
pub fn wording(text: Str) -> Text {
  var words = ""
  for letter in text.chars {
    if not letter.is_digit() {
      words.push_char(letter)
    } else if not words.ends_with("#") {
      words.push('#')
    }
  }

  words
}

// Returns the row of the rule above a screen's footer. Under the plan the rule names the turn, and
// in a narrow window that name can take up all of it.
fn find_rule(lines: [Str]) -> Int? {
  lines.find_last_where(line => ["──", "sideways", "end over"].any(part => line.contains(part)))
}

pub fn rule_row(lines: [Str]) -> Int { find_rule(lines) else panic("there's no footer") }

// The arrow has to be at the end of the panel that it points to.
fn read_page(words: Str) -> Page {
  shape = wording(words)
  expect ["↑ #", "↑ # blank", "# ↓", "blank # ↓"].any(known => shape == known)
  Page {
    number: numbers_in(words)[0],
    is_upright: words.contains("↑"),
    is_blank: words.contains("blank"),
  }
}

fn Picture.fold_number(self, x: Int, y: Int) -> Int {
  label = @words(x - 1, x + 2, y, y + 1)
  expect wording(label) == "(#)"
  numbers_in(label)[0]
}

fn Picture.read_side(self, left: Int, right: Int, top: Int, bottom: Int) -> SideDrawing {
  xs = [left] + positions(left, right, x => @cell(x, top + 1) == '╎') + [right]
  ys = [top] + positions(top, bottom, y => @cell(left + 2, y) == '╌') + [bottom]
  rows = List.filled_by(ys.size - 1, row => List.filled_by(xs.size - 1, column => {
    read_page(@words(xs[column] + 1, xs[column + 1], ys[row] + 1, ys[row + 1]))
  }))

  outer_edge = if @cell(left, top) == '●' { left } else { right }
  var creases = List<Crease>()
  for row, pages in rows {
    for column, page in pages {
      if column > 0 {
        between = (pages[column - 1].number, page.number)
        creases.push(Crease { fold: @fold_number(xs[column], top), between })
      }

      if row > 0 {
        between = (rows[row - 1][column].number, page.number)
        creases.push(Crease { fold: @fold_number(outer_edge, ys[row]), between })
      }
    }
  }

  SideDrawing { rows, creases }
}

// A step begins with its label, and goes on until the next label.
fn read_steps(lines: [Str]) -> List<Text> {
  labels = ["Turn ", "Fold ", "(#) ", "Nest ", "Blanks ", "Make the window "]
  var steps = List<Text>()
  for line in lines {
    words = single_spaced(line)
    if labels.any(label => wording(words).starts_with(label)) {
      steps.push(words)
    } else if not words.is_empty() {
      edit step = steps[steps.size - 1]
      step = unwrapped([step, words])
    }
  }

  steps
}

// This fails the test unless both sides are there whole, with the sign and the marks for the turn.
pub fn read_sheet(text: Str) -> ShownSheet {
  lines = text.lines()
  picture = Picture { lines: lines.map(line => line.char_list()) }
  (top, bottom) = (picture.row_with('●'), picture.row_with('└'))
  corners =
    positions(0, picture.lines[bottom].size, x => picture.cell(x, bottom) is '└' | '┘' | '●')
  [front_left, front_right, back_left, back_right] = corners else panic("a side is cut off")

  expect picture.words(front_left, front_right, top - 1, top) == "FRONT"
  expect picture.words(back_left, back_right, top - 1, top) == "BACK"
  sign = picture.words(front_right + 1, back_left, top, bottom)
  is_tumbled = sign == "turn end over end ▼ ▼ ▼"
  marks = [top, bottom].flat_map(y => corners.map(x => picture.cell(x, y)))
  if is_tumbled {
    expect marks == ['●', '┐', '┌', '┐', '└', '┘', '●', '┘']
  } else {
    expect sign == "turn over ════════▶ sideways"
    expect marks == ['●', '┐', '┌', '●', '└', '┘', '└', '┘']
  }

  heading = unwrapped(lines[..top - 1])
  ShownSheet {
    title: heading[heading.find_bytes("Sheet ") else panic("the sheet has no title")..],
    front: picture.read_side(front_left, front_right, top, bottom),
    back: picture.read_side(back_left, back_right, top, bottom),
    is_tumbled,
    steps: read_steps(lines[bottom + 1..]),
  }
}

// One row of the plan. Gatherings and sheets are numbered from 1, as they're shown.
pub data PlanRow {
  number: Int,
  size: Int,
  sheets: (Int, Int),
  pages: (Int, Int),
  middle: (Int, Int),
  blanks: Int = 0,
}

const plan_headings = ["Gathering", "Size", "Sheets", "Pages", "Middle", "Blanks"]

// A cell is whatever stands under its heading, so the columns have to line up.
pub fn read_table(heading: Str, lines: [Str]) -> List<PlanRow> {
  expect heading.words().list() == plan_headings
  starts = plan_headings.map(word => heading.find_bytes(word) else panic("{word} is missing"))
  lines.map(line => {
    picture = Picture { lines: [line.char_list()] }
    read_cells(List.filled_by(starts.size, at => {
      picture.words(starts[at], starts.get(at + 1) else line.size, 0, 1)
    }))
  })
}

fn read_cells(cells: [Text]) -> PlanRow {
  numbers = cells.map(cell => numbers_in(cell))
  is_lone_sheet = numbers[1] == [1]
  has_blanks = not cells[5].is_empty()
  expect cells.map(cell => wording(cell)).join("|")
    == "#|#|{if is_lone_sheet { "#" } else { "#–#" }}|#–#|#, #|{if has_blanks { "#" } else { "" }}"
  expect numbers[5] != [0]
  PlanRow {
    number: numbers[0][0],
    size: numbers[1][0],
    sheets: (numbers[2][0], numbers[2][numbers[2].size - 1]),
    pages: (numbers[3][0], numbers[3][1]),
    middle: (numbers[4][0], numbers[4][1]),
    blanks: if has_blanks { numbers[5][0] } else { 0 },
  }
}

// The words are a sentence of its own for each row, which may be wrapped.
fn read_sentence(text: Str) -> PlanRow {
  (number, rest) = text.trim_prefix("Gathering ").cut_text(": ")
  parts = (rest else panic("a row is cut off: {text}")).split_text(", ").list()
  expect parts.size is 3 | 4
  (size, sheets) = parts[0].cut_text(" (")
  expect size == numbers_in(size)[0].with_noun("sheet").replace(",", "")
  blanks = parts.get(3) else ""
  expect blanks.is_empty() or blanks == numbers_in(blanks)[0].with_noun("blank").replace(",", "")
  read_cells([
    number,
    size.cut(' ').0,
    sheets?.strip_suffix(")") else panic("a row has no sheets: {text}"),
    parts[1].strip_prefix("pages ") else panic("a row has no pages: {text}"),
    parts[2].replace(" and ", ", ").strip_prefix("middle ") else panic("no middle: {text}"),
    blanks.cut(' ').0,
  ])
}

// `above` and `below` count the rows that the screen says it leaves out.
pub data ShownPlan { totals: Text, rows: List<PlanRow>, marked: PlanRow, above: Int, below: Int }

pub fn ShownPlan.sizes(self) -> List<Int> { @rows.map(row => row.size) }

// Returns none if the screen has no part of a row. Otherwise this fails the test unless every row
// is whole, and just one is marked.
pub fn read_plan(text: Str) -> ShownPlan? {
  all_lines = text.lines()
  rule = find_rule(all_lines) else all_lines.size
  top = all_lines.find_where(line => line.contains("Gathering")) else {
    expect not ["▶", "middle", "More"].any(word => text.contains(word))
    return none
  }

  end = all_lines.find_where(line => line.contains("More")) else rule
  lines = all_lines[top..end].filter(line => not line.is_blank())
  expect text.count("▶") == 1

  var rows = List<PlanRow>(), marked = 0
  if lines[0].contains("Size") {
    unmarked = lines[1..].map(line => line.replace("▶", " "))
    rows = read_table(lines[0], unmarked.map(line => line[..]))
    marked = lines[1..].find_where(line => line.contains("▶")) else panic("no row is marked")
  } else {
    words = unwrapped(lines)
    rows = words.replace("▶ ", "").split_text(" Gathering ").map(row => read_sentence(row))
    marked = words.cut_text("▶ Gathering").0.count("Gathering")
  }

  notice = unwrapped(all_lines[end..rule])
  counts = numbers_in(notice)
  (above, below) = match wording(notice) {
    "" => (0, 0)
    "More rows: # above" => (counts[0], 0)
    "More rows: # below" => (0, counts[0])
    "More rows: # above, # below" => (counts[0], counts[1])
    else => panic("can't read {notice}")
  }

  heading = unwrapped(all_lines[..top])
  totals = heading[heading.find_bytes("Plan: ") else panic("the plan has no totals")..]
  ShownPlan { totals, rows, marked: rows[marked], above, below }
}

pub fn plan_in(text: Str) -> ShownPlan { read_plan(text) else panic("there's no plan in\n{text}") }

pub data SavedText {
  title: Text,
  blanks_line: Text,
  legend: Text,
  totals: Text,
  plan: List<PlanRow>,
  sheets: List<ShownSheet>,
}

pub fn read_saved(text: Str) -> SavedText {
  sections = text.split_text("\n{"─".repeat(78)}\n").list()
  paragraphs = sections[0].split_text("\n\n").map(paragraph => paragraph.lines())
  [top, legend, plan] = paragraphs else panic("the text has no legend or no plan")
  SavedText {
    title: top[0],
    blanks_line: single_spaced(top[1]),
    legend: unwrapped(legend),
    totals: plan[0],
    plan: read_table(plan[1], plan[2..]),
    sheets: sections[1..].map(section => read_sheet(section)),
  }
}

// `blanks_line` is none if the window has no room for it. `footer` is what's below the steps.
pub data Screen { title: Text, sheet: ShownSheet, blanks_line: Text?, footer: Text }

pub fn read_footer(text: Str) -> Text {
  lines = text.lines()
  unwrapped(lines[rule_row(lines) + 1..])
}

pub fn read_screen(text: Str) -> Screen {
  lines = text.lines()
  var sheet = read_sheet(lines[..rule_row(lines)].join("\n"))
  has_blanks_line = sheet.steps.last() is some(step) and step.starts_with("Blanks ")
  blanks_line = if has_blanks_line { sheet.steps.pop() } else { none }
  heading = unwrapped(lines)
  Screen { title: heading.cut_text(" Sheet ").0, sheet, blanks_line, footer: read_footer(text) }
}

pub fn highlighted_pages(frame: Frame) -> List<Int> {
  highlighted = frame.runs().flat_map(row => row.filter(run => run.style.reverse))
  highlighted.filter_map(run => run.text.trim().to_int())
}

pub fn turns_named(screen: Str) -> List<Turn> {
  Turn.all.filter(
    turn => screen.contains(if turn is :tumble { "end over end" } else { "sideways" })
  )
}
