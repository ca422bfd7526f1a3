// Fits a sheet into a window, with as many of the words under it as there's room for.
import extra/tui { Frame, Run, Style }
import ./book { Book, Sheet }
import ./captions
import ./diagram { PanelSize }
import ./screen_words

pub const warning_style = Style { color: :yellow }

type Paragraph = List<Run>

// The drawing has the first `drawing_rows` of the window, and the wrapped `lines` have the rest.
pub type FittedSheet { sheet: Sheet, panel: PanelSize, drawing_rows: Size, lines: List<List<Run>> }

// A sheet is shown whole and with its turn, or not at all, since a cropped one could mislead.
pub fn fit(
  layout: Book,
  sheet: Sheet,
  columns: Size,
  rows: Size,
  text_width: Size,
) -> FittedSheet? {
  for paragraphs in choices(layout, sheet) {
    lines = paragraphs.flat_map(paragraph => tui.wrap(paragraph, text_width))
    drawing_rows = Size.of(rows - lines.size) else continue
    panel = diagram.fit(layout, columns, drawing_rows) else continue
    return FittedSheet { sheet, panel, drawing_rows, lines }
  }

  none
}

// Lists what could go under the drawing, from the most to the least. The Fold and Nest steps are
// the first to go, then the hint about t, and then the Blanks line.
fn choices(layout: Book, sheet: Sheet) -> [List<Paragraph>; 4] {
  notice = Run { text: screen_words.no_room_for_steps, style: warning_style }
  turn_only: List<Paragraph> = [captions.turn_step(sheet.turn), [notice]]
  blanks = captions.blanks(layout)
  blanks_and_hint = blanks + screen_words.thin_end_hint(layout)
  [
    captions.steps(sheet) + [blanks_and_hint],
    turn_only + [blanks_and_hint],
    turn_only + [blanks],
    turn_only,
  ]
}

// The drawing is centered in its rows, and the words begin at `margin`.
pub fn FittedSheet.draw(self, edit frame: Frame, layout: Book, highlighted: [Int], margin: Size) {
  drawing = diagram.draw(layout, @sheet, @panel, highlighted)
  left = (frame.columns - drawing.columns) / 2
  frame.put_frame(left, (@drawing_rows - drawing.rows) / 2, drawing)
  for row, line in @lines { frame.put_row(margin, @drawing_rows + row, line) }
}
