// What the binder is looking at, and the ways to move around. This knows nothing about the screen.
import ./book { Book, Count, Sheet }
import ./scheme { Scheme }

// The sheet in view is the one that `page` is on. So when the layout changes, the binder stays at
// the same part of the book.
pub type App { pub readonly layout: Book, pub readonly page: Int = 1 }
  claim 1 <= @page <= @layout.last_page()

pub fn App.new(layout: Book) -> App { App { layout } }

pub fn App.sheet(self) -> Sheet { @layout.sheet(@layout.locate(@page).sheet) }

// Flipping past either end of the book stops at that end.
pub fn App.show_sheet(edit self, index: Int) {
  claim @layout == old @layout
  claim if 0 <= index < @layout.sheet_count() { @sheet().index == index }

  @page = @layout.sheet(index.clamp(0, @layout.sheet_count() - 1)).book_page(1)
}

pub fn App.flip_sheets(edit self, count: Int) { @show_sheet(@sheet().index + count) }

// Shows the outermost sheet of another gathering, if the book has that one.
pub fn App.flip_gatherings(edit self, count: Int) {
  gathering = @sheet().gathering + count
  if 0 <= gathering < @layout.gathering_count() {
    @show_sheet(gathering * @layout.sheets_per_gathering)
  }
}

fn App.change_layout(edit self, layout: Book) {
  self = App { layout, page: min(@page, layout.last_page()) }
}

pub fn App.next_scheme(edit self) {
  folding: Scheme = match @layout.folding {
    :folio => :quarto
    :quarto => :octavo
    :octavo => :folio
  }

  @change_layout(Book { ..@layout, folding })
}

pub fn App.set_nesting(edit self, sheets_per_gathering: Count) {
  @change_layout(Book { ..@layout, sheets_per_gathering })
}

pub fn App.nest_more(edit self, extra: Int) {
  if Count.of(@layout.sheets_per_gathering + extra) is some(count) { @set_nesting(count) }
}

pub fn App.toggle_thin_end(edit self) {
  @change_layout(Book { ..@layout, has_thin_end: not @layout.has_thin_end })
}
