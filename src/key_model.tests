// A plain model of what each key does, and the tests that hold the program to it. Keep it free of
// the program's own code, or a slip there would change both.
import ./binder
import ./book { Book }
import ./driver { Window, down, end, home, left, octavos, right, up }
import ./finding
import ./folding { Folding, Turn }
import ./plan_view
import ./reading { turns_named }
import ./wanted

type SmallCount = Int where 1 <= it <= 70

type SmallSize = Int where 1 <= it <= 5

type Action =
  | next_sheet
  | next_sheet_by_space
  | previous_sheet
  | next_gathering(by_page_key: Bool)
  | previous_gathering(by_page_key: Bool)
  | first_sheet
  | last_sheet
  | go_to(SmallCount)
  | first_blank
  | set_pages(SmallCount)
  | set_nesting(SmallCount)
  | set_sizes(SmallSize, SmallSize, SmallSize)
  | nest_more(is_shifted: Bool)
  | nest_fewer
  | next_folding
  | toggle_thin
  | toggle_even
  | toggle_turn
  | toggle_plan
  | escape

type Actions = List<Action> where it.size <= 30

fn Action.keys(self) -> Text {
  match self {
    :next_sheet => right
    :next_sheet_by_space => " "
    :previous_sheet => left
    :next_gathering(by_page_key) => if by_page_key { "\x1b[6~" } else { down }
    :previous_gathering(by_page_key) => if by_page_key { "\x1b[5~" } else { up }
    :first_sheet => home
    :last_sheet => end
    :go_to(page) => "g{page}\r\x1b"  // Esc closes the question if the page was refused.
    :first_blank => "b"
    :set_pages(count) => "p{count}\r"
    :set_nesting(count) => "n{count}\r"
    :set_sizes(first, second, third) => "n{first},{second}, {third}\r"
    :nest_more(is_shifted) => if is_shifted { "+" } else { "=" }
    :nest_fewer => "-"
    :next_folding => "f"
    :toggle_thin => "t"
    :toggle_even => "e"
    :toggle_turn => "v"
    :toggle_plan => "o"
    :escape => "\x1b"
  }
}

// What README.md and NOTES.md say that the keys do, over a plain list of each sheet's pages.
data Model { layout: Book, page: Int = 1, is_asked_for: Bool = false, is_in_plan: Bool = false }

// Hands out each gathering's pages from both of its ends, starting with the outermost sheet.
fn Model.sheets(self) -> List<List<Int>> {
  whole = @layout.folding.pages_per_sheet
  var sheets = List<List<Int>>()
  for size in wanted.sizes(@layout) {
    pages = List.filled_by(size * whole, before => sheets.size * whole + before + 1)
    halves = pages.chunks(whole / 2).list()
    for outer in 0..size { sheets.push(halves[outer] + halves[halves.size - 1 - outer]) }
  }

  sheets
}

fn Model.sheet(self) -> Int {
  @sheets().find_where(pages => pages.has(@page)) else panic("the page is on no sheet")
}

fn Model.last_page(self) -> Int { @sheets().sum(pages => pages.size) }

fn Model.show(edit self, sheet: Int) {
  @page = @sheets()[sheet][0]
  @is_asked_for = false
}

fn Model.go_to(edit self, page: Int) {
  if page > @last_page() { return }
  @page = page
  @is_asked_for = true
  @is_in_plan = false
}

fn Model.step_sizes(edit self, extra: Int) {
  for edit size in @layout.sizes { size += extra }
}

fn Model.act(edit self, action: Action) {
  (sheet, last) = (@sheet(), @sheets().size - 1)
  var outermost: List<Int> = [0]
  for size in wanted.sizes(@layout) { outermost.push(outermost[outermost.size - 1] + size) }
  gathering = outermost.count(first => first <= sheet) - 1
  match action {
    :next_sheet | :next_sheet_by_space => @show(min(sheet + 1, last))
    :previous_sheet => @show(max(sheet - 1, 0))
    :next_gathering(_) => if outermost[gathering + 1] <= last { @show(outermost[gathering + 1]) }
    :previous_gathering(_) => if gathering > 0 { @show(outermost[gathering - 1]) }
    :first_sheet => @show(0)
    :last_sheet => @show(last)
    :go_to(page) => @go_to(page)
    :first_blank => @go_to(@layout.pages + 1)
    :set_pages(count) => @layout.pages = count
    :set_nesting(count) => @layout.sizes = [count]
    :set_sizes(first, second, third) => @layout.sizes = [first, second, third]
    :nest_more(_) => @step_sizes(1)
    :nest_fewer => if not @layout.sizes.has(1) { @step_sizes(-1) }
    :next_folding => @layout.folding = Folding.all[(Int(@layout.folding) + 1) % 3]
    :toggle_thin => @layout.makeup = if @layout.makeup is :thin { :full } else { :thin }
    :toggle_even => @layout.makeup = if @layout.makeup is :even { :full } else { :even }
    :toggle_turn => @layout.turn = Turn.all[1 - Int(@layout.turn)]
    :toggle_plan => @is_in_plan = not @is_in_plan
    :escape => @is_in_plan = false
  }

  if @page > @last_page() {
    @page = @last_page()
    @is_asked_for = false
  }
}

fn check_actions(actions: [Action]) {
  var model = Model { layout: octavos }
  var window = Window.new(octavos, (100, 30))
  for action in actions {
    model.act(action)
    frame = window.press(action.keys())
    expect (window.state.layout, window.state.page) == (model.layout, model.page)
    expect turns_named(frame.text()) == [model.layout.turn]

    if model.is_in_plan {
      plan_view.check_plan(model.layout, model.sheet(), reading.plan_in(frame.text()))
      continue
    }

    screen = reading.read_screen(frame.text())
    binder.check_sheet(model.layout, model.sheet(), screen.sheet)
    expect screen.footer.contains("backed by") == model.is_asked_for
    if model.is_asked_for { finding.check_answer(frame, model.page) }
  }
}

test "after any keys, the screen shows the sheet that a plain model expects" (actions: Actions) {
  check_actions(actions)
}

test "every key does what the model says, from a blank in a thin or an evened book" {
  action: Action = each(
    :next_sheet,
    :next_sheet_by_space,
    :previous_sheet,
    :next_gathering(each(false, true)),
    :previous_gathering(each(false, true)),
    :first_sheet,
    :last_sheet,
    :go_to(9),
    :set_pages(each(3, 67)),
    :set_nesting(4),
    :set_sizes(3, 1, 2),
    :nest_more(each(false, true)),
    :nest_fewer,
    :next_folding,
    :toggle_thin,
    :toggle_even,
    :toggle_turn,
    :toggle_plan,
    :escape,
    :first_blank,
  )

  view: Action = each(:escape, :toggle_plan)
  check_actions([
    each(:toggle_thin, :toggle_even),
    :first_blank,
    view,
    action,
    :first_sheet,
    action,
  ])
}
