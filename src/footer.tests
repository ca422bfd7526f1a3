// What the footer says, and that it says all of it in a narrow window.
import ./book { Book }
import ./driver { Window, frame_after, list_of, octavos, read_after, right, roomy, state_after }
import ./reading

test "a save's outcome is shown until the next key" {
  var window = Window.new(octavos)
  window.state.save_outcome = :failed("the disk is full")
  expect window.frame().text().contains("Not saved: the disk is full")
  screen = window.press(right).text()
  expect screen.contains("Sheet 2 of 6") and not screen.contains("Not saved")
}

test "the width of the window never changes what the footer says" {
  set_time_limit(120s)
  longest = Book { ..octavos, sizes: [book.max_count] }.last_page()
  question = each("", "p", "n", "g")
  keys: Text = if question.is_empty() {
    each("", "b")
  } else {
    "{question}{each("", "0\r")}{each("", "12", "{longest}")}"
  }

  whole = read_after(keys, octavos, roomy).footer
  for columns in 24..=90 {
    expect reading.read_footer(frame_after(keys, size: (columns, 24)).text()) == whole
  }
}

test "half of a standard terminal shows the nesting that's being typed" {
  screen = frame_after("n12", Book { ..octavos, folding: :quarto }, (each(40, 44), 24)).text()
  expect screen.contains("turn over")
  expect reading.read_screen(screen).footer.contains("in each gathering? 12 ")
}

test "the end of a long list stays in sight while it's typed" {
  columns = each(24, 40, 61, 80, 200)
  for count in [3, 4, 5, 6, 10, 11, 20, 50] {
    footer = reading.read_footer(frame_after("n{list_of(count)}", size: (columns, 24)).text())
    expect footer.contains("{count + 99},{count + 100} Enter accept")
  }
}

test "the footer is drawn as tall as it's measured" {
  typed = each("", "b", "bv", "o", "n", "n3,0\r")
  state = state_after(typed)
  for columns in 24..=80 {
    lines = frame_after(typed, size: (columns, 40)).text().lines()
    width = columns - 2  // There's a margin on each side.
    expect Footer.new(state, width, has_help: true).height() == 40 - reading.rule_row(lines)
  }
}
