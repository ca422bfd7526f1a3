// Answering the questions that p, n and g ask. footer.tests has how they fit the window.
import ./book { Book }
import ./driver { left, list_of, octavos, read_after, screen_after, state_after }

test "the page count and the nesting can be typed" {
  expect screen_after("p 120 \rn5\r").contains("120 pages · octavo · 5 sheets to a gathering")
}

test "a list of sizes can be typed, with or without spaces" {
  typed = each("3,4,5,6", "3, 4, 5, 6", " 3 ,4 , 5,6 ")
  expect state_after("n{typed}\r").layout.sizes == [3, 4, 5, 6]
  expect state_after("n{list_of(50)}\r").layout.sizes.size == 50
}

test "a bad answer is refused with a reason, and the question stays open" {
  for answer in ["0", "-4", "ten", "1.5", "５"] {
    expect screen_after("p{answer}\r").contains("Type a whole number, 1 or more.")
  }

  expect screen_after("n{book.max_count + 1}\r").contains("That's too many to count.")
  expect screen_after("p{"9".repeat(30)}\r").contains("That's too many to count.")
  expect screen_after("g97\r").contains("The pages run from 1 to 96.")
  expect screen_after("g0\r96\r").contains("Page 96 (blank)")
}

test "a bad list is refused whole, with the reason" {
  (typed, reason): (Text, Text) = each(
    ("3,0,4", "Size 2 of 3: Type a whole number, 1 or more."),
    ("3,,4", "Size 2 of 3: Type a whole number, 1 or more."),
    ("3,x", "Size 2 of 2: Type a whole number, 1 or more."),
    ("3,", "Size 2 of 2: Type a whole number, 1 or more."),
    ("3 4,5", "Size 1 of 2: Type a whole number, 1 or more."),
    ("3,{book.max_count + 1}", "Size 2 of 2: That's too many to count."),
    (list_of(51), "Type at most 50 sizes."),
  )

  expect screen_after("n{typed}\r").contains(reason)
  expect state_after("n{typed}\r").layout == octavos
}

test "Esc or an empty answer changes nothing, and keys are only text while a question is open" {
  expect screen_after("{each("p", "n", "g")}{each("\r", "12\x1b", "qftv+\x1b")}")
    == screen_after("")
}

test "a line feed ends an answer to g, n or p" {
  layout = Book { ..octavos, sizes: [1] }
  found = read_after("g21\n", layout)
  expect found.sheet.title.starts_with("Sheet 2 of 5")
  expect found.footer.starts_with("Page 21 is on the FRONT, backed by 22.")
  expect screen_after("g21\nn2\n", layout).contains("Sheet 2 of 6")
  expect read_after("p0\n", layout).footer.starts_with("How many pages? Type a whole number")
}

test "Enter does the same, however the terminal sends it" {
  enter = each("\n", "\x1bOM")
  place = "{each("", "o")}{each("", "p", "n", "g")}"
  for answer in ["", "7", "0", "2,3", "999", "12{left}", "0\r5"] {
    keys = "{place}{answer}\r"
    expect screen_after(keys.replace("\r", enter)) == screen_after(keys)
  }
}
