import system { FakeDisk }
import tasks

with Fs, Disk, FileInfo, FileControl = FakeDisk.new()

const quartos = Book { pages: 40, folding: :quarto, sizes: [2] }

test "the file is named after the layout, and is all that's left" {
  expect save(quartos) == "40pp-quarto-nest2.txt"
  expect io.list_names(".") == ["40pp-quarto-nest2.txt"]
  expect io.read_text("40pp-quarto-nest2.txt") == bench.text_of(quartos)
  expect save(Book { ..quartos, makeup: :thin }) == "40pp-quarto-nest2-thin.txt"
  expect save(Book { ..quartos, makeup: :even }) == "40pp-quarto-nest2-even.txt"
}

test "a tumbled book's name ends by saying so" {
  tumbled = Book { ..quartos, turn: :tumble }
  expect save(tumbled) == "40pp-quarto-nest2-tumble.txt"
  expect save(Book { ..tumbled, sizes: [2, 4], makeup: :thin })
    == "40pp-quarto-mixed-thin-tumble.txt"
}

test "the name says mixed if the typed sizes differ, even where the book doesn't reach them" {
  expect save(Book { ..quartos, sizes: [2, 2] }) == "40pp-quarto-nest2.txt"
  expect save(Book { ..quartos, sizes: [2, 2, 2, 3] }) == "40pp-quarto-mixed.txt"
  expect save(Book { ..quartos, sizes: [2, 4], makeup: :thin }) == "40pp-quarto-mixed-thin.txt"
}

test "a file or a folder that has the name is left alone" {
  // A network disk or a memory stick may have neither of these.
  Fs.supports_new_renames = each(true, false)
  Fs.supports_links = each(true, false)
  io.save("40pp-quarto-nest2.txt", "my notes")
  io.make_folders("40pp-quarto-nest2.2.txt")
  expect save(quartos) == "40pp-quarto-nest2.3.txt"
  expect io.read_text("40pp-quarto-nest2.txt") == "my notes"
}

test "however many times a layout is saved, each earlier file is kept" {
  names = List.filled_by(12, earlier => {
    name = save(quartos)
    io.save("./{name}", "notes {earlier}")
    name
  })

  for earlier, name in names { expect io.read_text("./{name}") == "notes {earlier}" }
}

test "a file that happens to have the draft's name is left alone" {
  io.save(".foldsheet-7.part", "my notes")
  Random.below.answer_next(7)
  expect save(quartos) fails io.Error { reason: :exists, .. }
  expect io.list_names(".") == [".foldsheet-7.part"]
  expect io.read_text(".foldsheet-7.part") == "my notes"
}

test "whichever step of a save fails, my file is kept and no draft is left" {
  io.save("40pp-quarto-nest2.txt", "my notes")
  Fs.failing_changes = [each(0..8)]
  _ = save(quartos) catch _ {}
  expect io.read_text("40pp-quarto-nest2.txt") == "my notes"
  expect io.list_names(".").all(name => name.ends_with(".txt"))
}

test "saves at the same time each get their own file" {
  names = tasks.map_index(3, _ => save(quartos))
  expect names.sorted() == io.list_names(".") and names.size == 3
  for name in names { expect io.read_text("./{name}") == bench.text_of(quartos) }
}

test "a full disk is reported, and leaves nothing behind" {
  Fs.free_bytes = 1000
  expect save(quartos) fails io.Error { reason: :full, .. }
  expect io.list_names(".").is_empty()
}

test "a failing disk or a power cut never leaves part of a layout under its name" {
  if each(false, true) {
    Fs.failing_changes = [each(0..8)]
  } else {
    Disk.power_loss_after = each(0..8)
  }

  var is_saved = true
  _ = save(quartos) catch _ { is_saved = false }
  Disk.restart(each(0..10))

  names = io.list_names(".").filter(name => name.ends_with(".txt"))
  if is_saved { expect names.size == 1 }
  for name in names { expect io.read_text("./{name}") == bench.text_of(quartos) }
}

test "a save that's canceled stops, and leaves nothing behind" {
  endless = Book { ..quartos, pages: book.max_count }
  expect tasks.cancel_when(() => save(endless), () => {}) fails io.Error { reason: :canceled, .. }
  expect io.list_names(".").is_empty()
}
