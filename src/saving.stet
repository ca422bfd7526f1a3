// Saves the layout in the working folder, under a name that nothing else has.
import io
import tasks
import ./bench
import ./book { Book }
import ./nesting

// Returns the new file's name. The file appears whole or not at all, even if the task is canceled.
pub fn save(layout: Book) -> Text {
  // The binder may have written notes in an earlier file, so nothing here can replace one.
  claim never uses files except [files.read, io.stage_with, io.rename_new, io.remove]

  // Nothing is moved or removed but the draft that this save made, and only once it's complete.
  claim before io.rename_new(moved, _, _) { io.stage_with(at: moved) returned _ }
  claim before io.remove(removed, _) { io.stage_with(at: removed) returned _ }
  claim if succeeds { last io.rename_new returned _ }

  draft: Path = "./.foldsheet-{Random.below(1_000_000_000)}.part"
  io.stage_with(draft, at: draft, fill: add => bench.write(layout, piece => {
    if not tasks.yield_now() { fail io.error(draft, :canceled) }
    add(piece)
  }))

  publish(draft, layout) catch e {
    discard(draft)
    fail e
  }
}

fn publish(draft: Path, layout: Book) -> Text {
  var attempt = 1
  loop {
    name = file_name(layout, attempt)
    io.rename_new(draft, "./{name}") catch io.Error { reason: :exists, .. } {
      attempt += 1
      continue
    }

    return name
  }
}

fn discard(draft: Path) {
  // The failure that matters to the binder is the save's own.
  as_cleanup(() => io.remove(draft)) catch _ {}
}

fn file_name(layout: Book, attempt: Int) -> Text {
  sizes: Text = if nesting.only_size(layout.sizes) is some(size) { "nest{size}" } else { "mixed" }
  makeup: Text = if layout.makeup is :full { "" } else { "-{layout.makeup.name}" }
  turn = if layout.turn is :tumble { "-tumble" } else { "" }
  number: Text = if attempt > 1 { ".{attempt}" } else { "" }
  "{layout.pages}pp-{layout.folding.name}-{sizes}{makeup}{turn}{number}.txt"
}
