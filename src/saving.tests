import file_details
import ./app { App }
import ./samples { aramid_at, design_of, disk_with_example, slope }

with Fs, Disk, FileInfo, FileControl = disk_with_example()

fn App.save(edit self, request: Request = Request {}) -> Outcome {
  @saving.save("m", @survey, request)
}

fn App.say_yes(edit self) -> Outcome {
  @save(@saving.question?.request() else panic("it's asking"))
}

test "if someone else has saved meanwhile, both designs are kept" {
  var app = App(design_of([]), is_new: true)
  expect app.save().notice()
    == "Someone else has changed design.json. Your work is in unsaved-1.json."
  expect storage.load("m") == slope()
}

test "an open joint replaces the deck list with a warning" {
  var app = App(slope())
  expect app.save() is :saved(_)

  // Nothing joins the release's hook to the aramid rope.
  app.selected_part = aramid_at
  for _ in 0..3 { app.move_part_down() }
  outcome = app.save()
  expect outcome is :saved(_) and outcome.notice().contains("A joint is open")
  expect io.read_text("m/deck-list.txt").starts_with("NOT READY")
}

test "wherever a save fails, a later save works" {
  var app = App(slope())
  app.copy_part()
  simulate(() => { _ = app.save() })
  app.copy_part()
  expect app.save() is :saved(_) and storage.load("m") == app.design()
}

test "a yes is for one save, so one that fails asks again" {
  var app = App(slope())
  io.save("m/deck-list.txt", "Serial 1234")
  expect app.save() is :asked
  question = app.saving.question
  Fs.free_bytes = 0
  expect app.say_yes() is :failed(_) and app.saving.question is none
  Fs.free_bytes = 1_000_000
  expect app.save() is :asked and app.saving.question == question
}

test "a deck list that can't be read is asked about, unless it's just as it was on opening" {
  io.save("m/deck-list.txt", "Serial 1234")
  (was_readable, is_edited) = (each(true, false), each(true, false))
  if not was_readable { file_details.chmod("m/deck-list.txt", 0o200) }
  var app = App(slope(), storage.read_list("m"))

  if is_edited { io.save("m/deck-list.txt", "Serial 5678") }
  file_details.chmod("m/deck-list.txt", 0o200)
  must_ask = was_readable or is_edited
  expect (app.save() is :saved(_)) != must_ask and (app.saving.question is not none) == must_ask
  outcome = if must_ask { app.say_yes() } else { app.save() }
  expect outcome is :saved(_)
}

test "a new design is unsaved until a save succeeds" {
  io.remove_tree("m")
  var app = App(design_of([]), is_new: true)
  Fs.free_bytes = 0
  expect app.save() is :failed(_) and app.has_unsaved_work()
  Fs.free_bytes = 1_000_000
  expect app.save() is :saved(_) and not app.has_unsaved_work()
}
