// Tests of b, as the screen shows it. homecoming.tests has those of where things go.
import ./samples { shown }
import ./screen { Screen, escape, left }

test "b gives an item its old folder and name, in one edit" {
  var screen = Screen("Archive/ Docs/a.doc Docs/b.doc")
  screen.move("Docs/a.doc Docs/b.doc", "Archive")
  screen.rename("Archive/a.doc", "old.doc")
  screen.press_on("Docs", left)
  before = screen.app.plan.steps
  screen.press_on("Archive/old.doc", "b")
  screen.expect_plan("Archive/ Archive/b.doc Docs/ Docs/a.doc", 1)
  expect screen.selected_path() == "Docs/a.doc" and screen.selection == "a.doc"
  expect screen.text.contains("put back a.doc")

  screen.press("u")
  screen.expect_plan("Archive/ Archive/b.doc Archive/old.doc Docs/", 2)
  expect screen.app.plan.steps == before
  screen.press("U")
  screen.expect_plan("Archive/ Archive/b.doc Docs/ Docs/a.doc", 1)
}

test "b finds the old folder wherever it is now" {
  var screen = Screen("Archive/ Docs/a.doc")
  screen.move("Docs/a.doc", "Archive")
  screen.rename("Docs", "Papers")
  screen.press_on("Archive/a.doc", "b")
  screen.expect_plan("Archive/ Papers/ Papers/a.doc", 1)
  expect screen.app.plan.steps == [:move("Docs", "Papers")]
}

test "a folder goes back with what's in it now" {
  var screen = Screen("Old/Jobs/x Old/Jobs/y z")
  screen.move("Old/Jobs", "")
  screen.move("z", "Jobs")
  screen.move("Jobs/y", "")
  screen.press_on("Jobs", "b")
  screen.expect_plan("Old/ Old/Jobs/ Old/Jobs/x Old/Jobs/z y", 2)
}

test "b restores capitalization without a question" {
  var screen = Screen("report.doc")
  screen.rename("report.doc", "Report.DOC")
  screen.expect_plan("Report.DOC", 2)
  screen.press("b")
  screen.expect_plan("report.doc", 0)
  screen.press("q")
  expect screen.session.has_quit()
}

test "b puts back each marked item that's away, even one inside another" {
  var screen = Screen("A/f A/g B/ c")
  screen.rename("A/f", "f2")
  screen.move("A", "B")
  screen.press_on("", "nNew\r")
  before = screen.app.plan.steps
  screen.mark("c New B/A B/A/f2")
  screen.press("b")
  screen.expect_plan("A/ A/f A/g B/ New/ c", 1)
  expect screen.app.marks.is_empty() and screen.selected_path() == "A"
  expect screen.text.contains("put back 2 items")

  screen.press("u")
  expect screen.app.plan.steps == before and before.size == 3
}

test "with nothing to put back, nothing changes, not even the marks" {
  (marks, selected) = each(("", "B/A/f"), ("", ""), ("B", "B/A"))
  var screen = Screen("A/f B/")
  screen.move("A", "B")
  screen.mark(marks)
  screen.press_on(selected, "b")
  expect screen.text.contains("nothing to put back") and screen.selected_path() == selected
  expect screen.app.marks.keys().map(id => screen.app.tree().path(id)).join(" ") == marks
  screen.expect_plan("B/ B/A/ B/A/f", 1)
  screen.press("u")
  screen.expect_plan("A/ A/f B/", 0)
}

test "what has been put back is scrolled into sight" {
  var screen = Screen("a/ {List.filled_by(100, number => "z/{number + 100}").join(" ")}")
  screen.move("z/199", "a")
  screen.press_on("a/199", "b")
  expect screen.selection == "199"
}

test "if the old name is taken, b asks the usual question" {
  (keys, tree, selected, report) = each(
    ("k", "a/ a/F a/f (2) b/", "a/f (2)", "partly put back f"),
    ("r2\r", "a/ a/F a/f2 b/", "a/f2", "partly put back f"),
    ("e2\r", "a/ a/F2 a/f b/", "a/f", "put back f"),
    ("s", "a/ a/f b/ b/F", "a/f", "put back f"),
    ("l", "a/ a/F b/ b/f", "b/f", "nothing changed"),
    (escape, "a/ a/F b/ b/f", "b/f", "canceled, so nothing changed"),
  )

  var screen = Screen("a/f b/ F")
  screen.move("a/f", "b")
  screen.move("F", "a")
  screen.mark("b/f")
  screen.press_on("b/f", "b")
  expect screen.text.contains("Arriving:  b/f") and screen.text.contains("There now: a/F")
  screen.press(keys)
  expect shown(screen.app.tree()) == tree and screen.selected_path() == selected
  expect screen.app.notice.text == report and screen.app.marks.is_empty() == (keys != escape)
}

test "a folder that's merged on its way back leaves the other one selected" {
  var screen = Screen("a/f b/")
  screen.move("a", "b")
  screen.press_on("", "na\r")
  screen.press_on("b/a", "bg")
  expect shown(screen.app.tree()) == "a/ a/f b/" and screen.selection.ends_with("a/  (new)")
}

test "the first marked item that went back is selected, but not by a later edit's question" {
  var screen = Screen("a/ f g h")
  screen.move("f g h", "a")
  screen.press_on("", "nf\r")
  screen.mark("a/f a/h a/g")
  screen.press("bl")
  expect screen.selected_path() == "h" and screen.text.contains("partly put back 2 of 3 items")
  screen.rename("g", "f")
  screen.press("k")
  expect screen.selected_path() == "f (2)"
}

test "if a gone folder's name is taken, it can keep both, rename either one or cancel" {
  (keys, tree, selection) = each(
    ("k", "p/ p/A/ p/a (2)/ p/a (2)/f", "f"),
    ("r2\r", "p/ p/A/ p/a2/ p/a2/f", "f"),
    ("e2\r", "p/ p/A2/ p/a/ p/a/f", "f"),
    (escape, "p/ p/A/ p/A/f", "f  ← p/a/f"),
  )

  var screen = Screen("p/a/f p/b/")
  screen.mark("p/a")
  screen.press_on("p/b", "g")
  screen.rename("p/b", "A")
  screen.press_on("p/A/f", "bgsla")
  expect screen.text.contains("Arriving:  p/a/") and screen.text.contains("There now: p/A/")
  screen.press(keys)
  expect shown(screen.app.tree()) == tree and screen.selection == selection
}

test "two folders that were turned inside out go back together, or one after the other" {
  var screen = Screen("a/b/f")
  screen.move("a", "a/b")
  screen.mark("b")
  screen.press("b")
  expect screen.text.contains("its old folder is inside it") and screen.app.marks.size == 1
  screen.expect_plan("b/ b/a/ b/f", 2)

  if each(false, true) {
    screen.mark("b/a")
  } else {
    screen.press(escape)
    screen.press_on("b/a", "b")
  }

  screen.press_on("b", "b")
  screen.expect_plan("a/ a/b/ a/b/f", 0)
}
