// Tests of carrying a plan over, as the screen shows it. carry.tests has those of where things go.
import ./samples { shown, sketch_of }
import ./screen { Screen, clear, down, escape, up }

// Carries the plan that these keys make on the first listing over to the fresh one.
fn Screen.carried(first: Str, keys: Str, fresh: Str, was_started: Bool = false) -> Screen {
  var earlier = Screen(first), screen = Screen(fresh)
  earlier.press(keys)
  screen.app.carry(sketch_of(earlier.app.first.value, earlier.app.staging.value), was_started)
  screen.press("")
  screen
}

fn Screen.is_listing_differences(self) -> Bool { @text.contains("What differed") }

fn Screen.differences(self) -> List<Text> {
  list = @app.differences else return []
  lines = list.lines.value.map(line => line.text)
  expect @is_listing_differences() and lines.all(line => @text.contains(line))
  lines
}

fn hr_and_old() -> Screen {
  Screen.carried(
    "HR/pay.xls Old/x.doc Staff/list.doc",
    "{down}g{down}{down}g\x1b[H{down}r{clear}Archive\r",
    "HR/pay.xls Old/x.doc Staff/list.doc HR/new.doc Old/y.doc",
  )
}

test "carrying over is one edit, which is unwritten, and its list leads to each item" {
  result = "Archive/ Archive/x.doc Archive/y.doc Staff/ Staff/list.doc Staff/new.doc Staff/pay.xls"
  var screen = hr_and_old()
  screen.expect_plan(result, 4)
  expect screen.differences() == ["HR/new.doc followed a merge to Staff/new.doc"]
  screen.press("\r")
  expect screen.selection == "new.doc  ← HR/new.doc" and not screen.is_listing_differences()
  expect screen.app.tree().path(screen.app.outline.selected_id()) == "Staff/new.doc"

  screen.press("u")
  screen.expect_plan(shown(screen.app.first.value), 0)
  screen.press("U")
  screen.expect_plan(result, 4)
  screen.press("q")
  expect screen.text.contains("hasn't been written") and not screen.session.has_quit()
}

test "Esc closes the list, and only c brings it back" {
  var screen = hr_and_old()
  screen.press("u")
  screen.press(escape)
  expect screen.selection == "▾ ./" and screen.text.contains("Plan: 4 steps")
  screen.press("{down}r{clear}Staff\rk")
  expect not screen.is_listing_differences() and screen.text.contains("renamed Archive")
  screen.press("c")
  expect screen.differences().size == 1
}

test "the list scrolls" {
  fresh = List.filled_by(100, number => "a/{number + 100}").join(" ")
  var screen = Screen.carried("a/ b/", "{down}g{down}g", "b/ {fresh}")
  expect not screen.text.contains("b/198")
  screen.press("\x1b[F{up}")
  expect screen.selection == "a/198 followed a merge to b/198"
  screen.press("\r")
  expect screen.selection == "198  ← a/198"
}

test "a folder is kept if its merge was undone" {
  keys = "{down}{down}g{up}gu/a\rm\x1b[H{down}m/{clear}Tmp\rd"
  screen = Screen.carried("Keep/ Tmp/a", keys, "Keep/ Tmp/a Tmp/b")
  screen.expect_plan("Keep/ Keep/a Tmp/ Tmp/b", 1)
  expect screen.differences() == ["Tmp/ is kept for what's new"]
}

fn both_into_archive(fresh: Str) -> Screen {
  Screen.carried("Archive/ a.doc b.doc", "{down}{down}  \x1b[H{down}m", fresh)
}

test "what's gone is dropped, or is made again if it's needed" {
  var screen = both_into_archive("a.doc B.doc")
  screen.expect_plan("Archive/ Archive/a.doc B.doc", 2)
  expect screen.differences() == ["b.doc is gone, so it's dropped", "Archive/ is made again"]

  // Neither item is in the outline after the undo.
  screen.press("\ruc{down}\r")
  expect screen.selection == "▾ ./" and not screen.is_listing_differences()

  screen = both_into_archive("B.doc")
  screen.expect_plan("B.doc", 0)
  expect screen.differences().size == 2
}

test "a collision gets the usual question, without swap or leave" {
  (keys, tree, step_count) = each(
    ("k", "Archive/ Archive/B.DOC Archive/a.doc Archive/b (2).doc", 2),
    ("r2\r", "Archive/ Archive/B.DOC Archive/a.doc Archive/b.doc2", 2),
    ("e2\r", "Archive/ Archive/B.DOC2 Archive/a.doc Archive/b.doc", 3),
    (escape, "Archive/ Archive/B.DOC a.doc b.doc", 0),
  )

  var screen = both_into_archive("Archive/B.DOC a.doc b.doc")
  screen.press("slwuc")
  expect screen.text.contains("Arriving:  b.doc") and screen.text.contains("now: Archive/B.DOC")
  expect not screen.text.contains("swap") and not screen.text.contains("leave")
  screen.press(keys)
  screen.expect_plan(tree, step_count)
  expect screen.is_listing_differences() == (keys != escape)
}

test "a new folder uses the drive's folder, and collides with its file" {
  keys = "nArchive\r{down}m{up}m"
  var screen = Screen.carried("a.doc", keys, "Archive/z.doc a.doc")
  expect screen.app.plan.steps == [:move("a.doc", "Archive/a.doc")]

  screen = Screen.carried("a.doc", keys, "Archive a.doc")
  expect screen.text.contains("Arriving:  Archive/") and screen.text.contains("now: Archive ")
  screen.press("k")
  screen.expect_plan("Archive Archive (2)/ Archive (2)/a.doc", 2)
}

test "the one that's there may be a folder that's still to be made" {
  var screen = Screen.carried("a/ b/", "{down}g{down}gnNew\r", "a/new b/")
  expect screen.text.contains("Arriving:  a/new") and screen.text.contains("There now: b/New/")
  screen.press("e2\r")
  screen.expect_plan("b/ b/New2/ b/new", 3)
}

test "a swap carries over, and its temporary name is nobody's business" {
  keys = "{down}r{clear}b\rs"
  var screen = Screen.carried("a b", keys, "a b")
  expect screen.app.plan.steps.size == 3 and screen.text.contains("nothing differed")
  screen.press("uc")
  expect screen.text.contains("nothing differed") and not screen.is_listing_differences()

  expect Screen.carried("a b", keys, "a b reorg-temp-1").app.plan.steps
    == [:move("a", "reorg-temp-2"), :move("b", "a"), :move("reorg-temp-2", "b")]
  expect Screen.carried("a b", keys, "a").app.plan.steps == [:move("a", "b")]
}

test "if the plan has been started, the list begins with a warning, even after a question" {
  (fresh, keys, count) = each(("a", "", 1), ("a b", "k", 2))
  var screen = Screen.carried("a", "{down}r{clear}b\r", fresh, was_started: true)
  screen.press(keys)
  expect screen.selection.starts_with("Warning: this plan has been started, and should be undone")
  expect screen.app.differences?.lines.size == count
  screen.press("\r")
  expect screen.selection == "▾ ./" and not screen.is_listing_differences()
}

test "the list works on a tiny screen" {
  var screen = hr_and_old()
  screen.session.resize(each((1, 1), (12, 4), (200, 2)))
  screen.press("{down}\r")
  expect screen.app.tree().path(screen.app.outline.selected_id()) == "Staff/new.doc"
}

test "once carrying over is canceled, there's no list, and a question offers swap again" {
  var screen = Screen.carried("Archive/ a.doc", "{down}{down}m{up}m", "Archive/A.DOC a.doc x")
  screen.press(escape)
  expect screen.text.contains("canceled, so nothing changed")
  screen.press("c")
  expect not screen.is_listing_differences()

  screen.rename("x", "a.doc")
  expect screen.text.contains("swap them")
  screen.press("s")
  expect screen.app.plan.steps.size == 3 and screen.text.contains("renamed x to a.doc")
  expect not screen.is_listing_differences()
}
