// Links to a toy.
import test_tabs { css, open_tab }
import ./gestures { drawn_radius, raise, sunday_best }

with test_tabs

test "a link shows a friend the toy, which they can keep and then undo" {
  tab = sunday_best()
  raise(tab, 180, 3)
  tab.click("Copy a link to this toy")
  copied = tab.copied() else ""
  friend = open_tab("/#{copied.cut('#').1 else ""}", browser: "friend")
  expect friend.texts(css(".brief h2")) == ["Sunday Best"] and drawn_radius(friend, 180) == 43
  friend.click("Replace mine with these")
  friend.click("Undo")
  expect drawn_radius(friend, 180) == 40
  friend.click("Redo")
  friend.reload()
  expect drawn_radius(friend, 180) == 43 and friend.count(css(".loan")) == 0
}

test "a broken link says so" {
  tab = open_tab("/#gate.AQAA")
  expect tab.has_text(css(".toast"), "doesn’t hold a whole toy")
}
