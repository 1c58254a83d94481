import test_tabs { open_tab }

with test_tabs

test "undoing a fresh start doesn't erase for good what another tab has entered since" {
  (first, second) = (open_tab("/"), open_tab("/"))
  first.click("Band collar")
  first.click("Start over")
  second.click("Order")
  second.type("Style name", "Safari")

  first.click("Undo")
  expect first.is_checked("Band collar")
  expect first.is_visible("Undo also took back your later changes.")
  first.click("Redo")
  expect second.value("Style name") == "Safari" and first.is_checked("Classic collar")
}
