import test_tabs { css, open_tab }

with test_tabs

test "what's entered is still there after a reload" {
  tab = open_tab("/")
  tab.type("Name", "Ada Lovelace")
  tab.type("Wanted by", "2027-06-01")
  tab.click("Must be microwave safe")
  tab.type("Notes for the shop", "Pack in straw.")
  tab.reload()
  expect tab.value("Name") == "Ada Lovelace"
  expect tab.value("Wanted by") == "2027-06-01"
  expect tab.is_checked("Must be microwave safe") and not tab.is_checked("Must be dishwasher safe")
  expect tab.value("Notes for the shop") == "Pack in straw."
}

test "a date can be taken away again" {
  tab = open_tab("/")
  tab.type("Wanted by", "2027-06-01")
  tab.press("tab")
  tab.type("Wanted by", "")
  tab.click("Must be microwave safe")
  tab.reload()
  expect tab.value("Wanted by") == ""
}

test "a run of typing in one field is undone as one step" {
  tab = open_tab("/")
  expect tab.is_disabled("Undo")
  tab.type("Name", "A")
  tab.type("Name", "Ada")
  tab.type("Pattern", "Engine")
  tab.click("Undo")
  expect (tab.value("Name"), tab.value("Pattern")) == ("Ada", "Trentham")
  tab.click("Undo")
  expect tab.value("Name") == "Mrs Imogen Ashworth" and tab.is_disabled("Undo")
  tab.click("Redo")
  expect tab.value("Name") == "Ada"
}

test "the keys undo and redo" {
  tab = open_tab("/")
  tab.click("Must be dishwasher safe")
  tab.press("control+z")
  expect not tab.is_checked("Must be dishwasher safe")
  tab.press("control+shift+z")
  expect tab.is_checked("Must be dishwasher safe")
}

test "two tabs share an order, and neither can undo the other's work" {
  (first, second) = (open_tab("/"), open_tab("/"))
  first.type("Name", "Ada")
  second.type("Pattern", "Engine")
  expect (second.value("Name"), first.value("Pattern")) == ("Ada", "Engine")
  expect first.is_disabled("Undo")
}
