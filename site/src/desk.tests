import test_tabs { BrowserTab, css, open_tab, role }
import ./views/steps { behind_the_back_of, cover, delete_order, enter }

with test_tabs

test "what's entered is still there after a reload" {
  tab = open_tab("/")
  tab.type("Name", "Ada Lovelace")
  tab.type("Wanted by", "2027-06-01")
  tab.click("Must be microwave safe")
  tab.type("Notes for the shop", "Pack in straw.")
  tab.reload()
  expect tab.value("Name") == "Ada Lovelace"
  expect tab.value("Wanted by") == "2027-06-01"
  expect tab.is_checked("Must be microwave safe") and not tab.is_checked("Must be dishwasher safe")
  expect tab.value("Notes for the shop") == "Pack in straw."
}

test "a date can be taken away again" {
  tab = open_tab("/")
  tab.type("Wanted by", "2027-06-01")
  tab.press("tab")
  tab.type("Wanted by", "")
  tab.click("Must be microwave safe")
  tab.reload()
  expect tab.value("Wanted by") == ""
}

test "a run of typing in one field is undone as one step" {
  tab = open_tab("/")
  expect tab.is_disabled("Undo")
  tab.type("Name", "A")
  tab.type("Name", "Ada")
  tab.type("Pattern", "Engine")
  tab.click("Undo")
  expect (tab.value("Name"), tab.value("Pattern")) == ("Ada", "Trentham")
  tab.click("Undo")
  expect tab.value("Name") == "Mrs Imogen Ashworth" and tab.is_disabled("Undo")
  tab.click("Redo")
  expect tab.value("Name") == "Ada"
}

test "the keys undo and redo" {
  tab = open_tab("/")
  tab.click("Must be dishwasher safe")
  tab.press("control+z")
  expect not tab.is_checked("Must be dishwasher safe")
  tab.press("control+shift+z")
  expect tab.is_checked("Must be dishwasher safe")
}

test "two tabs share an order, and neither can undo the other's work" {
  (first, second) = (open_tab("/"), open_tab("/"))
  first.type("Name", "Ada")
  second.type("Pattern", "Engine")
  expect (second.value("Name"), first.value("Pattern")) == ("Ada", "Engine")
  expect first.is_disabled("Undo")
}

fn miss_corrections(tab: BrowserTab) {
  _ = behind_the_back_of(tab, other => {
    enter(other, "Heat limit for Gold lines", "760")
    other.click("Gold scrolls on Teacup")
    cover(other, "Gold lines", "Rosebuds")
  })

  expect tab.value("Heat limit for Gold lines") == "790"
}

fn has_the_corrections(tab: BrowserTab) -> Bool {
  tab.value("Heat limit for Gold lines") == "760"
    and not tab.is_checked("Gold scrolls on Teacup")
    and tab.texts(css(".layer:nth-child(7) .chip")).any(chip => chip.starts_with("Rosebuds"))
}

test "an edit in a tab that has fallen behind keeps what another tab corrected" {
  tab = open_tab("/")
  tab.type("Name", "A")
  miss_corrections(tab)
  tab.type("Name", "Ada")
  expect has_the_corrections(tab) and tab.value("Name") == "Ada"

  // Undo goes back as far as the other tab's work, and no further.
  tab.click("Undo")
  expect tab.value("Name") == "A" and tab.is_disabled("Undo")
  tab.reload()
  expect has_the_corrections(tab)
}

test "a covering that's added in a tab that has fallen behind joins the others" {
  tab = open_tab("/")
  miss_corrections(tab)
  cover(tab, "Gold lines", "Gold scrolls")
  expect has_the_corrections(tab) and tab.count(css(".layer:nth-child(7) .chip")) == 3
}

test "a tab that has fallen behind can't undo or redo over what another tab corrected" {
  tab = open_tab("/")
  tab.type("Name", "Ada")
  tab.type("Pattern", "Engine")
  tab.click("Undo")
  miss_corrections(tab)
  tab.click(each("Undo", "Redo"))
  expect has_the_corrections(tab)
    and (tab.value("Name"), tab.value("Pattern")) == ("Ada", "Trentham")
  expect tab.is_disabled("Undo") and tab.is_disabled("Redo")
}

test "an edit that another tab has already made still ends what Undo can go back over" {
  tab = open_tab("/")
  tab.type("Name", "Ada")
  miss_corrections(tab)
  tab.click("Gold scrolls on Teacup")
  expect has_the_corrections(tab) and tab.is_disabled("Undo")
}

test "a heat that's half typed when another tab deletes the order doesn't land in the next one" {
  (tab, other) = (open_tab("/"), open_tab("/"))
  tab.type("Heat limit for Mazarine ground", "1100")
  delete_order(other, 1001)
  tab.press("enter")
  tab.reload()
  expect tab.value("Heat limit for Gold garland") == "780"
}

test "while the browser's storage is full, edits still add up, and are saved once there's room" {
  tab = open_tab("/")
  tab.type("Name", "Ada")
  tab.set_storage_full(true)
  enter(tab, "Heat limit for Gold lines", "760")
  tab.type("Pattern", "Engine")
  tab.type("Notes for the shop", "Pack in straw.")
  tab.click("Undo")
  expect is_warning(tab)
  tab.set_storage_full(false)
  tab.click("Gold scrolls on Teacup")
  expect not is_warning(tab)
  tab.reload()
  expect (tab.value("Heat limit for Gold lines"), tab.value("Pattern")) == ("760", "Engine")
  expect tab.value("Notes for the shop").starts_with("Match the blue")
}

fn is_warning(tab: BrowserTab) -> Bool {
  tab.texts(role(:alert)).any(text => text.starts_with("Your changes aren't being saved"))
}

test "a tab that can no longer save goes on saying so, on the papers' sheets too" {
  (tab, other) = (open_tab("/"), open_tab("/"))
  tab.set_storage_full(true)
  tab.type("Pattern", "Engine")
  tab.set_storage_full(false)
  enter(other, "Heat limit for Gold lines", "760")
  if tab.is_visible("Dismiss") { tab.click("Dismiss") }
  tab.type("Name", "Ada")
  tab.click("Route card")
  expect is_warning(tab) and not is_warning(other)
  tab.set_printing(true)
  expect not tab.screen().contains("saved")
}

test "a heat that's typed but not entered isn't lost to a reload without a question" {
  tab = open_tab("/")
  tab.type("Heat limit for Gold lines", "760")
  tab.reload()
  expect tab.browser_messages() == ["Leave site?"]
}

test "a tab that has fallen behind doesn't bring back an order that another tab deleted" {
  tab = open_tab("/")
  _ = behind_the_back_of(tab, other => delete_order(other, 1001))
  tab.click("Must be microwave safe")
  tab.click("Order book")
  expect tab.texts(css(".opener strong"))
    == ["The Dovedale Hotel", "The Master of St Chad's College"]
}
