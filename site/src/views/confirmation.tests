import test_tabs { css, open_tab, wait }
import ./readings { rows_of }

with test_tabs

test "the confirmation lists what was ordered, and not the blanks or the shop's notes" {
  tab = open_tab("/")
  tab.type("Wanted by", "2027-06-01")
  tab.click("Confirmation")
  expect tab.texts(css(".facts dd"))[..3] == ["Mrs Imogen Ashworth", "Trentham", "June 1, 2027"]
  expect tab.texts(css(".thanks"))
    == ["Thank you for your order of 120 pieces. The pattern is built up over 3 firings, from:"]
  expect tab.texts(css(".pattern li"))[..2]
    == ["Mazarine ground In-glaze colour, mazarine blue", "Ivory panels Groundlay, ivory"]
  expect rows_of(tab, ".service") == [
    "Dinner plate | 48 | The full pattern | No | No",
    "Soup plate | 24 | The full pattern | No | No",
    "Teacup | 24 | Without Printed leaves and Painted roses | No | No",
    "Saucer | 24 | Only Mazarine ground, Gold scrolls and Gold lines | No | No",
  ]
  expect tab.count(css(".portrait [data-motif]")) == 7
  expect not tab.screen().contains("tureen")
}

test "each piece's care goes by its own layers" {
  tab = open_tab("/")
  for piece in ["Teacup", "Saucer"] {
    tab.click("Gold scrolls on {piece}")
    tab.click("Gold lines on {piece}")
  }

  tab.click("Mazarine ground on Saucer")
  tab.click("Confirmation")
  expect rows_of(tab, ".service")[2].ends_with("| No | Yes")
  expect rows_of(tab, ".service")[3] == "Saucer | 24 | Left plain | Yes | Yes"
  expect tab.texts(css(".care p")) == [
    "A dishwasher would wear away Rosebuds, Gold scrolls and Gold lines, so please wash the pieces marked No by hand.",
    "There is metal in Gold scrolls and Gold lines, so the pieces marked No must never go in a microwave.",
  ]
}

test "a wish holds the confirmation back until it's met, and is then promised" {
  tab = open_tab("/")
  tab.click("Must be microwave safe")
  tab.click("Confirmation")
  expect tab.is_visible("The confirmation can't be issued yet") and tab.count(css(".paper")) == 0
  tab.click("Use mica gold for Gold scrolls and Gold lines")
  expect tab.texts(css(".care p"))[1] == "As you asked, every piece is safe in a microwave."
}

test "the letterhead is kept" {
  tab = open_tab("/")
  tab.click("Confirmation")
  tab.type("Letterhead", "Longton Pottery")
  tab.reload()
  tab.click("Confirmation")
  expect tab.texts(css(".works")) == ["Longton Pottery"]
}

test "a single layer that can't stand a dishwasher is named, once the supplier's word is unticked" {
  tab = open_tab("/")
  for layer in ["Rosebuds", "Gold scrolls", "Gold lines", "Printed leaves"] {
    tab.click("Details of {layer}")
    tab.click("The supplier says it's dishwasher safe")
  }

  tab.click("Confirmation")
  expect rows_of(tab, ".service").map(row => row.ends_with("| Yes | No"))
    == [false, false, true, true]
  expect tab.texts(css(".care p"))[0]
    == "A dishwasher would wear away Printed leaves, so please wash the pieces marked No by hand."
}

test "a wish that's unticked no longer holds the confirmation back" {
  tab = open_tab("/")
  tab.click("See one that asks too much of its gold")
  tab.click("Must be microwave safe")
  expect tab.texts(css(".problem h3")) == ["Gold beads can't go in a dishwasher"]
  tab.click("Must be dishwasher safe")
  tab.click("Confirmation")
  expect tab.is_visible("Confirmation of order No. 1003")
}

test "a paper that's been left open overnight is dated the day that it's printed" {
  tab = open_tab("/")
  tab.click("Confirmation")
  wait(24h)
  expect tab.texts(css(".facts dd")).last() == "March 2, 2027"
}
