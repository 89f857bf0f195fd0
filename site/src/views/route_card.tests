import test_tabs { css, open_tab }
import ./readings { blanks_on_card, rows_of }
import ./steps { cover, enter }

with test_tabs

test "the route card takes the shop through each stage in turn" {
  tab = open_tab("/")
  tab.click("Route card")
  expect tab.texts(css(".step h3")) == [
    "Draw and sort the blanks",
    "Firing 1 at 1040 °C",
    "Firing 2 at 830 °C",
    "Firing 3 at 760 °C",
    "Inspect and pack",
  ]
  expect tab.texts(css(".window")) == [
    "The kiln must reach 1020 °C, and never pass 1060 °C.",
    "The kiln must reach 820 °C, and never pass 840 °C.",
    "The kiln must reach 740 °C, and never pass 790 °C.",
  ]
  expect tab.texts(css(".coats li")) == [
    "Mazarine ground. In-glaze colour, mazarine blue.",
    "Ivory panels. Groundlay, ivory. Over Mazarine ground. Not on Saucer.",
    "Printed leaves. Copperplate print, brunswick green. Not on Teacup and Saucer.",
    "Painted roses. Enamel, rose. Over Printed leaves, still unfired. Not on Teacup and Saucer.",
    "Rosebuds. Soft enamel, rose. Over Ivory panels. Not on Saucer.",
    "Gold scrolls. Burnish gold. Over Mazarine ground.",
    "Gold lines. Burnish gold. Over Mazarine ground.",
  ]
  expect tab.texts(css(".step:nth-child(3) .out")) == ["Keep out of this firing: Saucer."]
  expect tab.count(css(".out")) == 1
  expect tab.texts(css(".notes"))[0].starts_with("Match the blue")
}

test "its forecast starts at the blanks and ends at the order" {
  tab = open_tab("/")
  tab.click("Route card")
  expect blanks_on_card(tab) == "Dinner plate × 57, Soup plate × 30, Teacup × 30, Saucer × 29"
  expect tab.texts(css(".step:last-child .work p"))
    == ["Dinner plate × 48, Soup plate × 24, Teacup × 24, Saucer × 24"]
  expect tab.texts(css(".passage")) == [
    "146 in, 141 out", "141 in, 132 out", "106 in, 102 out", "128 in, 124 out", "124 in, 120 out",
  ]
  expect tab.texts(css(".allowance"))
    == ["2.0", "5.0", "2.0", "2.0", "1.5"].map(rate => "Allows {rate}% loss")
  expect rows_of(tab, ".forecast")[3]
    == "Saucer | 29 | 28 (−1) | 26 (−2) | stays out | 25 (−1) | 24 (−1)"
}

test "there's no route card for an order that the kiln would ruin" {
  tab = open_tab("/")
  cover(tab, "Mazarine ground", "Printed leaves")
  tab.click("Route card")
  expect tab.is_visible("The route card can't be issued yet")
  expect not tab.is_visible("Print the route card") and tab.count(css(".step")) == 0
  tab.click("Undo")
  expect tab.is_visible("Print the route card") and tab.count(css(".step")) == 5
}

test "each stage is pictured as the ware should come out of it" {
  tab = open_tab("/")
  tab.click("Route card")
  expect [1, 2, 3, 4, 5].map(step => tab.count(css(".step:nth-child({step}) [data-motif]")))
    == [0, 1, 4, 7, 7]
}

test "the shop is warned of a tight window" {
  tab = open_tab("/")
  enter(tab, "Heat limit for Gold lines", "825")
  tab.click("Route card")
  expect tab.texts(css(".window"))[1]
    == "The kiln must reach 820 °C, and never pass 825 °C. "
      + "The kiln has little room to stray: 0 °C down and 5 °C up."
}

test "there are no papers while two pieces have one name" {
  tab = open_tab("/")
  tab.type("Name of Saucer", "dinner plate")
  for paper in ["Confirmation", "Route card"] {
    tab.click(paper)
    expect tab.texts(css(".problem h3")) == ["Two pieces are called dinner plate"]
    expect tab.texts(css(".problem p")) == ["Rename one, so that the shop can tell them apart."]
    expect tab.count(css(".paper")) == 0
  }

  tab.click("Order form")
  tab.type("Name of dinner plate", "Plain plate")
  tab.click("Route card")
  expect tab.texts(css(".out")) == ["Keep out of this firing: Plain plate."]
}

test "one piece with a double name doesn't read as two others" {
  tab = open_tab("/")
  tab.type("Name of Soup plate", "Teacup and Saucer")
  tab.click("Gold lines on Teacup and Saucer")
  tab.click("Route card")
  coats = tab.texts(css(".coats li"))
  expect coats[2].ends_with("Not on Teacup and Saucer.")
  expect coats[6].ends_with("Not on “Teacup and Saucer”.")
}

test "a name that's pasted with a soft hyphen is the same as it looks" {
  tab = open_tab("/")
  tab.type("Name of Saucer", "Tea\u{ad}cup")
  tab.click("Route card")
  expect tab.is_visible("The route card can't be issued yet")
}

test "a large order's forecast stays within the printed page" {
  tab = open_tab("/")
  cover(tab, "Gold lines", "Gold scrolls")
  enter(tab, "Quantity of Dinner plate", "12000")
  tab.click("Route card")

  // That's A4, less the margins.
  tab.resize(688, 1000)
  tab.set_printing(true)
  expect tab.bounding_box(css(".forecast table")).width <= 688.0
}

test "each stage has a box to write in for each piece that goes through it" {
  all: List<Text> = ["Dinner plate", "Soup plate", "Teacup", "Saucer"]
  tab = open_tab("/")
  tab.click("Route card")
  tab.resize(688, 1000)
  tab.set_printing(true)
  expect [1, 2, 3, 4, 5].map(step => tab.texts(css(".step:nth-child({step}) .boxes li")))
    == [all, all, all[..3], all, all]
  room = tab.bounding_box(css(".step:first-child .boxes li:first-child"))
  expect room.width >= 90.0 and room.height >= 30.0
}

test "the printed card says what to write, just above each stage's boxes" {
  tab = open_tab("/")
  tab.click("Route card")
  tab.resize(688, 1000)
  tab.set_printing(true)
  for step in 1..=5 {
    caption = css(".step:nth-child({step}) figcaption", text: "Good pieces out")
    expect tab.is_visible(caption)
    (words, boxes) =
      (tab.bounding_box(caption), tab.bounding_box(css(".step:nth-child({step}) .boxes")))
    expect words.height >= 12.0 and 0.0 <= boxes.y - (words.y + words.height) <= 8.0
  }
}
