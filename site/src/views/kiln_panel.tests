import test_tabs { css, open_tab }

with test_tabs

test "the first screen shows the example's three firings" {
  tab = open_tab("/")
  expect tab.texts(css(".verdict h2")) == ["3 firings"]
  expect tab.texts(css(".firing h3"))
    == ["Firing 1 at 1040 °C", "Firing 2 at 830 °C", "Firing 3 at 760 °C"]
  expect tab.texts(css(".firing small"))[1..]
    == ["Firing 1 is too hot for Ivory panels.", "Firing 2 is too hot for Rosebuds."]
  expect tab.texts(css("[aria-label='Firing 2'] .name"))
    == ["Ivory panels", "Printed leaves", "Painted roses"]
  expect tab.texts(css("[aria-label='Firing 2'] .figures"))
    == ["820–880 °C", "780–850 °C", "780–840 °C"]
}

test "the chart draws a layer's range against each firing that it endures" {
  tab = open_tab("/")

  // The scale runs from 720 to 1080, so a degree is 1/360 of it.
  bar = tab.attribute(css("[aria-label='Firing 1'] .bar"), "style") else ""
  expect bar.contains("left: 83.3%") and bar.contains("width: 11.1%")
  expect tab.attribute(css("[aria-label='Firing 2'] .heat:not(.later)"), "style") == "left: 30.5%;"
  expect tab.attribute(css("[aria-label='Firing 2'] .later"), "style") == "left: 11.1%;"
  expect tab.count(css("[aria-label='Firing 1'] .later")) == 2
  expect tab.count(css("[aria-label='Firing 3'] .later")) == 0
}

test "the plate can be seen after each firing" {
  tab = open_tab("/")
  expect tab.count(css(".hero [data-motif]")) == 7
  tab.click("After firing 1")
  expect tab.attribute(css(".hero [data-motif]"), "data-motif") == "rim_ground"
  tab.click("After firing 2")
  expect tab.count(css(".hero [data-motif]")) == 4
  tab.click("Blank")
  expect tab.count(css(".hero [data-motif]")) == 0
}

test "the chart's axis is on the same scale" {
  tab = open_tab("/")
  expect tab.texts(css(".axis .track span")) == ["800°", "900°", "1000°"]
  expect tab.attribute(css(".axis .track span", text: "900°"), "style") == "left: 50%;"
}
