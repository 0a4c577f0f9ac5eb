import test_tabs { BrowserTab, css, open_tab, wait }

with test_tabs

fn arrow_degrees(tab: BrowserTab, units: Str) -> F64? {
  transform = try tab.attribute(css(".heat-flow[data-units='{units}'] .arrow"), "transform")
  (try (try transform.strip_prefix("rotate(")).strip_suffix(")")).to_float()
}

test "arrows point down into the sunlit east door, and up out of the shaded top one" {
  tab = open_tab("/")
  expect arrow_degrees(tab, "4").map(it => it.round()) == 55.0
  expect arrow_degrees(tab, "-2").map(it => it.round()) == 270.0
}

test "a plug is drawn in its own tunnel until it has really been shifted" {
  tab = open_tab("/?nest=3")
  (west, top) = (
    tab.attribute("Plug in the west door", "transform"),
    tab.attribute("The top door", "transform"),
  )
  tab.click("Plug in the west door")
  tab.hover("The top door")
  expect tab.attribute(css(".plug"), "transform") == west
  expect tab.attribute(css(".preview"), "transform") == top
  tab.click("The top door")
  wait(1s)
  expect tab.attribute(css(".plug"), "transform") == top and top != west
}
