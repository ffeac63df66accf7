// Who a starved note blames, on streets whose pipes are in several parts.
import test_tabs { css, open_tab }

with test_tabs

const far_blame = "Hydrant I is drawing the most water on its own pipes, 9.3 L. "
  + "Hydrant A draws the most on the street, 20.8 L, and isn't joined to it."

test "a note names the thirstiest on its own pipes, and then the street's" {
  tab = open_tab("/#tune=AXgBEAIDAcABAgABAAAAEAA8AQAAABEBAAEAAAA")
  expect tab.attribute("No. 8, step 1", "data-tip") == "Starved at 69%. {far_blame}"
  expect tab.texts(css(".verdict")) == ["No. 8 is starved. {far_blame}"]
}

test "each group of joined whistles has its own cause" {
  tab = open_tab("/#tune=AXgBEAMEAAzAAQIAAQAAAAIAPAEAAAAQADwBAAAAEQEAAQAAAA")
  (near, far) = ("Hydrant A is drawing the most water, 16.8 L.", far_blame.replace("20.8", "16.8"))
  expect tab.attribute("No. 1, step 1", "data-tip") == "Starved at 58%. {near}"
  expect tab.attribute("No. 8, step 1", "data-tip") == "Starved at 69%. {far}"
  expect tab.texts(css(".verdict")) == ["No. 1 is starved. {near} No. 8 is starved. {far}"]
}

test "branches that meet only at the pump are joined" {
  tab = open_tab("/#tune=AXgBAAYDAQIEEBoYAQIAAQAAAAIAPAEAAAADAAABAAAA")
  expect tab.texts(css(".verdict"))
    == ["No. 1 is starved. Hydrant A is drawing the most water, 20.1 L."]
}

test "the readings keep room for two causes, so that they don't jump" {
  tab = open_tab("/#tune=AXgBEAMEAAzAAQIAAQAAAAIAPAEAAAAQADwBAAAAEQEAAQAAAA")
  height = tab.bounding_box(css(".readings")).height
  tab.click("Look at step 2")
  expect tab.bounding_box(css(".readings")).height == height
}
