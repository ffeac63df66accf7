import test_tabs { css, open_tab }

with test_tabs

test "the page opens on a street that has water in it" {
  tab = open_tab("/")
  expect tab.title() == "Hydrant Street Organ"
  expect tab.count(css(".pipe.wet.bore-narrow")) == 21
  expect tab.count(css(".pipe.wet.bore-wide")) == 14
}
