import test_tabs { css, open_tab }

with test_tabs

test "the page opens on a street that has water in it" {
  tab = open_tab("/")
  expect tab.title() == "Hydrant Street Organ"
  expect tab.count(css(".pipe.wet.bore-narrow")) == 21
  expect tab.count(css(".pipe.wet.bore-wide")) == 14
}

test "on the downbeat the hydrant sprays, the chord swoons and the melody sings" {
  tab = open_tab("/")
  expect tab.count(css("#site-3 .spray")) == 1
  expect tab.texts(css(".mood-swooning .tuning")) == ["F3", "C4", "E4"]
  expect tab.texts(css(".mood-singing .tuning")) == ["E5"]
}

test "the page fits a phone" {
  tab = open_tab("/")
  tab.resize(360, 740)
  expect not tab.overflows_horizontally(css("html"))
}

test "nothing panics under random use" {
  set_time_limit(120s)
  open_tab("/").run_random_steps(80)
}
