import test_tabs { BrowserTab, css, open_tab }
import ./hands { open_phone }

with test_tabs

test "the page opens on a street that has water in it" {
  tab = open_tab("/")
  expect tab.title() == "Hydrant Street Organ"
  expect tab.count(css(".pipe.wet.bore-narrow")) == 21
  expect tab.count(css(".pipe.wet.bore-wide")) == 14
}

test "on the downbeat the hydrant sprays, the chord swoons and the melody sings" {
  tab = open_tab("/")
  expect tab.count(css("#site-3 .spray")) == 1
  expect tab.texts(css(".mood-swooning .tuning")) == ["F3", "C4", "E4"]
  expect tab.texts(css(".mood-singing .tuning")) == ["E5"]
  tab.click("Look at step 2")
  expect tab.count(css(".spray")) == 0 and tab.count(css(".mood-singing")) == 4
}

// The number in an element's style, which is all that's there.
fn style_number(tab: BrowserTab, selector: Str) -> F64 {
  style = tab.attribute(css(selector), "style") else ""
  (style.cut(':').1 else "").replace(";", "").replace("%", "").trim().to_float()
    else panic("no number")
}

test "houses lean and pipes turn orange by the pressure that they've lost" {
  tab = open_tab("/")
  expect (style_number(tab, "#site-8 .body") - 0.565).abs() < 0.006
  expect (style_number(tab, "#site-16 .body") - 0.045).abs() < 0.006
  expect style_number(tab, "#pipe-21-24") == 100.0 and style_number(tab, "#pipe-30-33") == 0.0
  expect tab.texts(css(".gauge.low")) == ["59%", "46%", "46%", "44%", "43%"]
}

test "the tank is drawn as full as it is" {
  tab = open_tab("/")
  for _ in 0..2 { tab.click("Next street") }

  // The lullaby's first note takes 1.63 of its 60 liters.
  expect (style_number(tab, ".tank .level") - 58.37 / 60.0).abs() < 0.001
}

test "a hydrant's letter is on a tag, and a pitch isn't" {
  tab = open_tab("/")
  tab.click("Next street")
  expect tab.texts(css(".skyline .tag")) == ["C"]
  expect tab.texts(css(".skyline .tuning"))[1..3] == ["C3", "C4"]
}

test "the page fits a phone" {
  tab = open_phone("/", phone: :small, has_touch: each(false, true))
  expect not tab.overflows_horizontally(css("html"))
}

test "nothing panics under random use" {
  // It makes real sound, which takes several times as long while other tests are running.
  set_time_limit(480s)
  open_tab("/").run_random_steps(80)
}
