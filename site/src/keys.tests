import test_tabs { BrowserTab, css, open_tab }
import ./audio/speaker { Speaker }
import ./hands { is_marked }
import ./listener { Listener }

with test_tabs, Speaker = Listener {}

test "Space plays, without pressing the cell that has the focus, even if it's held" {
  tab = open_tab("/")
  tab.click("No. 2, step 3")
  tab.key_down("space")
  tab.key_repeat("space")
  tab.key_up("space")
  expect tab.is_visible("Pause") and is_marked(tab, "No. 2, step 3")
  tab.press_in("Pause", "space")
  expect tab.count(css(".playing")) == 0
}

test "the number keys pick tools, but not while the help is open" {
  tab = open_tab("/")
  tab.press("3")
  tab.click("How it works")
  expect tab.has_text(css("dialog"), "Below 75%") and tab.has_text(css("dialog"), "up to 12 places")
  tab.press("1")
  tab.press("escape")
  expect tab.texts(css(".toolbox [aria-pressed=true]")) == ["Dig up"]
    and tab.count(css("dialog")) == 0
}

test "the keys can look at a step, without changing its marks" {
  tab = open_tab("/")
  tab.focus("No. 1, step 4")
  for key in ["up", "right", "enter"] { tab.press(key) }
  expect tab.is_visible("Step 5") and tab.is_disabled("Undo")
}

// A Verse of 12 steps, with one whistle.
const little_street = "/#tune=AW4AAAABAgA8AQAAAA"

test "Tab and the arrows reach every control" {
  set_time_limit(120s)
  tab = open_tab(little_street)
  var reached = Set<Text>()
  loop {
    tab.press("tab")
    reached.add(tab.name_of(css(":focus")))
    if tab.is_focused("Strike") { break }
    if tab.count(css(".step-grid :focus")) == 0 { continue }
    for key in ["up", "right", "down", "left"] {
      for _ in 0..12 {
        tab.press(key)
        reached.add(tab.name_of(css(":focus")))
      }
    }
  }

  // A row's name does just what its house does.
  controls =
    "button:not(:disabled):not(.lane-name), input, select, [role=button], [role=application]"
  expect reached.size == tab.count(css(controls))
}

fn is_in_view(tab: BrowserTab, target: Str, left: F64, right: F64) -> Bool {
  box = tab.bounding_box(target)
  left <= box.x + box.width / 2.0 <= right
}

test "in a narrow window, the street scrolls to where the keys are working" {
  tab = open_tab("/")
  tab.resize(500, 800)
  tab.focus(css("svg.underground"))
  for _ in 0..17 { tab.press("right") }
  expect is_in_view(tab, css(".cursor"), 0.0, 500.0)
}

test "wherever the arrows go in a narrow window, it can be seen" {
  set_time_limit(300s)
  tab = open_tab("/")
  tab.resize(500, 800)
  start = each("#cell-2-0", "#number-0", "svg.underground")
  is_grid = start != "svg.underground"
  tab.focus(css(start))
  names = tab.bounding_box(css(".ruler .lane-name"))
  (marker, left) = if is_grid { (":focus", names.x + names.width) } else { (".cursor", 0.0) }
  for key in ["right", "left"] {
    for _ in 0..31 {
      tab.press(key)
      expect is_in_view(tab, css(marker), left, 500.0)
    }
  }
}
