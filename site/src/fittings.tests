import test_tabs { css, open_tab, wait }
import ./audio/speaker { Speaker }
import ./hands { gauge, go_to, playhead }
import ./listener { Listener }

with test_tabs, Speaker = Listener {}

test "a retuned whistle is relabeled, and heard on its first marked step" {
  tab = open_tab("/")
  tab.click("Adjust No. 8")
  tab.click("Flute")
  tab.type("Pitch", "C6")
  wait(1s)
  expect tab.texts(css("#site-16 .tuning")) == ["C6"]
  expect tab.texts(css(".paint-16 .lane-name")) == ["No. 8 C6"]
  expect tab.is_visible("At full pressure it draws 1.2 L a step.")
  expect playhead(tab) == "4"
  last = Speaker.play.calls.flat_map(call => call.args.chord.tones).last() else panic("no sound")
  expect last.site == 16 and last.voice == :flute and last.cents == 8400
}

test "a whistle that's removed leaves the grid, and a new one starts with no marks" {
  tab = open_tab("/")
  tab.click("Adjust No. 3")
  tab.click("Remove")
  expect tab.count(css(".lane.paint-6")) == 0 and tab.count(css("#site-6 .whistle")) == 0
  tab.press_in("Attach a whistle to No. 3", "enter")
  expect tab.count(css(".lane.paint-6 .cell[aria-pressed=false]")) == 32
  expect tab.count(css("#site-6 .whistle")) == 1
}

test "a new hydrant's row is in street order, and it takes more pressure the wider it opens" {
  tab = open_tab("/")
  tab.click("Add Hydrant A")
  expect tab.texts(css(".lane-name"))[1..4] == ["Hydrant A", "No. 1 F3", "Hydrant B"]
  tab.type("Rooftop tank", "No rooftop tank")
  tab.click("Hydrant A, step 32")

  // With nothing else open, that's 1 / (1 + 0.0012 × 12²), and then the same for 22.
  expect gauge(tab, 1) == "85%"
  tab.click("Wide open")
  expect gauge(tab, 1) == "63%"
}

test "the tank moves from roof to roof" {
  tab = open_tab("/")
  tab.type("Rooftop tank", "Tank on No. 4")
  expect tab.count(css(".tank")) == 1 and tab.count(css("#site-8 .tank")) == 1
  expect gauge(tab, 8) > "70%"
  tab.type("Rooftop tank", "No rooftop tank")
  expect tab.count(css(".tank")) == 0 and gauge(tab, 8) == "43%"
}

test "a tap whose only mark is past the end of its section is said never to open" {
  tab = open_tab("/")
  tab.click("Add Hydrant A")
  tab.press_in("Hydrant A, step 17", "enter")
  expect not tab.has_text(css(".notes"), "Its tap never opens.")
  tab.type("Length", "16 steps")
  expect tab.has_text(css(".notes"), "Its tap never opens.")
}

test "new whistles are flutes that climb a pentatonic scale, and a new hydrant is half open" {
  set_time_limit(120s)
  tab = open_tab("/")
  go_to(tab, "Your Own Street")
  for house in 1..=8 {
    tab.press_in("Attach a whistle to No. {house}", "enter")
    expect tab.texts(css(".notes [aria-pressed=true]")) == ["Flute"]
  }

  expect tab.texts(css(".lane-name b")) == ["C4", "D4", "E4", "G4", "A4", "C5", "D5", "E5"]
  tab.click("Add Hydrant A")
  expect tab.texts(css(".notes [aria-pressed=true]")) == ["Half open"]
  expect tab.is_visible("At full pressure it draws 12.0 L a step.")
}
