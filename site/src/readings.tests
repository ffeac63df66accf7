import test_tabs { css, open_tab, wait }
import ./audio/speaker { Speaker }
import ./hands { drag_through }
import ./listener { Listener }

with test_tabs, Speaker = Listener {}

// With no melody or tank, the chord's pipe is one line, whose figures were worked out by adding up
// its resistances in series and in parallel.
test "the table gives each open outlet's pressure, water and sag" {
  tab = open_tab("/")
  tab.type("Rooftop tank", "No rooftop tank")
  tab.click("No. 7, step 1")
  expect tab.texts(css(".outlets tbody tr")) == [
    "No. 1 60% 2.1 L 63¢ flat",
    "Hydrant B 47% 8.3 L splash",
    "No. 3 44% 1.6 L 123¢ flat",
    "No. 4 44% 1.5 L 124¢ flat",
  ]
  expect tab.texts(css(".verdict"))
    == ["No. 1, No. 3 and No. 4 are starved. Hydrant B is drawing the most water, 8.3 L."]
  expect tab.texts(css(".ledger dd")) == ["13.453 L", "13.453 L"]
}

test "the counts leave out the hydrant, and follow an edit" {
  tab = open_tab("/")
  expect tab.texts(css(".count")) == ["91 steady", "24 starved", "0 dry"]
  tab.click("Dig up")
  drag_through(tab, [(7.0, 0.0), (8.0, 0.0)])
  expect tab.texts(css(".count")) == ["69 steady", "16 starved", "30 dry"]
  tab.click("Look at step 2")
  expect tab.texts(css(".verdict")) == ["No. 4 is dry, with no path to a supply."]
  tab.click("No. 4, step 2")
  expect tab.texts(css(".verdict")) == ["Every note has the pressure that it needs."]
  tab.click("Look at step 16")
  expect tab.texts(css(".verdict")) == ["No whistle plays on this step."]
}

fn milliliters(shown: Str) -> Int {
  shown.replace(".", "").replace(" L", "").to_int() else panic("not liters")
}

test "the ledger adds up as the tank gives and as it fills" {
  tab = open_tab("/")
  tab.type("Rooftop tank", "Tank on No. 4")
  giving = tab.texts(css(".ledger dd")).map(it => milliliters(it))
  expect tab.is_visible("+ from tank") and giving[1] > 0 and giving[0] + giving[1] == giving[2]
  expect tab.is_visible(
    "The tank holds {(F64(60_000 - giving[1]) / 1000.0).to_fixed(1)} L of 60.0 L."
  )
  tab.click("Look at step 16")
  filling = tab.texts(css(".ledger dd")).map(it => milliliters(it))
  expect tab.is_visible("− into tank") and filling[1] > 0 and filling[0] - filling[1] == filling[2]
}

test "a tank that's cut off lasts into the second round, and Rewind fills it again" {
  set_time_limit(120s)
  tab = open_tab("/")
  tab.click("Dig up")
  drag_through(tab, [(4.0, 2.0), (5.0, 2.0)])
  tab.type("Tempo", "200")
  auditioned = Speaker.play.calls.size
  tab.click("Play")
  wait(4s)
  expect tab.texts(css(".count.dry")) == ["0 dry"]
  wait(7s)
  expect tab.texts(css(".count.dry")) == ["25 dry"]
  melody_heard =
    Speaker.play.calls[auditioned..].map(call => call.args.chord.tones.any(it => it.site == 14))
  expect melody_heard[0] and melody_heard[32] and not melody_heard[64]
  tab.click("Rewind")
  expect tab.texts(css(".count.dry")) == ["0 dry"]
}

test "the readings are as tall in a rest as in a chord" {
  tab = open_tab("/")
  height = tab.bounding_box(css(".readings")).height
  tab.click("Look at step 16")
  expect tab.bounding_box(css(".readings")).height == height
}
