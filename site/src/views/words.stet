// The sentences that say how a note fared.
import ../rules/beat { Beat, Reading }
import ../rules/names
import ../rules/score { Site }

pub fn trouble(reading: Reading, played: Beat) -> Text? {
  match reading.condition {
    :flowing => none
    :dry => "Dry: it has no path to a supply."
    :starved(thirstiest) =>
      "Starved at {names.percent(reading.pressure)}. {blame(thirstiest, played)}"
  }
}

fn blame(thirstiest: Site, played: Beat) -> Text {
  named = played.at(thirstiest) else panic("a starved note names an open outlet")
  "{names.site(thirstiest)} is drawing the most water, {names.liters(named.drawn)}."
}

pub fn verdict(played: Beat) -> Text {
  var sentences = List<Text>()
  starved = played.readings.filter(it => it.condition is :starved(_))
  if starved.first()?.condition is some(:starved(thirstiest)) {
    sentences.push("{subject(starved)} starved. {blame(thirstiest, played)}")
  }

  dry = played.readings.filter(it => it.condition == :dry)
  if not dry.is_empty() {
    sentences.push("{subject(dry)} dry, with no path to a supply.")
  }

  if not sentences.is_empty() { return sentences.join(" ") }
  has_notes = played.readings.any(it => it.fitting is :whistle(_))
  if has_notes {
    "Every note has the pressure that it needs."
  } else {
    "No whistle plays on this step."
  }
}

// Gives "No. 1 is", or "No. 1, No. 2 and No. 3 are".
fn subject(readings: [Reading]) -> Text {
  var named = readings.map(it => names.site(it.site))
  last = named.pop() else panic("a sentence is about at least one outlet")
  if named.is_empty() { "{last} is" } else { "{named.join(", ")} and {last} are" }
}
