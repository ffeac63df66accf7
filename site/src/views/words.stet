// The sentences that say how a note fared.
import ../rules/beat { Beat, Reading }
import ../rules/names
import ../rules/score { Site }

pub fn trouble(reading: Reading, played: Beat) -> Text? {
  match reading.condition {
    :flowing => none
    :dry => "Dry: it has no path to a supply."
    :starved(thirstiest) =>
      "Starved at {names.percent(reading.pressure)}. {blame(thirstiest, played)}"
  }
}

pub fn blame(thirstiest: Site, played: Beat) -> Text {
  named = played.at(thirstiest) else panic("a starved note names an open outlet")
  "{names.site(thirstiest)} is drawing the most water, {names.liters(named.drawn)}."
}
