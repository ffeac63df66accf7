// What things are called on the page.
import ./score { Fitting, Pitch, Site, is_house }
import ./water { Pressure }

const note_names: List<Text> = ["C", "C♯", "D", "E♭", "E", "F", "F♯", "G", "A♭", "A", "B♭", "B"]

pub fn pitch(number: Pitch) -> Text { "{note_names[number % 12]}{number / 12 - 1}" }

// Houses are numbered from 1, and curbs are lettered from A.
pub fn address(named: Site) -> Text {
  if is_house(named) { "{named / 2}" } else { "{Char('A' + u8(named / 2))}" }
}

pub fn site(named: Site) -> Text {
  if is_house(named) { "No. {address(named)}" } else { "Hydrant {address(named)}" }
}

pub fn setting(fitting: Fitting) -> Text {
  match fitting {
    :whistle(whistle) => pitch(whistle.pitch)
    :hydrant(opening) => opening.label
  }
}

// This rounds down, so that a starved note never reads as the 75% that would have been enough.
pub fn percent(pressure: Pressure) -> Text { "{pressure / 10}%" }

pub fn liters(milliliters: Int) -> Text { "{(F64(milliliters) / 1000.0).to_fixed(1)} L" }

expect pitch(60) == "C4" and pitch(59) == "B3" and pitch(70) == "B♭4"
expect site(1) == "Hydrant A" and site(17) == "Hydrant I" and site(16) == "No. 8"
expect percent(749) == "74%" and percent(750) == "75%" and liters(12_360) == "12.4 L"
