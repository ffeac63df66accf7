// The sentences that say how a note fared.
import ../rules/beat { Beat, Cause, Reading }
import ../rules/names
import ../rules/score { Site }

pub fn trouble(reading: Reading, played: Beat) -> Text? {
  match reading.condition {
    :flowing => none
    :dry => "Dry: it has no path to a supply."
    :starved(cause) => "Starved at {names.percent(reading.pressure)}. {blame(cause, played, 1)}"
  }
}

fn blame(cause: Cause, played: Beat, whistle_count: Size) -> Text {
  (own, street) = (names.site(cause.own), names.site(cause.street))
  if cause.own == cause.street {
    return "{street} is drawing the most water, {liters_drawn(cause.street, played)}."
  }

  (their, them) = if whistle_count == 1 { ("its", "it") } else { ("their", "them") }
  "{own} is drawing the most water on {their} own pipes, {liters_drawn(cause.own, played)}. "
    + "{street} draws the most on the street, {liters_drawn(cause.street, played)}, "
    + "and isn't joined to {them}."
}

fn liters_drawn(site: Site, played: Beat) -> Text {
  names.liters(played.at(site)?.drawn else panic("a starved note names an open outlet"))
}

pub fn verdict(played: Beat) -> Text {
  // Whistles have the same cause just when they're joined.
  var groups = Map<Cause, List<Reading>>()
  for reading in played.readings {
    if reading.condition is :starved(cause) { groups.get_or_insert(cause, []).push(reading) }
  }

  var sentences =
    groups.map((cause, group) => "{subject(group)} starved. {blame(cause, played, group.size)}")
  dry = played.readings.filter(it => it.condition == :dry)
  if not dry.is_empty() {
    sentences.push("{subject(dry)} dry, with no path to a supply.")
  }

  if not sentences.is_empty() { return sentences.join(" ") }
  has_notes = played.readings.any(it => it.fitting is :whistle(_))
  if has_notes {
    "Every note has the pressure that it needs."
  } else {
    "No whistle plays on this step."
  }
}

// Gives "No. 1 is", or "No. 1, No. 2 and No. 3 are".
fn subject(readings: [Reading]) -> Text {
  var named = readings.map(it => names.site(it.site))
  last = named.pop() else panic("a sentence is about at least one outlet")
  if named.is_empty() { "{last} is" } else { "{named.join(", ")} and {last} are" }
}
