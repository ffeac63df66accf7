// The figures for the step that's showing: what each open outlet gets, and where that comes from.
import fields
import extra/data_table { column }
import ../rules/beat { Beat, Reading }
import ../rules/names
import ../rules/network { tank_capacity }
import ../rules/tone
import ../state/player
import ../state/playhead
import ./words

data Line { outlet: Text, pressure: Text, water: Text, sound: Text, is_starved: Bool }

pub Line is fields.Fields

fn line_of(reading: Reading) -> Line {
  Line {
    outlet: names.site(reading.site),
    pressure: names.percent(reading.pressure),
    water: names.liters(reading.drawn),
    sound: sound_of(reading),
    is_starved: reading.condition is :starved(_),
  }
}

fn sound_of(reading: Reading) -> Text {
  if reading.condition == :dry { return "silent" }
  if reading.fitting is :hydrant(_) { return "splash" }
  cents = tone.cents_flat(reading.pressure)
  if cents == 0 { "in tune" } else { "{cents}¢ flat" }
}

fn names_two_outlets(reading: Reading) -> Bool {
  reading.condition is :starved(cause) and cause.own != cause.street
}

pub view Readings() {
  live columns = [
    column("outlet", "Outlet", sortable: false),
    column("pressure", "Pressure", sortable: false, numeric: true),
    column("water", "Water", sortable: false, numeric: true),
    column("sound", "Sound", sortable: false, numeric: true),
  ]
  live lines = player.heard_beat.readings.map(line_of)
  live table = data_table.table(@lines, line => line.outlet, @columns)
  live has_long_verdict = playhead.beats.any(played => played.readings.any(names_two_outlets))

  <h2>"Step {player.heard_step + 1}"</h2>
  <p class="verdict" class.long={@has_long_verdict}>{words.verdict(player.heard_beat)}</p>
  <Ledger played={player.heard_beat}/>
  <div class="outlets">
    // The table's own empty state is tall, and would make the page jump at each rest.
    if @lines.is_empty() {
      <p class="muted">"No outlet is open."</p>
    } else {
      <data_table.Table table={@table} label="Open outlets" cards={false}>
        view cell(line, field) {
          <span class.starved={line.is_starved}>{@table.cell_text(line, field)}</span>
        }
      </data_table.Table>
    }
  </div>
}

// These are shown to the milliliter, so that they can be seen to add up.
view Ledger(played: Beat) {
  from_tank = played.water.from_tank
  has_tank = played.water.tank_junction is not none

  <dl class="ledger">
    <Entry label="From pump" milliliters={played.water.from_pump}/>
    if has_tank {
      <Entry
        label={if from_tank < 0 { "− into tank" } else { "+ from tank" }}
        milliliters={from_tank.abs()}
      />
    }
    <Entry label="= out of taps" milliliters={played.readings.sum(it => it.drawn)}/>
  </dl>
  if has_tank {
    <p class="tank-level muted">
      "The tank holds {names.liters(played.tank_after)} of {names.liters(tank_capacity)}."
    </p>
  }
}

view Entry(label: Str, milliliters: Int) {
  <div><dt class="muted">{label}</dt><dd>"{(F64(milliliters) / 1000.0).to_fixed(3)} L"</dd></div>
}
