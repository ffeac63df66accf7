// The plumbing as it stands during one step.
import ./mains { Junction, Pipe }

// Water is counted in whole milliliters, so that it can be made to add up exactly.
pub const tank_capacity = 60_000

pub type TankLevel = Int where 0 <= it <= tank_capacity
pub data Tank { junction: Junction, level: TankLevel } where junction != mains.pump_junction

// The milliliters that an outlet would draw in one step, at full pressure.
pub type Thirst = Int where 1000 <= it <= 30_000
pub data OpenTap { junction: Junction, thirst: Thirst }

pub data Network { pipes: List<Pipe>, taps: List<OpenTap>, tank: Tank? = none }

// A tank with less than this is dry. Rounding always leaves a few drops in the bottom.
pub const dregs = 50

// The pump is always a supply, and the tank is one while it holds water.
pub fn supplies(tank: Tank?) -> List<Junction> {
  match tank {
    some(filled) if filled.level >= dregs => [mains.pump_junction, filled.junction]
    else => [mains.pump_junction]
  }
}
