// The echo off the housefronts, made of a few delays that each feed back on themselves.
const feedback = 0.62
const brightness = 0.35
const wetness = 0.09

type Delay { line: List<F64>, at: Size = 0, muffled: F64 = 0.0 }

pub type Echo { delays: List<Delay> }

pub fn Echo.new(rate: F64, delays_in_seconds: [F64]) -> Echo {
  Echo {
    delays: delays_in_seconds.map(seconds => Delay {
      line: List.filled((seconds * rate).to_int_clamped(1, 1 << 20), 0.0),
    }),
  }
}

pub fn Echo.added_to(edit self, dry: [F64]) -> List<F64> {
  var mixed: List<F64> = dry
  for edit delay in @delays {
    for at, sample in dry {
      delay.muffled += (delay.line[delay.at] - delay.muffled) * brightness
      delay.line[delay.at] = sample + delay.muffled * feedback
      delay.at = if delay.at + 1 == delay.line.size { 0 } else { delay.at + 1 }
      mixed[at] += delay.muffled * wetness
    }
  }

  mixed
}
