// White noise, for breath and spray. It's the same every time, so a recording is too.
pub type Noise { state: u32 }

pub fn Noise.new() -> Noise { Noise { state: 2_463_534_242 } }

// Gives a sample from -1 to 1, by Marsaglia's xorshift.
pub fn Noise.next(edit self) -> F64 {
  @state ^= @state <<% 13
  @state ^= @state >> 17
  @state ^= @state <<% 5
  F64(@state) / 2_147_483_648.0 - 1.0
}
