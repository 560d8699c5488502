// How sounds add up.
//
// Decibels can't be added, but power can: two sounds of 42 dB make 45 dB. So a group's noise limit
// is treated as an allowance of power, and each sound that reaches it uses up a share. Shares are
// whole numbers that are rounded up, so that rounding never lets a sound past a limit.

// Air can't carry a sound of more than 194 dB.
pub const max_decibels = 194

pub type Decibels = Int where 0 <= it <= max_decibels

// A sound's level after it has come through a wall. Below 0 it's too faint to hear by itself.
pub type Heard = Int where -max_decibels <= it <= max_decibels

// The share of a sound that's exactly at the limit.
pub const allowance = 1_000_000

// A sound that's over the limit by itself counts as just over it.
pub type Share = Int where 0 <= it <= allowance + 1

// allowance / 10 ^ (decibels / 10), rounded up.
table share_within_decade(decibels: Int) -> Share {
  0    => 1_000_000
  1    => 794_329
  2    => 630_958
  3    => 501_188
  4    => 398_108
  5    => 316_228
  6    => 251_189
  7    => 199_527
  8    => 158_490
  else => 125_893
}

// Each 10 dB divides the power by 10. From 60 dB on, every share rounds up to 1.
table decade_divisor(decades: Int) -> Int {
  0    => 1
  1    => 10
  2    => 100
  3    => 1000
  4    => 10_000
  5    => 100_000
  else => 1_000_000
}

// How much of a group's allowance one sound uses.
pub fn share(heard: Heard, limit: Decibels) -> Share {
  claim (result <= allowance) == (heard <= limit)
  claim result > 0

  if heard > limit { return allowance + 1 }
  margin = limit - heard
  share_within_decade(margin % 10).ceil_div(decade_divisor(margin / 10))
}

// The level of several sounds together, rounded up, or none for silence. This is only for showing
// to people. Decisions go by `share`.
pub fn combined(levels: [Heard]) -> Int? {
  loudest = try levels.max()
  var power = 0.0
  for level in levels { power += F64(10).pow(F64(level - loudest) / 10.0) }
  loudest + ((10.0 * power.log10()).ceil().to_int() else panic("the power is at least 1"))
}
