// What the player's voice sounds like in each part of its range.
import ./pitch { Band, Pitch, band_of }

pub table Register | lowest: Band | highest: Band {
  roar             | 0            | 3
  hoot             | 4            | 8
  whistle          | 9            | 13
  whine            | 14           | 16
}

pub fn register_of(pitch: Pitch) -> Register {
  Register.all.first_where(register => band_of(pitch) <= register.highest)
    else panic("the registers cover every band")
}

expect [0, 1999, 2000, 4500, 8499].map(pitch => register_of(pitch))
  == [:roar, :roar, :hoot, :whistle, :whine]
