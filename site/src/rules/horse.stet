// One horse: how far it strides, and how likely it is to hiccup.
import ./move { Pressure }
import ./rounding { divide_rounded }

pub const gate = 0
pub const finish = 20
pub const max_heat = 10

// The wheel that decides a hiccup has this many equal slots.
pub const slot_count = 20

pub type Position = Int where gate <= it <= finish
pub type Heat = Int where 0 <= it <= max_heat

// How many of the wheel's slots mean a hiccup.
pub type Risk = Int where 0 <= it <= slot_count

// A horse that's aside has been blown off the rail, onto the verge.
pub data Horse { at: Position = gate, heat: Heat = 0, is_aside: Bool = false }

pub fn Horse.is_home(self) -> Bool { @at == finish }

// The gate, the verge and the far side of the finish all have room for everyone. The rail doesn't.
pub fn Horse.is_on_rail(self) -> Bool { gate < @at < finish and not @is_aside }

pub fn Horse.stride(self, pressure: Pressure) -> Int {
  if @is_aside { pressure } else { pressure + 2 }
}

pub fn Horse.landing(self, pressure: Pressure) -> Position { min(@at + @stride(pressure), finish) }

pub fn Horse.heat_after(self, pressure: Pressure) -> Heat { min(@heat + pressure, max_heat) }

table cold_risk(pressure: Pressure) -> Int {
  1 => 0
  2 => 1
  3 => 3
  4 => 5
}

pub fn Horse.risk(self, pressure: Pressure) -> Risk { cold_risk(pressure) + @heat }

pub fn percent(risk: Risk) -> Int { risk * 100 / slot_count }

// What a gamble is worth over all of the wheel's slots, to the nearest whole number.
pub fn average(risk: Risk, clean: Int, hiccup: Int) -> Int {
  divide_rounded(risk * hiccup + (slot_count - risk) * clean, slot_count)
}

pub proof fn more_pressure_is_longer_and_riskier(horse: Horse, low: Pressure, high: Pressure) {
  require low < high
  claim horse.stride(low) < horse.stride(high)
  claim percent(horse.risk(low)) < percent(horse.risk(high))
}

pub proof fn a_cooler_horse_is_safer(cool: Horse, hot: Horse, pressure: Pressure) {
  require cool.heat < hot.heat
  claim percent(cool.risk(pressure)) < percent(hot.risk(pressure))
}

// No horse is ever stuck: every stride gains ground, and has at least one chance in four to work.
pub proof fn every_stride_has_a_chance(horse: Horse, pressure: Pressure) {
  claim horse.is_home() or horse.landing(pressure) > horse.at
  claim percent(horse.risk(pressure)) <= 75
}
