// The horses, and what a player can ask of one.
import json { Json }

pub type Side = you | rival

pub fn Side.other(self) -> Side {
  if self == :you { :rival } else { :you }
}

pub table Runner | label: Str | side: Side {
  kettle         | "Kettle"   | :you
  piston         | "Piston"   | :you
  cinder         | "Cinder"   | :rival
  rivet          | "Rivet"    | :rival
}

pub fn Side.runners(self) -> (Runner, Runner) {
  if self == :you { (:kettle, :piston) } else { (:cinder, :rivet) }
}

pub const max_pressure = 4

pub type Pressure = Int where 1 <= it <= max_pressure
pub type Order = stride(Pressure) | vent
pub data Move { runner: Runner, order: Order }

pub Runner is Json
pub Order is Json
pub Move is Json

pub const orders: List<Order> = [:stride(1), :stride(2), :stride(3), :stride(4), :vent]
