// Writes each kind of quantity in the unit that players read.
import ./chamber { meter, Wall }

pub fn meters(depth: Int) -> Text { "{depth / meter} m" }

pub fn milligrams(weight: Int) -> Text { "{(weight + 500) / 1_000} mg" }

pub fn millimeters(wall: Wall) -> Text { "{(F64(wall) / 1_000.0).to_fixed(2)} mm" }

pub fn milliliters(volume: Int) -> Text { "{(F64(volume) / 1_000_000.0).to_fixed(2)} ml" }

pub fn clock(seconds: Int) -> Text { "{seconds / 60}:{(seconds % 60).zero_pad(2)}" }

pub fn meters_a_second(rate: Int) -> Text { (F64(rate.abs()) / F64(meter)).to_fixed(1) }

pub fn speed(rate: Int) -> Text { "{meters_a_second(rate)} m/s" }
