// The lowest and highest of some readings.

pub data Range { lowest: Int, highest: Int }

pub fn Range.of(reading: Int) -> Range { Range { lowest: reading, highest: reading } }

pub fn Range.joined(self, other: Range) -> Range {
  Range { lowest: min(@lowest, other.lowest), highest: max(@highest, other.highest) }
}

// Whether a figure is no more than the tolerance outside. The ends are rounded to F64s, as the
// figure was, or a fleet that all had one huge reading couldn't settle on it.
pub fn Range.admits(self, figure: F64, tolerance: F64) -> Bool {
  F64(@lowest) - figure <= tolerance and figure - F64(@highest) <= tolerance
}
