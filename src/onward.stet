// What a stocked product's shoppers would earn elsewhere, kept up to date without reading its row.
import math

// A running sum is trusted until it falls to this fraction of its peak, which loses four bits.
const min_fraction_of_peak = 1.0 / 16.0

// Sums over the other states that a shopper who misses the product may reach next.
pub type Onward {
  chance: F64,
  margin: F64,     // of each chance times its margin
  magnitude: F64,  // the same without signs, which shows how large the rounding in `margin` can be
  peak_chance: F64,
  peak_magnitude: F64,
}

pub simd fn Onward.of(chances: [F64], margins: [F64]) -> Onward {
  require chances.size == margins.size

  chance = math.sum(chances)
  margin = math.dot(chances, margins)
  magnitude = math.sum_of_pairs(chances, margins, (share, earned) => share * earned.abs())
  Onward { chance, margin, magnitude, peak_chance: chance, peak_magnitude: magnitude }
}

pub fn Onward.mean_margin(self) -> F64 { @margin / @chance }

// Allows for another product's drop. A share `arrival` of this product's shoppers would have bought
// that one. Now they go on as `beyond` says, which brings a share `back` of them back here.
pub fn Onward.bypass(
  edit self,
  arrival: F64,
  dropped_margin: F64,
  beyond: Onward,
  back: F64,
  own_margin: F64,
) {
  @chance -= arrival * back
  @margin += arrival * (beyond.margin - back * own_margin - dropped_margin)
  @magnitude += arrival * (beyond.magnitude - back * own_margin.abs() - dropped_margin.abs())
  if @magnitude > @peak_magnitude { @peak_magnitude = @magnitude }
}

// `bypass` subtracts, so once a sum has mostly canceled it has to be taken from the row again.
pub fn Onward.has_lost_precision(self) -> Bool {
  @chance < @peak_chance * min_fraction_of_peak
    or @magnitude < @peak_magnitude * min_fraction_of_peak
}
