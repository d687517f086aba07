// What a stocked product's shoppers would earn elsewhere, kept up to date without reading its row.
import math
import ./matrix { lanes }

// A running sum is trusted until it falls to this fraction of its peak, which loses four bits.
const min_fraction_of_peak = 1.0 / 16.0

// A sum that has fallen further is still wrong by far less than this fraction of its peak.
const max_error_of_peak = 1e-12

// Sums over some of the states that a shopper may reach next.
pub data Sums {
  chance: F64 = 0.0,
  margin: F64 = 0.0,     // of each chance times its margin
  magnitude: F64 = 0.0,  // the same without signs, which shows how large the rounding can be
}

// The sums over one state that's sure to be reached.
pub fn Sums.of_margin(margin: F64) -> Sums { Sums { chance: 1.0, margin, magnitude: margin.abs() } }

pub inline fn Sums.add(edit self, weight: F64, other: Sums) {
  @chance += weight * other.chance
  @margin += weight * other.margin
  @magnitude += weight * other.magnitude
}

// What each of a row's cells adds to the sums. It's zero until it's set.
pub type Weights { chance: List<F64>, margin: List<F64>, magnitude: List<F64> }

pub fn Weights.new(width: Size) -> Weights {
  zeros = matrix.zero_row(width)
  Weights { chance: zeros, margin: zeros, magnitude: zeros }
}

pub fn Weights.set(edit self, column: Size, weight: Sums) {
  @chance[column] = weight.chance
  @margin[column] = weight.margin
  @magnitude[column] = weight.magnitude
}

pub simd fn Weights.sums(self, row: [F64]) -> Sums {
  size = @chance.size
  (cells, margins, magnitudes) = (row[..size], @margin[..size], @magnitude[..size])
  var chance = [0.0; lanes], margin = [0.0; lanes], magnitude = [0.0; lanes]
  for at in 0..size - (lanes - 1) by lanes {
    for k in 0..lanes {
      chance[k] = cells[at + k].mul_add(@chance[at + k], chance[k])
      margin[k] = cells[at + k].mul_add(margins[at + k], margin[k])
      magnitude[k] = cells[at + k].mul_add(magnitudes[at + k], magnitude[k])
    }
  }

  Sums { chance: math.sum(chance), margin: math.sum(margin), magnitude: math.sum(magnitude) }
}

// The sums over the other states that a shopper who misses the product may reach next.
pub data Onward { sums: Sums, peak_chance: F64, peak_magnitude: F64 }

pub fn Onward.of(sums: Sums) -> Onward {
  Onward { sums, peak_chance: sums.chance, peak_magnitude: sums.magnitude }
}

// Adds what a drop does to the sums.
pub inline fn Onward.add(edit self, weight: F64, change: Sums) {
  @sums.add(weight, change)
  if @sums.magnitude > @peak_magnitude { @peak_magnitude = @sums.magnitude }
}

pub fn Onward.mean_margin(self) -> F64 { @sums.margin / @sums.chance }

// A change may subtract, so once a sum has mostly canceled it has to be taken from the row again.
pub fn Onward.has_lost_precision(self) -> Bool { @has_lost_chance() or @has_lost_margin() }

// The mean margin, or if that's in doubt, the most that it can be.
pub inline fn Onward.highest_mean(self) -> F64 {
  error = if @has_lost_margin() { max_error_of_peak * @peak_magnitude } else { 0.0 }
  mean = (@sums.margin + error) / @sums.chance
  if @has_lost_chance() { F64.infinity() } else { mean }
}

fn Onward.has_lost_chance(self) -> Bool { @sums.chance < @peak_chance * min_fraction_of_peak }

fn Onward.has_lost_margin(self) -> Bool { @sums.magnitude < @peak_magnitude * min_fraction_of_peak }
