// Where each dropped product's shoppers end up: the chain's chances of absorption.
import ./chain { leave_position }
import ./chances { unless_negligible }
import ./matrix { Matrix }

pub type Destinations { shares: Matrix, position_of: List<Size>, first_dropped: Size }

// Takes the chain's upper factor, in which a dropped product's row says where its shoppers went
// when it was dropped. Some went to products that were dropped later, whose rows come before its
// own. Back substitution follows them to the end, in place and a block of rows at a time.
pub fn Destinations.solve(
  take factor: Matrix,
  take position_of: List<Size>,
  first_dropped: Size,
  block_size: Size,
) -> Destinations {
  require block_size > 0

  var shares = factor
  states = position_of.size + 1
  for start in first_dropped..states by block_size {
    end = min(start + block_size, states)
    for row in start..end {
      var endings = copy shares.row(row)[..first_dropped]
      shares.sum_rows(start, shares.row(row)[start..row], edit endings)
      for edit share in endings { share = unless_negligible(share) }
      shares.row(row)[..first_dropped].copy_from(endings)
    }

    depth = end - start
    left = matrix.left_factor(states - end, depth, (i, j) => shares.row(end + i)[start + j])
    right = matrix.right_factor(depth, first_dropped, (i, j) => shares.row(start + i)[j])
    shares.add_product(end, left, right)
  }

  Destinations { shares, position_of, first_dropped }
}

// The share of a dropped product's shoppers who buy a kept one.
pub fn Destinations.buying(self, dropped: Size, kept: Size) -> F64 {
  @endings(dropped)[@position_of[kept]]
}

// The share of a dropped product's shoppers who buy nothing. It's solved for like the others, and
// isn't just what they leave over, so that adding them all up is a real check.
pub fn Destinations.leaving(self, dropped: Size) -> F64 { @endings(dropped)[leave_position] }

fn Destinations.endings(self, dropped: Size) -> [F64] {
  position = @position_of[dropped]
  if position < @first_dropped { panic("that product wasn't dropped") }
  @shares.row(position)[..@first_dropped]
}
