// How much a board's width changes with its moisture.
import ./board { Cut }
import ./units { Millimeters, Moisture, Percent, Width }

// Wood only moves while it's drier than this.
pub type FiberSaturation = Percent where 10 <= it <= 50

// How much of its green size wood loses when it's dried completely.
pub type Shrinkage = Percent where 0 <= it <= 30

pub data Movement { fiber_saturation: FiberSaturation, radial: Shrinkage, tangential: Shrinkage }

// Returns the shrinkages that may apply across a board's width.
pub fn Movement.shrinkages(self, cut: Cut) -> List<Shrinkage> {
  match cut {
    :flat => [@tangential]
    :quarter => [@radial]
    :mixed => [@radial, @tangential]
  }
}

// The result is negative if the board shrinks. Size is taken to be linear in moisture below fiber
// saturation, as in the Wood Handbook's chapter on dimensional changes.
pub fn Movement.width_change(
  self,
  shrinkage: Shrinkage,
  width: Width,
  from: Moisture,
  to: Moisture,
) -> Millimeters {
  // To the nearest tenth of a millimeter, the width changes in the same ratio as the wood's size.
  claim {
    was = @size_at(shrinkage, from)
    2 * ((width.units + result.units) * was - width.units * @size_at(shrinkage, to)).abs() <= was
  }

  start = min(from.units, @fiber_saturation.units)
  end = min(to.units, @fiber_saturation.units)

  // On this scale, the green size is 1,000 times the fiber saturation.
  size = 1_000 * @fiber_saturation.units - shrinkage.units * (@fiber_saturation.units - start)
  growth = shrinkage.units * (end - start)
  width.mul_div(growth, size, :half_even) else panic("the change is less than the width")
}

// Green wood has its whole size, and oven-dry wood has lost `shrinkage` percent of that.
spec fn Movement.size_at(self, shrinkage: Shrinkage, moisture: Moisture) -> Int {
  green = 1_000 * @fiber_saturation.units
  green - shrinkage.units * max(@fiber_saturation.units - moisture.units, 0)
}

// A board that starts wetter shrinks at least as much, or swells no more.
pub proof fn wetter_never_ends_wider(
  movement: Movement,
  shrinkage: Shrinkage,
  width: Width,
  low: Moisture,
  high: Moisture,
  to: Moisture,
) {
  require low <= high
  claim movement.width_change(shrinkage, width, high, to)
    <= movement.width_change(shrinkage, width, low, to)

  small = movement.size_at(shrinkage, low)
  large = movement.size_at(shrinkage, high)
  if small < large {
    nearest_quotient_falls(
      width.units * movement.size_at(shrinkage, to),
      small,
      large,
      width.units + movement.width_change(shrinkage, width, low, to).units,
      width.units + movement.width_change(shrinkage, width, high, to).units,
    )
  }
}

// Dividing by more never gives more, even when both quotients are rounded.
proof fn nearest_quotient_falls(total: Int, small: Int, large: Int, by_small: Int, by_large: Int) {
  require 0 < total, 0 < small < large
  require 2 * (by_small * small - total).abs() <= small
  require 2 * (by_large * large - total).abs() <= large
  claim by_large <= by_small
}
