// How much a board's width changes with its moisture.
import ./board { Cut }
import ./units { Millimeters, Moisture, Percent, Width }

// Wood only moves while it's drier than this.
pub type FiberSaturation = Percent where 10 <= it <= 50

// How much of its green size wood loses when it's dried completely.
pub type Shrinkage = Percent where 0 <= it <= 30

pub data Movement { fiber_saturation: FiberSaturation, radial: Shrinkage, tangential: Shrinkage }

// Returns the shrinkages that may apply across a board's width.
pub fn Movement.shrinkages(self, cut: Cut) -> List<Shrinkage> {
  match cut {
    :flat => [@tangential]
    :quarter => [@radial]
    :mixed => [@radial, @tangential]
  }
}

// The result is negative if the board shrinks. Size is taken to be linear in moisture below fiber
// saturation, as in the Wood Handbook's chapter on dimensional changes.
pub fn Movement.width_change(
  self,
  shrinkage: Shrinkage,
  width: Width,
  from: Moisture,
  to: Moisture,
) -> Millimeters {
  start = min(from.units, @fiber_saturation.units)
  end = min(to.units, @fiber_saturation.units)

  // On this scale, the green size is 1,000 times the fiber saturation.
  size = 1_000 * @fiber_saturation.units - shrinkage.units * (@fiber_saturation.units - start)
  growth = shrinkage.units * (end - start)
  width.mul_div(growth, size, :half_even) else panic("the change is less than the width")
}
