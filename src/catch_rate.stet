// The arithmetic of catch per trap-night.
import time { Date }

// How many insects of one species a check found.
pub type Count = Int where 0 <= it <= 1_000_000

// How long a trap had been catching when it was checked. No two dates are further apart than this.
pub type Nights = Int where 1 <= it <= 7_000_000

// Insects per trap-night, as a catch or as a threshold.
pub type Thousandths = Decimal(3)
pub type Rate = Thousandths where 0 <= it <= 1_000_000

// Returns none unless at least one night lies between the two dates.
pub fn nights_between(earlier: Date, later: Date) -> Nights? {
  claim (result is not none) == (earlier.day_number() < later.day_number())
  claim if result is some(nights) { earlier.day_number() + nights == later.day_number() }

  Nights.of(time.days_between(earlier, later))
}

// This is rounded, so it's only for showing. `is_over` compares the exact catch.
pub fn per_trap_night(count: Count, nights: Nights) -> Rate {
  // It's within half a thousandth of count / nights.
  claim -nights <= 2 * (result.units * nights - count * 1000) <= nights

  Thousandths.units(count * 1000).div(nights, :half_up)
}

// A catch that equals the threshold isn't over it.
pub fn is_over(count: Count, nights: Nights, threshold: Rate) -> Bool {
  claim result == (count * 1000 > threshold.units * nights)

  // An empty trap is never a reason to spray.
  claim if count == 0 { not result }

  // Nobody is shown a catch above the threshold that doesn't count, or one below it that does.
  claim if per_trap_night(count, nights) > threshold { result }
  claim if per_trap_night(count, nights) < threshold { not result }

  Thousandths.units(count * 1000) > threshold * nights
}
