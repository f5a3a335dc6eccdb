// One species, and how a meter's reading is corrected for it.
import ./movement { Movement }
import ./units { Celsius, MeterValue, Moisture, Percent }

// A species' corrections are for wood at this temperature.
const table_temperature: Celsius = 20

// How much higher a meter reads for each degree warmer, as a percentage of the reading.
pub type Hundredths = Decimal(2)
pub type PerDegree = Hundredths where 0 <= it <= 1.5

// The true moisture of wood at which the meter shows `reading`.
pub data Correction { reading: MeterValue, moisture: MeterValue }

pub type Corrections = List<Correction> where is_rising(it)

fn is_rising(rows: [Correction]) -> Bool {
  rows.size >= 1 and every j in 0..rows.size {
    every i in 0..j {
      rows[i].reading < rows[j].reading and rows[i].moisture <= rows[j].moisture
    }
  }
}

pub data Species { per_degree: PerDegree, corrections: Corrections, movement: Movement }

pub fn Species.moisture(self, value: MeterValue, temperature: Celsius) -> Moisture {
  // At the table's temperature, a reading that's in the table gets just its row's moisture.
  claim every row in @corrections {
    if temperature == 20 and value == row.reading { result == row.moisture }
  }

  look_up(@corrections, at_table_temperature(value, temperature, @per_degree))
}

// A higher reading never makes a board look drier.
pub proof fn higher_is_never_drier(
  species: Species,
  low: MeterValue,
  high: MeterValue,
  temperature: Celsius,
) {
  require low <= high
  claim species.moisture(low, temperature) <= species.moisture(high, temperature)

  look_up_never_falls(
    species.corrections,
    at_table_temperature(low, temperature, species.per_degree),
    at_table_temperature(high, temperature, species.per_degree),
  )
}

// Warm wood conducts better, so it reads wetter than it is.
fn at_table_temperature(value: MeterValue, temperature: Celsius, per_degree: PerDegree) -> Percent {
  one = 100_000  // Tenths of a degree, times hundredths of a percent.
  factor = one + per_degree.units * (temperature - table_temperature).units
  Percent.units((value.units * one + factor / 2) / factor)
}

// A reading outside the table is corrected too, since a board's history mustn't miss its wettest
// ones. Below the first row the line runs to zero, and above the last it keeps that row's offset.
fn look_up(rows: Corrections, reading: Percent) -> Moisture {
  index = rows.find_where(row => reading <= row.reading) else {
    last = rows[rows.size - 1]
    return Moisture(last.moisture + (reading - last.reading))
  }

  above = rows[index]
  if index == 0 {
    return Moisture(share(above.moisture, reading, above.reading))
  }

  below = rows[index - 1]
  rise =
    share(above.moisture - below.moisture, reading - below.reading, above.reading - below.reading)
  Moisture(below.moisture + rise)
}

proof fn look_up_never_falls(rows: Corrections, low: Percent, high: Percent) {
  require 0 <= low <= high <= 200
  claim look_up(rows, low) <= look_up(rows, high)

  // Unless a row lies between the two readings, they're on the same line.
  low_index = rows.find_where(row => low <= row.reading) else return
  row = rows[low_index]
  if high <= row.reading {
    if low_index == 0 {
      share_never_falls(row.moisture, low, high, row.reading)
    } else {
      // Here that line starts at the row below, and not at zero.
      below = rows[low_index - 1]
      share_never_falls(
        row.moisture - below.moisture,
        low - below.reading,
        high - below.reading,
        row.reading - below.reading,
      )
    }
  }
}

// Returns amount × part / whole, to the nearest tenth.
fn share(amount: Percent, part: Percent, whole: Percent) -> Percent {
  claim if 0 <= amount and 0 <= part <= whole { 0 <= result <= amount }

  Percent.units((amount.units * part.units + whole.units / 2) / whole.units)
}

proof fn share_never_falls(amount: Percent, low: Percent, high: Percent, whole: Percent) {
  require 0 <= amount <= 100, 0 <= low <= high <= whole, 0 < whole <= 100
  claim share(amount, low, whole) <= share(amount, high, whole)
}
