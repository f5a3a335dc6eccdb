// What the server tells a meter about one reading.
import ./board { Board, Reading }
import ./span { Span }
import ./species { Species }
import ./units { Millimeters, Moisture }

// All that's known about a board, with its names looked up in the tables.
pub data Facts {
  board: Board,
  history: List<Reading>,
  candidates: List<Species>,
  destination: Moisture,  // What wood settles at there.
} where not candidates.is_empty()

pub data Report {
  readings: Size,  // How many the board has had.
  moisture: Span<Moisture>,
  width_change: Span<Millimeters>,  // From this reading until it has settled at its destination.
}

// The reading has to be in the history already.
pub fn of(reading: Reading, facts: Facts) -> Report {
  // The ranges cover every candidate.
  claim every species in facts.candidates {
    result.moisture.covers(species.moisture(reading.value, reading.temperature))
  }

  claim every species in facts.candidates {
    every change in width_changes(species, reading, facts) { result.width_change.covers(change) }
  }

  moistures = facts.candidates.map(species => species.moisture(reading.value, reading.temperature))
  changes = facts.candidates.flat_map(species => width_changes(species, reading, facts))
  Report {
    readings: facts.history.size,
    moisture: span.covering(moistures),
    width_change: span.covering(changes),
  }
}

// There's one for each way in which the board's rings may lie.
fn width_changes(species: Species, reading: Reading, facts: Facts) -> List<Millimeters> {
  description = facts.board.description
  moisture = species.moisture(reading.value, reading.temperature)
  species.movement.shrinkages(description.cut).map(shrinkage => {
    species.movement.width_change(shrinkage, description.width, moisture, facts.destination)
  })
}
