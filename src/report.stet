// What the server tells a meter about one reading.
import ./board { Reading }
import ./span { Span }
import ./species { Species }
import ./units { Moisture }

pub data Report {
  readings: Size,  // How many the board has had.
  moisture: Span<Moisture>,
}

// `history` has all of the board's readings, including this one.
pub fn of(reading: Reading, history: [Reading], candidates: [Species]) -> Report {
  require not candidates.is_empty()

  // The range covers every candidate.
  claim every species in candidates {
    result.moisture.covers(species.moisture(reading.value, reading.temperature))
  }

  moistures = candidates.map(species => species.moisture(reading.value, reading.temperature))
  Report { readings: history.size, moisture: span.covering(moistures) }
}
