// The tables that the studio supplies, as CSV files that are read at startup.
import csv
import io
import server/config
import ./air { Destination, Room }
import ./board { Candidates, Description }
import ./movement { FiberSaturation, Movement, Shrinkage }
import ./readiness
import ./refusal { Refusal }
import ./species { Correction, Corrections, PerDegree, Species }
import ./units { Celsius, Humidity, MeterValue, Moisture, Name, Percent }

pub type Tables {
  pub readonly species: Map<Name, Species>,
  pub readonly rooms: Map<Name, Room>,
  pub readonly destinations: Map<Name, Destination>,
}

// Fails if any candidate is missing, since an answer that left one out could be too hopeful.
pub fn Tables.species_of(self, candidates: Candidates) -> List<Species> fails Refusal {
  claim succeeds == every name in candidates { @species.has(name) }
  claim if succeeds {
    result.size == candidates.size
      and every i in 0..candidates.size { @species.get(candidates[i]) == result[i] }
  }

  var found = List<Species>()
  for name in candidates { found.push(@species.get(name) else fail :no_such_species) }

  found
}

pub fn Tables.check_names_in(self, description: Description) fails Refusal {
  if not description.candidates.all(name => @species.has(name)) { fail :no_such_species }
  if not @rooms.has(description.room) { fail :no_such_room }
}

pub spec fn Tables.knows(self, description: Description) -> Bool {
  @rooms.has(description.room) and every name in description.candidates { @species.has(name) }
}

pub fn Tables.room(self, name: Name) -> Room fails Refusal {
  @rooms.get(name) else fail :no_such_room
}

// Returns the driest room, if it can dry a board enough for the destination.
pub fn Tables.best_room_for(self, destination: Destination) -> Name? {
  claim @is_best_room(result, destination.settles_at + 2)

  rooms = @rooms.entry_list()
  driest = try rooms.min_by(room => room.value.settles_at)
  if readiness.can_dry(driest.value, readiness.limit_for(destination)) { driest.key } else { none }
}

// A room that's named can dry a board, and none is drier. If none is named, no room can.
pub spec fn Tables.is_best_room(self, named: Name?, limit: Percent) -> Bool {
  if named is some(name) {
    @rooms.get(name) is some(best)
      and best.settles_at < limit
      and every _, room in @rooms { best.settles_at <= room.settles_at }
  } else {
    every _, room in @rooms { room.settles_at >= limit }
  }
}

pub fn Tables.destination(self, name: Name) -> Destination fails Refusal {
  @destinations.get(name) else fail :no_such_destination
}

pub fn Tables.check_destination(self, name: Name) fails Refusal {
  if not @destinations.has(name) { fail :no_such_destination }
}

data SpeciesRow {
  name: Name,
  percent_per_degree: PerDegree,
  fiber_saturation: FiberSaturation,
  radial: Shrinkage,
  tangential: Shrinkage,
}

SpeciesRow is csv.Csv

data CorrectionRow { species: Name, reading: MeterValue, moisture: MeterValue }
CorrectionRow is csv.Csv

data PlaceRow { name: Name, celsius: Celsius, humidity: Humidity }
PlaceRow is csv.Csv

pub fn load(folder: Path) -> Tables {
  Tables {
    species: read_species("{folder}/species.csv", "{folder}/corrections.csv"),
    rooms: read_places("{folder}/rooms.csv", settles_at => Room { settles_at }),
    destinations: read_places("{folder}/destinations.csv", settles_at => Destination {
      settles_at,
    }),
  }
}

fn read_species(file: Path, corrections_file: Path) -> Map<Name, Species> {
  correction_rows = read_rows<CorrectionRow>(corrections_file)
  var all = Map<Name, Species>()
  for row in read_rows<SpeciesRow>(file) {
    if all.has(row.name) { reject(file, "{row.name} is listed twice") }
    corrections = corrections_for(row.name, correction_rows) else reject(
      corrections_file,
      "{row.name} needs rows, with moisture that never falls as the reading rises, and no reading twice",
    )
    movement = Movement {
      fiber_saturation: row.fiber_saturation,
      radial: row.radial,
      tangential: row.tangential,
    }

    all[row.name] = Species { per_degree: row.percent_per_degree, corrections, movement }
  }

  if correction_rows.first_where(row => not all.has(row.species)) is some(stray) {
    reject(corrections_file, "{stray.species} isn't in species.csv")
  }

  all
}

fn corrections_for(name: Name, rows: [CorrectionRow]) -> Corrections? {
  own = rows.filter(row => row.species == name).sorted_by(row => row.reading)
  Corrections.of(own.map(row => Correction { reading: row.reading, moisture: row.moisture }))
}

fn read_places<Place: Plain>(file: Path, place: fn(Moisture) -> Place) -> Map<Name, Place> {
  var places = Map<Name, Place>()
  for row in read_rows<PlaceRow>(file) {
    if places.has(row.name) { reject(file, "{row.name} is listed twice") }
    places[row.name] = place(air.equilibrium_moisture(row.celsius, row.humidity))
  }

  places
}

fn read_rows<Row: csv.Csv + Owned>(file: Path) -> List<Row> {
  text = io.read_text(file) catch e { fail config.exit_error(2, "{e}") }
  csv.decode<Row>(text, ',', csv.RecordOptions { trim_cells: true }) catch e { reject(file, "{e}") }
}

fn reject(file: Path, problem: LogLine) -> never {
  fail config.exit_error(2, "{file.display()}: {problem}")
}
