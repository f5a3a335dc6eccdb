// The tables that the studio supplies, as CSV files that are read at startup.
import csv
import io
import server/config
import ./air
import ./refusal { Refusal }
import ./units { Celsius, Humidity, Moisture, Name }

// A place is known by the moisture at which wood settles there.
pub type Tables { rooms: Map<Name, Moisture>, destinations: Map<Name, Moisture> }

pub fn Tables.room(self, name: Name) -> Moisture fails Refusal {
  @rooms.get(name) else fail :no_such_room
}

data PlaceRow { name: Name, celsius: Celsius, humidity: Humidity }
PlaceRow is csv.Csv

pub fn load(folder: Path) -> Tables {
  Tables {
    rooms: read_places("{folder}/rooms.csv"),
    destinations: read_places("{folder}/destinations.csv"),
  }
}

fn read_places(file: Path) -> Map<Name, Moisture> {
  var places = Map<Name, Moisture>()
  for row in read_rows<PlaceRow>(file) {
    if places.has(row.name) { reject(file, "{row.name} is listed twice") }
    places[row.name] = air.equilibrium_moisture(row.celsius, row.humidity)
  }

  places
}

fn read_rows<Row: csv.Csv + Owned>(file: Path) -> List<Row> {
  text = io.read_text(file) catch e { reject(file, "{e}") }
  csv.decode<Row>(text, ',', csv.RecordOptions { trim_cells: true }) catch e { reject(file, "{e}") }
}

fn reject(file: Path, problem: LogLine) -> never {
  fail config.exit_error(2, "{file.display()}: {problem}")
}
