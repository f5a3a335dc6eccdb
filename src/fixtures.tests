// What the unit tests share.
import ./air { Destination, Room }
import ./board { Board, Description, Reading }
import ./movement { Movement }
import ./report { Facts }
import ./species { Correction, Species }
import ./units { MeterValue, Moisture, Percent }

// This species is just as wet as it reads, or that many points wetter.
pub fn plain_species(wetter_by: Percent = 0) -> Species {
  Species {
    per_degree: 0,
    corrections: [Correction { reading: 4, moisture: MeterValue(wetter_by + 4) }],
    movement: Movement { fiber_saturation: 30, radial: 4, tangential: 8 },
  }
}

// The board is just as wet as it reads, and the limit is 8.
pub fn facts_of(
  history: [Reading],
  moved_at: Moment? = none,
  room_settles_at: Moisture = 6,
) -> Facts {
  description = Description {
    at: moved_at else Moment.epoch(),
    candidates: ["wood"],
    width: 200,
    cut: :flat,
    room: "room",
  }

  Facts {
    board: Board { description, moved_at },
    history: copy history,
    is_full: false,
    candidates: [plain_species()],
    room: Room { settles_at: room_settles_at },
    destination: Destination { settles_at: 6 },
    best_room: none,
  }
}
