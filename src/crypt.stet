// The plan of a crypt, seen from the side. It's a row of bays, each one barrel wide, with the
// spring at the left end and the stairs just past the right end.
import ./barrel { Barrel }
import ./flood { Chamber, Flood, Height, Wall }

// The roof of every chamber.
pub const vault: Height = 39

// This many units of water cover one bay to a depth of one hand.
const units_per_bay = 10

// `level` is where the water starts, and `bays` has what starts in each bay.
pub data Room { floor: Height, level: Height, bays: List<Barrel?> }
  where floor <= level and not bays.is_empty()

// The way through a wall, above its sill and beneath its arch. A grate only lets water through.
pub data Doorway { sill: Height, arch: Height, grate: Height? = none }

// Doorway i leads from room i to room i + 1. The door at the head of the stairs is barred when the
// water in the last room gets to `mark`.
pub data Crypt {
  rooms: List<Room>,
  doorways: List<Doorway>,
  spring: Size,  // units in each tick
  mark: Height,
  landing: Height,  // the foot of the stairs
  start: Size,      // the keeper's bay
} where rooms.size == doorways.size + 1

// A doorway is a bay too, and has the water of the chamber on its left.
pub data Bay { floor: Height, roof: Height, chamber: Size, is_doorway: Bool = false }

pub fn Crypt.bays(self) -> List<Bay> {
  var bays = List<Bay>()
  for chamber, room in @rooms {
    bays.grow_by(room.bays.size, Bay { floor: room.floor, roof: vault, chamber })
    if @doorways.get(chamber) is some(doorway) {
      bays.push(Bay { floor: doorway.sill, roof: doorway.arch, chamber, is_doorway: true })
    }
  }

  bays
}

// What starts in each of `bays()`.
pub fn Crypt.stock(self) -> List<Barrel?> {
  var stock = List<Barrel?>()
  for chamber, room in @rooms {
    if chamber > 0 { stock.push(none) }
    stock.extend(room.bays)
  }

  stock
}

pub fn Crypt.flood(self) -> Flood {
  chambers = @rooms.map(room => {
    area = room.bays.size * units_per_bay
    Chamber { floor: room.floor, area, water: (room.level - room.floor) * area }
  })

  walls = @doorways.map(doorway => Wall { sill: doorway.sill, grate: doorway.grate })
  Flood(chambers, walls, @spring)
}
