// The plan of a crypt, seen from the side. It's a row of bays, each one barrel wide, with the
// spring at the left end and the stairs just past the right end.
import ./barrel { Barrel, headroom }
import ./flood { Chamber, Flood, Height, Wall }

// The roof of every chamber.
pub const vault: Height = 39

// This many units of water cover one bay to a depth of one hand.
const units_per_bay = 10

// `level` is where the water starts, and `bays` has what starts in each bay.
pub data Room { floor: Height, level: Height, bays: List<Barrel?> }
  where floor <= level
    and floor + headroom(is_ridden: true) <= vault
    and not bays.is_empty()
    and bays.all(can_be_stocked)

fn can_be_stocked(stocked: Barrel?) -> Bool {
  if stocked is some(barrel) { not barrel.is_too_heavy_to_float() } else { true }
}

// The way through a wall, above its sill and beneath its arch. A grate only lets water through.
pub data Doorway { sill: Height, arch: Height, grate: Height? = none }

// Doorway i leads from room i to room i + 1. The door at the head of the stairs is barred when the
// water in the last room gets to `mark`.
pub data Crypt {
  rooms: List<Room>,
  doorways: List<Doorway>,
  spring: Size,  // units in each tick
  mark: Height,
  landing: Height,  // the foot of the stairs
  start: Size,      // the keeper's bay
}
  where rooms.size == doorways.size + 1
    and every i, doorway in doorways { doorway.sill >= max(rooms[i].floor, rooms[i + 1].floor) }

// A doorway is a bay too, and has the water of the chamber on its left.
pub data Bay { floor: Height, roof: Height, chamber: Size, is_doorway: Bool = false }

// Where a room begins: after the bays of the rooms before it, and a doorway for each.
spec fn Crypt.first_bay(self, room: Int) -> Int {
  require 0 <= room <= @rooms.size

  @rooms[..room].sum(each => each.bays.size + 1)
}

// Whether a bay has the stone of the room or the doorway that the plan puts at `at`.
spec fn Crypt.is_as_planned(self, at: Int, bay: Bay) -> Bool {
  if bay.chamber >= @rooms.size { return false }

  room = @rooms[bay.chamber]
  along = at - @first_bay(bay.chamber)
  if bay.is_doorway {
    along == room.bays.size
      and @doorways.get(bay.chamber) is some(doorway)
      and bay.floor == doorway.sill
      and bay.roof == doorway.arch
  } else {
    0 <= along < room.bays.size and bay.floor == room.floor and bay.roof == vault
  }
}

pub fn Crypt.bays(self) -> List<Bay> {
  claim result.size == @first_bay(@rooms.size) - 1
  claim every at, bay in result { @is_as_planned(at, bay) }

  var bays = List<Bay>()
  for chamber, room in @rooms {
    invariant bays.size == @first_bay(chamber) - Int(chamber == @rooms.size)

    bays.grow_by(room.bays.size, Bay { floor: room.floor, roof: vault, chamber })
    if @doorways.get(chamber) is some(doorway) {
      bays.push(Bay { floor: doorway.sill, roof: doorway.arch, chamber, is_doorway: true })
    }
  }

  bays
}

// Whether `stocked` is what the plan puts at `at`. Nothing starts in a doorway.
spec fn Crypt.is_stocked_as_planned(self, at: Int, stocked: Barrel?) -> Bool {
  any chamber in 0..@rooms.size {
    along = at - @first_bay(chamber)
    (along == -1 and stocked is none)
      or (0 <= along < @rooms[chamber].bays.size and stocked == @rooms[chamber].bays[along])
  }
}

// What starts in each of `bays()`.
pub fn Crypt.stock(self) -> List<Barrel?> {
  claim result.size == @first_bay(@rooms.size) - 1
  claim every at, stocked in result { @is_stocked_as_planned(at, stocked) }

  var stock = List<Barrel?>()
  for chamber, room in @rooms {
    invariant stock.size == @first_bay(chamber) - Int(chamber > 0)

    if chamber > 0 { stock.push(none) }
    stock.extend(room.bays)
  }

  stock
}

pub fn Crypt.flood(self) -> Flood {
  claim result.spring == @spring and result.chambers.size == @rooms.size

  // Each room is a chamber of its own width, filled exactly to its level.
  claim every i, room in @rooms {
    chamber = result.chambers[i]
    chamber.floor == room.floor
      and chamber.area == 10 * room.bays.size
      and chamber.water == (room.level - room.floor) * chamber.area
  }

  // The water meets the sills and the grates that are in the plan, and no others.
  claim every i, doorway in @doorways {
    result.walls[i].sill == doorway.sill and result.walls[i].grate == doorway.grate
  }

  chambers = @rooms.map(room => {
    area = room.bays.size * units_per_bay
    Chamber { floor: room.floor, area, water: (room.level - room.floor) * area }
  })

  walls = @doorways.map(doorway => Wall { sill: doorway.sill, grate: doorway.grate })
  Flood(chambers, walls, @spring)
}
