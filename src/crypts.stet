// The crypts that the player goes through, in order. walkthroughs.tests has a way out of each.
import ./barrel { Barrel, Cargo }
import ./crypt { Crypt, Doorway, Room }
import ./flood { Height }

// `par` is a number of barrels that can be brought out.
pub data Stage { name: Text, briefing: Text, par: Size, crypt: Crypt }

pub const stages: List<Stage> = [buttery(), low_arch(), well(), narrow_door(), ossuary()]

fn loose(cargo: Cargo) -> Barrel? { Barrel(cargo) }
fn roped(cargo: Cargo, length: Height) -> Barrel? { Barrel(cargo, rope: length) }

fn buttery() -> Stage {
  crypt = Crypt {
    rooms: [
      Room { floor: 2, level: 7, bays: [loose(:cider), none, roped(:empty, 4), none, none] },
      Room { floor: 4, level: 4, bays: [none, loose(:ale), none] },
    ],
    doorways: [Doorway { sill: 10, arch: 31 }],
    spring: 2,
    mark: 22,
    landing: 22,
    start: 0,
  }

  briefing = "Hop to the roped barrel and cut it free. Then hop back, and paddle the whole line "
    + "over the sill to the stairs, before the water gets to the red mark."
  Stage { name: "The Buttery", briefing, par: 3, crypt }
}

fn low_arch() -> Stage {
  crypt = Crypt {
    rooms: [
      Room { floor: 2, level: 11, bays: [loose(:empty), loose(:empty), none, loose(:cider)] },
      Room { floor: 2, level: 11, bays: [none, none, none] },
      Room { floor: 1, level: 1, bays: [none, none, none, none] },
    ],
    doorways: [Doorway { sill: 3, arch: 17 }, Doorway { sill: 12, arch: 32 }],
    spring: 2,
    mark: 22,
    landing: 23,
    start: 0,
  }

  briefing = "Light barrels ride too high for this arch. Press S to let a hand of water into "
    + "yours, and it plugs itself. The water holds still while the far chamber fills."
  Stage { name: "The Low Arch", briefing, par: 3, crypt }
}

fn well() -> Stage {
  crypt = Crypt {
    rooms: [
      Room { floor: 3, level: 5, bays: [none, none, none] },
      Room { floor: 4, level: 14, bays: [loose(:cider), none, loose(:wine)] },
      Room {
        floor: 1,
        level: 14,
        bays: [none, roped(:cider, 4), none, roped(:empty, 1), roped(:empty, 2)],
      },
    ],
    doorways: [Doorway { sill: 23, arch: 34 }, Doorway { sill: 4, arch: 17 }],
    spring: 3,
    mark: 22,
    landing: 26,
    start: 4,
  }

  briefing = "A barrel that's low enough for this arch will never rise to those stairs. Fresh ones "
    + "are roped at the bottom of the well. Take a deep breath."
  Stage { name: "The Well", briefing, par: 3, crypt }
}

fn narrow_door() -> Stage {
  crypt = Crypt {
    rooms: [
      Room {
        floor: 2,
        level: 6,
        bays: [roped(:empty, 3), none, loose(:cider), loose(:ale), none, loose(:wine)],
      },
      Room { floor: 1, level: 1, bays: [none, roped(:ale, 2), none, none, none] },
      Room { floor: 7, level: 7, bays: [none, loose(:empty), none] },
    ],
    doorways: [Doorway { sill: 11, arch: 22, grate: 5 }, Doorway { sill: 17, arch: 36 }],
    spring: 3,
    mark: 25,
    landing: 26,
    start: 2,
  }

  briefing = "Heavy barrels ground on this sill until light ones are too tall for its arch. And "
    + "the grate is already letting water into the next chamber."
  Stage { name: "The Narrow Door", briefing, par: 6, crypt }
}

fn ossuary() -> Stage {
  crypt = Crypt {
    rooms: [
      Room { floor: 3, level: 7, bays: [loose(:empty), roped(:ale, 2), none, loose(:empty)] },
      Room { floor: 1, level: 2, bays: [none, roped(:cider, 1), none, none] },
      Room { floor: 2, level: 2, bays: [none, none, none, none, none, loose(:wine)] },
      Room { floor: 1, level: 1, bays: [none, roped(:empty, 3), none, none, roped(:ale, 6), none] },
    ],
    doorways: [
      Doorway { sill: 9, arch: 27 },
      Doorway { sill: 5, arch: 17 },
      Doorway { sill: 13, arch: 27, grate: 10 },
    ],
    spring: 4,
    mark: 24,
    landing: 25,
    start: 0,
  }

  briefing =
    "A sill, then an arch, then a sill again. Every drop that gets a barrel under the arch "
      + "has to be floated over what comes after it."
  Stage { name: "The Ossuary", briefing, par: 7, crypt }
}
