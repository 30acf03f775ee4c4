// A plan that other modules' tests start from.

// One room of still water, 15 hands deep, with the keeper in its first bay.
pub fn pool(take bays: List<Barrel?>) -> Crypt {
  rooms: List<Room> = [Room { floor: 0, level: 15, bays }]
  Crypt { rooms, doorways: [], spring: 0, mark: 25, landing: 28, start: 0 }
}
