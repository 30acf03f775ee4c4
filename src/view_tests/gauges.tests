// The gauges of his barrel and his breath, and the header's count to the red mark.
import extra/tui { Style }
import ../barrel { Barrel, Cargo }
import ../crypt { Crypt, Room }
import ../flood { Height }
import ../game { Game }
import ../words { underfoot }
import ./player { Player, after_keys, down, refused_at_the_sill, right }

test "the gauge shows the water that his barrel has taken on" {
  var player = Player(1)
  _ = player.press("\r{down}")
  player.wait(32)
  expect player.press(down).contains("Your empty barrel draws [███····] 3 hands. Plugged.")
}

test "the gauge counts up to its last warning, and then he's standing on stone" {
  var player = refused_at_the_sill(), lines = List<Text>()
  _ = player.press(down)
  for _ in 0..90 {
    lines.push(player.screen().gauge_row)
    player.wait(1)
  }

  lines.dedup()
  gauges = ["[██·····] 2", "[███····] 3", "[████···] 4", "[█████··] 5", "[██████·] 6"]
  expect lines
    == gauges[..].map(gauge => "Your cider barrel draws {gauge} hands. STOPPER OUT! Sinks at 7.")
      + ["You're standing on stone."]
}

test "the gauge shows what any barrel draws, at every unit until it sinks" {
  (cargo, draft) = each((Cargo.empty, 1), (Cargo.cider, 2), (Cargo.ale, 3), (Cargo.wine, 4))
  bays: List<Barrel?> = [Barrel(cargo, rope: each(none, Height(12))), none]
  rooms: List<Room> = [Room { floor: 0, level: each(Height(10), Height(20)), bays }]
  var game = Game(Crypt { rooms, doorways: [], spring: 0, mark: 30, landing: 30, start: 0 })
  game.act(:stopper)
  for units in 0..8 * (7 - draft) {
    drawn = draft + units / 8
    gauge = "draws [{"█".repeat(drawn)}{"·".repeat(7 - drawn)}] {drawn} hand"
    for stopper in ["STOPPER OUT", "Plugged"] {
      expect underfoot(game).contains(gauge) and underfoot(game).contains(stopper)
      game.act(:stopper)
    }

    game.tick()
  }

  expect underfoot(game) == "You're standing on stone."
}

test "an open barrel that's roped says so in full, at 80 columns" {
  var player = Player(0)
  _ = player.press("\r{right}{down}")
  player.wait(20)
  expect player.screen().contains("at 7. Roped down.")
}

test "the line about his barrel fits in 80 columns, whatever the barrel" {
  bays: List<Barrel?> = [Barrel(each(Cargo.all), rope: each(none, Height(20)))]
  rooms: List<Room> = [Room { floor: 0, level: 20, bays }]
  var game = Game(Crypt { rooms, doorways: [], spring: 0, mark: 30, landing: 30, start: 0 })
  game.act(:stopper)
  while game.barrel_in(game.keeper) is not none {
    var filling = copy game
    _ = filling.act(:fill) catch _ {}
    expect underfoot(filling).char_count() <= 80
    for _ in ["open", "plugged"] {
      expect underfoot(game).char_count() <= 80
      game.act(:stopper)
    }

    game.tick()
  }
}

test "the breath gauge has a bubble for each 6 ticks that he has left, down to the last" {
  var player = Player(2)
  _ = player.press("\r{down}")
  while player.app.game.ending is none {
    breath = player.app.game.breath
    expect player.screen().message_row
      == if breath == 60 { "" } else { "Breath {"o".repeat((breath + 5) / 6)}" }
    player.wait(2)
  }

  expect player.app.game.ending == :drowned
}

test "the header counts down by the water in the last chamber" {
  var player = Player(0)  // The first chamber starts at 7 hands, the last at 4, and the mark is 22.
  _ = player.press("\r")
  player.wait(100)
  expect player.screen().contains("Red mark: 18 hands to go")
}

test "the header counts every hand down to the red mark" {
  var player = Player(0), last_count = 19  // The last chamber starts at 4, and the mark is 22.
  _ = player.press("\rf")
  while player.app.game.ending is none {
    player.app.next_frame()
    count = 22 - player.app.game.flood.chambers[1].level()
    if count == last_count { continue }
    expect count == last_count - 1 and player.screen().contains("Red mark: {count} hand")
    last_count = count
  }

  expect last_count == 0
}

test "the red mark's count is in the ordinary style down to 3 hands, and then in bold red" {
  var player = after_keys(0, ["f"])
  for count in reverse 0..=18 {
    while player.app.game.flood.chambers[1].level() < 22 - count { player.run_for(1) }
    words = "Red mark: {count.with_noun("hand", "hands")} to go"
    style = player.frame().runs()[0].first_where(run => run.text.contains(words))?.style
    expect style == if count >= 3 { Style {} } else { Style { color: :red, bold: true } }
  }
}
