// What the screen says about a refused move, which barrel it points out, and when that goes.
// watcher.tests checks the words against a plain model too.
import extra/tui { Frame }
import ../crypts { stages }
import ../game { Game, Refusal, Snag, full_breath }
import ../scene
import ../walkthroughs { follow }
import ../words { explanation }
import ./player { Player, after_keys, down, left, refused_at_the_arch, refused_at_the_sill, up }

// Whether the picture has a rim around that barrel and no other, in this very frame. It's compared
// in color, since in plain characters a rim looks just like the edge of its barrel.
fn Player.shows_a_rim_on(edit self, barrel: Size?) -> Bool {
  var picture = scene.paint(@app.game, @app.motion, @app.focus, 80, 40)
  if barrel is some(barrel_index) {
    scene.point_out(edit picture, @app.motion.barrels[barrel_index])
  }

  var expected = Frame((80, 20))
  picture.show(edit expected, has_colors: true)

  @has_colors = true
  @frame().runs()[1..21] == expected.runs()
}

// The same, at the next frame in which rims show.
fn Player.points_out(edit self, barrel: Size?) -> Bool {
  while @app.motion.frame / 5 % 2 != 0 { @app.next_frame() }
  @shows_a_rim_on(barrel)
}

// The same refusal, about a given barrel, and missing by as much as anything can.
fn at_its_longest(refusal: Refusal, barrel: Size) -> Refusal {
  match refusal {
    :over | :no_barrel | :no_rope | :would_sink | :no_footing | :no_headroom => refusal
    :out_of_reach(_) => :out_of_reach(40)
    :stuck(_, snag) => :stuck(barrel, match snag {
      :rope | :end_wall => snag
      :too_shallow(_) => :too_shallow(40)
      :too_tall(_) => :too_tall(40)
      :below_landing(_) => :below_landing(40)
    })
  }
}

test "a refusal says which barrel is stuck and by how much, for three seconds" {
  var player = Player(1)
  _ = player.press("\r")
  player.wait(80)  // The water rises to the far sill.
  expect player.press("ddd").contains("The empty barrel ahead rides 1 hand too high for the arch.")
  player.wait(61)
  expect not player.screen().contains("too high")
}

test "a barrel ahead is said to need as much more water as it does" {
  var player = refused_at_the_sill()
  expect player.screen().contains("The empty barrel ahead needs the water 3 hands deeper.")
}

test "a barrel that's far too low for the stairs is said to be that far" {
  var player = Player(2)
  _ = player.press("\r")
  follow(edit player, "5ddd>>^>^>^")
  screen = player.press("d")
  expect screen.contains("Red mark: 9 hands to go")
  expect screen.contains("Your barrel floats 7 hands too low for the stairs.")
}

test "each refusal says what's in the way, and by how much" {
  game = Game(stages[0].crypt)
  cases: List<(Refusal, Str)> = [
    (:no_rope, "This barrel isn't roped."),
    (:no_footing, "There's nothing to land on, and you can't swim."),
    (:no_headroom, "There's no room for you under that arch."),
    (:out_of_reach(2), "That's 2 hands too high to hop to."),
    (:stuck(0, :end_wall), "Your barrel is against the wall."),
    (:stuck(1, :rope), "The empty barrel ahead is roped down."),
    (:stuck(0, :too_shallow(3)), "Your barrel needs the water 3 hands deeper."),
    (:stuck(2, :below_landing(1)), "The ale barrel ahead floats 1 hand too low for the stairs."),
  ]
  for (refusal, words) in cases { expect explanation(game, refusal) == words }
}

test "a refusal is worded with its own number, whatever that is and whoever's barrel it's about" {
  game = Game(stages[0].crypt)
  for count in 1..=40 {
    amount = if count == 1 { "1 hand" } else { "{count} hands" }
    expect explanation(game, :out_of_reach(count)) == "That's {amount} too high to hop to."
    for barrel_index, whose in ["Your barrel", "The empty barrel ahead", "The ale barrel ahead"] {
      cases: List<(Snag, Text)> = [
        (:too_shallow(count), "{whose} needs the water {amount} deeper."),
        (:too_tall(count), "{whose} rides {amount} too high for the arch."),
        (:below_landing(count), "{whose} floats {amount} too low for the stairs."),
      ]
      for (snag, words) in cases {
        expect explanation(game, :stuck(barrel_index, snag)) == words
      }
    }
  }
}

test "a refusal's number follows the water, down and up" {
  var at_the_sill = refused_at_the_sill(), at_the_arch = refused_at_the_arch()
  expect at_the_sill.screen_at(45).message
    == "The empty barrel ahead needs the water 3 hands deeper."
  expect at_the_sill.screen_at(55).message
    == "The empty barrel ahead needs the water 2 hands deeper."
  expect at_the_sill.screen_at(70).says_nothing()

  expect at_the_arch.screen_at(30).message == "Your barrel rides 1 hand too high for the arch."
  expect at_the_arch.screen_at(40).message == "Your barrel rides 2 hands too high for the arch."
  expect at_the_arch.screen_at(55).says_nothing()
}

test "a refusal says that the way is open once it is, and points out no barrel" {
  var player = after_keys(1, ["d", "d", "d", "d", "", "", "", "s", "s", "d"])
  for ticks in 50..56 {
    expect player.screen_at(ticks)
      .says("Your barrel rides 1 hand too high for the arch.", "W waits 1 s")
    if ticks == 50 { expect player.points_out(0) and not player.points_out(none) }
  }

  for ticks in [56, 80] {
    expect player.screen_at(ticks).says("The way is open.", "W goes now")
  }

  expect player.points_out(none) and player.screen_at(85).says_nothing()
}

test "a refusal that comes to name another barrel points that one out, and goes when it sinks" {
  var player = after_keys(0, ["d", down, "", "", "d"])
  expect player.screen().message == "The empty barrel ahead is roped down." and player.points_out(1)
  expect player.screen_at(30).message == "Your barrel needs the water 1 hand deeper."
  expect player.points_out(0)
  expect player.screen_at(49).message != "" and player.screen_at(50).says_nothing()
}

test "the rim blinks, a quarter of a second on and a quarter off, for as long as its refusal shows" {
  var player = after_keys(0, ["a"])
  for quarter in 0..12 {
    is_drawn = quarter % 2 == 0
    for _ in 0..5 {
      expect player.screen().message_row == "Your barrel is against the wall."
      expect player.shows_a_rim_on(0) == is_drawn and player.shows_a_rim_on(none) != is_drawn
      player.wait(1)
    }
  }

  player.wait(1)
  expect player.screen().says_nothing() and player.shows_a_rim_on(none)
}

test "no barrel is pointed out once the attempt is over" {
  var player = after_keys(0, [])
  while player.app.game.ending is none { _ = player.play(["af"]) }
  expect player.points_out(none)
}

test "a barrel that sinks under him isn't then said to be stuck ahead of him" {
  var player = Player(0)
  _ = player.press("\r{down}")
  player.wait(70)
  expect player.press("a").contains("Your barrel is against the wall.")
  player.wait(20)
  expect player.app.game.places[0] == :sunk(0) and not player.screen().contains("against the wall")
}

test "a refused cut's refusal goes as its barrel sinks" {
  var player = after_keys(0, [down, "", "", "", "", "", "", up])
  expect player.screen_at(44).says("This barrel isn't roped.")
  expect player.screen_at(45).says_nothing()
    and player.screen().gauge_row == "You're standing on stone."
}

test "an S that's refused leaves an open barrel to sink, and its refusal goes with the barrel" {
  var player = after_keys(0, [down])
  player.run_to(44)
  screen = player.press("s")
  expect screen.gauge_row == "Your cider barrel draws [██████·] 6 hands. STOPPER OUT! Sinks at 7."
  expect screen.message_row == "Another hand would sink this barrel."
  player.wait(1)
  expect player.screen().contains("Another hand")
  expect player.screen_at(45).gauge_row == "You're standing on stone."
  expect not player.screen().contains("Another hand")
}

test "a refusal still goes when the barrel that it first named sinks, though the way had opened" {
  var player = after_keys(2, ["d", down, "d", "", "d"])
  expect player.screen().message == "Your barrel rides 1 hand too high for the arch."
  expect player.screen_at(49).message == "The way is open." and player.screen_at(50).says_nothing()
}

test "a refusal that names no barrel stays when his sinks" {
  var player = after_keys(0, [down, "", "", "", "", "", "", left])
  expect player.screen_at(45).message == "There's nothing to land on, and you can't swim."
  expect player.screen().gauge_row == "You're standing on stone."
}

test "a refusal is given in full while he's short of breath, at 80 columns" {
  var player = Player(2)
  _ = player.press("\r")
  follow(edit player, "5ddd>>^>>^<")
  while player.app.game.breath == full_breath { player.app.next_frame() }
  screen = player.press("{up}d")
  expect screen.contains("Breath oooooooooo The empty barrel ahead") and screen.contains("stairs.")
}

test "any refusal fits in 80 columns beside the breath gauge" (refusal: Refusal) {
  game = Game(stages[4].crypt)  // It has every cargo.
  for barrel in 0..game.barrels.size {
    expect "Breath oooooooooo {explanation(game, at_its_longest(refusal, barrel))}".char_count()
      <= 80
  }
}
