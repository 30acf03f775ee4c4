// The picture as the player sees it. scene.tests has how it's painted.
import extra/tui { Color, Style }
import ../app { StageIndex }
import ./player { Player, after_keys, down, left, right }

const lit = Color.rgb(0xff, 0xc8, 0x60)
const shut = Color.rgb(0x54, 0x34, 0x1c)

// Presses a key in The Buttery, in color and on a screen that's wide enough to show its door.
fn in_sight_of_the_door(key: Str) -> Player {
  var player = Player { ..after_keys(0, [key]), has_colors: true }
  player.session.resize((100, 24))
  player
}

// On that screen, the door is 6 cells wide and 4 tall.
fn Player.has_a_door_in(edit self, color: Color) -> Bool {
  @frame().runs()[4..8].all(row => {
    styles = row.flat_map(run => List.filled(run.text.char_count(), run.style))
    styles[87..93].all(style => style == Style { color, background: color })
  })
}

test "the arrows look around while it's paused" {
  var player = Player(4)
  before = player.screen()
  expect player.press(right.repeat(4)) != before and player.app.game.keeper == 0
  expect player.press(left.repeat(4)) == before
}

test "the first press of an arrow moves the picture, from either end of the crypt" {
  var player = Player(4)
  left_end = player.screen()
  expect player.press(right) != left_end
  right_end = player.press(right.repeat(12))
  expect player.press(left) != right_end
}

test "an arrow moves the picture unless that end is in view, at any width" (
  stage_index: StageIndex,
  extra_columns: u8,
  looks: [Bool; 12],
) {
  var player = Player(stage_index), far_looker = Player(stage_index)
  size = (80 + extra_columns % 120, 24)
  player.session.resize(size)
  far_looker.session.resize(size)
  right_end = far_looker.press(right.repeat(12))
  left_end = far_looker.press(left.repeat(12))

  var before = player.screen()
  for is_right in looks {
    after = player.press(if is_right { right } else { left })
    expect (after == before) == (before == if is_right { right_end } else { left_end })
    before = after
  }
}

test "the door is lit until the water gets to the red mark, and is then drawn shut" {
  var player = in_sight_of_the_door("f")
  while not player.screen().header.contains("Red mark: 0 hands to go") {
    expect player.has_a_door_in(lit)
    player.run_for(1)
  }

  expect player.app.game.ending == :barred_in and player.has_a_door_in(shut)
}

test "the door is still lit once he has drowned" {
  var player = in_sight_of_the_door(down)
  player.run_to_the_end()
  player.wait(20)
  expect player.app.game.ending == :drowned and player.has_a_door_in(lit)
}
