// The picture as the player sees it. scene.tests has how it's painted.
import ../app { StageNumber }
import ./player { Player, left, right }

test "the arrows look around while it's paused" {
  var player = Player(4)
  before = player.screen()
  expect player.press(right.repeat(4)) != before and player.app.game.keeper == 0
  expect player.press(left.repeat(4)) == before
}

test "the first press of an arrow moves the picture, from either end of the crypt" {
  var player = Player(4)
  left_end = player.screen()
  expect player.press(right) != left_end
  right_end = player.press(right.repeat(12))
  expect player.press(left) != right_end
}

test "an arrow moves the picture unless that end is in view, at any width" (
  number: StageNumber,
  extra_columns: u8,
  looks: [Bool; 12],
) {
  var player = Player(number), far_looker = Player(number)
  size = (80 + extra_columns % 120, 24)
  player.session.resize(size)
  far_looker.session.resize(size)
  right_end = far_looker.press(right.repeat(12))
  left_end = far_looker.press(left.repeat(12))

  var before = player.screen()
  for is_right in looks {
    after = player.press(if is_right { right } else { left })
    expect (after == before) == (before == if is_right { right_end } else { left_end })
    before = after
  }
}
