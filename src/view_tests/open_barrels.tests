// The hole and the spray that show a barrel to be open. These are all in The Buttery, where he
// starts on the cider barrel. scene.tests checks the same rule in any crypt.
import extra/tui { Color }
import ../scene { left_edge }
import ./player { Player, after_keys, down, right }

// The barrels, from the left.
const cider = 0
const roped = 1
const ale = 2

const hole_color = Color.rgb(0x17, 0x13, 0x0f)
const spray_color = Color.rgb(0xa8, 0xdc, 0xf0)

fn in_color(keys: [Str]) -> Player { Player { ..after_keys(0, keys), has_colors: true } }

// The screen's row for a height, and its column for a pixel, while the crypt's left end is in view.
fn row_of(y: Int) -> Int { 1 + (39 - y) / 2 }
fn column_of(x: Int) -> Int { x - left_edge }

// How many pixels have a color, across a barrel's width and at these heights from its base.
fn Player.count_pixels(edit self, barrel_index: Size, heights: [Int], color: Color) -> Int {
  spot = @app.motion.barrels[barrel_index]
  rows = @frame().runs()
  heights.sum(height => {
    y = spot.y + height
    styles = rows[row_of(y)].flat_map(run => List.filled(run.text.char_count(), run.style))
    styles[column_of(spot.x)..column_of(spot.x + 6)].count(
      style => color == if y % 2 == 0 { style.background } else { style.color }
    )
  })
}

fn Player.has_a_hole(edit self, barrel_index: Size) -> Bool {
  @count_pixels(barrel_index, [6], hole_color) > 0
}

fn Player.has_a_spray(edit self, barrel_index: Size) -> Bool {
  @count_pixels(barrel_index, [7, 8, 9, 10], spray_color) > 0
}

// How many pixels wide a barrel's top is, in plain characters.
fn Player.width_of_top(edit self, barrel_index: Size) -> Int {
  spot = @app.motion.barrels[barrel_index]
  y = spot.y + 6
  glyphs = @screen().text.lines()[row_of(y)].char_list()
  glyphs[column_of(spot.x)..column_of(spot.x + 6)].count(
    glyph => glyph == '█' or glyph == if y % 2 == 0 { '▄' } else { '▀' }
  )
}

test "a barrel that he has opened and left has its hole and spray, and the others have neither" {
  var player = in_color([down, right])
  expect player.screen_at(16).gauge_row.ends_with("Plugged. Roped down.")
  expect player.has_a_hole(cider) and player.has_a_spray(cider)
  for other in [roped, ale] {
    expect not player.has_a_hole(other) and not player.has_a_spray(other)
  }
}

test "a barrel that he has plugged again has no hole or spray" {
  var player = in_color([down, down, right])
  player.run_to(21)
  expect not player.has_a_hole(cider) and not player.has_a_spray(cider)
}

test "a barrel that's set to fill has its hole and spray until it plugs itself, and again after U" {
  var player = in_color(["s", "s", right])
  player.run_to(20)
  expect player.app.game.barrels[cider].stopper == :filling_to(4)
  expect player.has_a_hole(cider) and player.has_a_spray(cider)

  player.run_to(21)
  expect player.app.game.barrels[cider].stopper == :plugged
  expect not player.has_a_hole(cider) and not player.has_a_spray(cider)

  screen = player.press("u")
  expect screen.message == "Took back a hop to the right." and player.is_paused_at(15)
  expect screen.gauge_row == "Your cider barrel draws [███····] 3 hands. Filling to 4 hands."
  expect player.has_a_hole(cider)
}

test "in plain characters, a barrel's top is a pixel narrower while it's filling" {
  var player = after_keys(0, ["s", "s", right])
  player.run_to(20)
  expect player.width_of_top(cider) == 3
  player.run_to(21)
  expect player.width_of_top(cider) == 4
}
