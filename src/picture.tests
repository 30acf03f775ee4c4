const black = rgb(0x000000)
const white = rgb(0xffffff)

// Four cells by two, with its corner at (10, 20) and a floor of stone.
fn small_picture() -> Picture {
  Picture(10, 20, 4, 4, (_, y) => Pixel {
    color: black,
    matter: if y == 20 { :stone } else { :air },
  })
}

fn frame_of(picture: Picture, has_colors: Bool) -> Frame {
  var frame = Frame((4, 2))
  picture.show(edit frame, has_colors)
  frame
}

test "a stamp is drawn upright, and clipped to the window" {
  var picture = small_picture()
  picture.stamp(12, 22, ["x.x", "xxx"], letter => if letter == 'x' { white } else { none })
  expect frame_of(picture, false).text().lines() == ["  █▄", "===="]
}

test "water fills the air, and leaves things and stone showing" {
  var picture = small_picture()
  picture.put(11, 22, white, :thing)
  for x in 10..13 {
    for y in 20..23 { picture.soak(x, y, white) }
  }

  expect frame_of(picture, false).text().lines() == ["_▄_", "===="]
}

test "a cell has the color of its upper pixel on that of its lower" {
  var picture = small_picture()
  picture.put(10, 23, rgb(0x102030), :thing)
  expect frame_of(picture, true).runs()[0][0].style
    == Style { color: :rgb(0x10, 0x20, 0x30), background: :rgb(0, 0, 0) }
}
