// A window of square pixels on to the crypt. A pixel is one hand tall, y runs upward, and each cell
// of the terminal shows two.
import extra/tui { Frame, Style }

pub data Rgb { red: u8, green: u8, blue: u8 }

pub fn rgb(hex: Int) -> Rgb {
  Rgb { red: u8.wrap(hex >> 16), green: u8.wrap(hex >> 8), blue: u8.wrap(hex) }
}

pub type Percent = Int where 0 <= it <= 100

pub fn Rgb.mixed(self, other: Rgb, share: Percent) -> Rgb {
  Rgb {
    red: mix(@red, other.red, share),
    green: mix(@green, other.green, share),
    blue: mix(@blue, other.blue, share),
  }
}

fn mix(a: Int, b: Int, share: Percent) -> u8 { u8((a * (100 - share) + b * share) / 100) }

// What a pixel shows, which is all that a terminal without colors can tell apart.
pub type Matter = air | water | stone | thing

pub data Pixel { color: Rgb, matter: Matter }

// The pixels are stored in rows from the bottom, and the first is at (left, bottom).
pub type Picture {
  pub readonly left: Int,
  pub readonly bottom: Int,
  pub readonly width: Size,
  pub readonly height: Size,
  pixels: List<Pixel>,
}
  // Nothing is ever painted over stone.
  claim every method {
    @pixels.size == (old @pixels).size and every i, was in old @pixels {
      if was.matter == :stone { @pixels[i] == was }
    }
  }

pub fn Picture.new(
  left: Int,
  bottom: Int,
  width: Size,
  height: Size,
  pixel_at: fn(Int, Int) -> Pixel,
) -> Picture {
  pixels = List.filled_by(width * height, i => pixel_at(left + i % width, bottom + i / width))
  Picture { left, bottom, width, height, pixels }
}

fn Picture.index(self, x: Int, y: Int) -> Int? {
  (column, row) = (x - @left, y - @bottom)
  if 0 <= column < @width and 0 <= row < @height { row * @width + column } else { none }
}

// Anything outside the window is left out, and stone hides whatever is put behind it.
pub fn Picture.put(edit self, x: Int, y: Int, color: Rgb, matter: Matter) {
  i = @index(x, y) else return
  if @pixels[i].matter != :stone { @pixels[i] = Pixel { color, matter } }
}

// Puts a pixel under water. Stone stays as it is, and anything else shows through.
pub fn Picture.soak(edit self, x: Int, y: Int, color: Rgb) {
  i = @index(x, y) else return
  edit pixel = @pixels[i]
  match pixel.matter {
    :air => pixel = Pixel { color: pixel.color.mixed(color, 75), matter: :water }
    :thing => pixel.color = pixel.color.mixed(color, 30)
    :water | :stone => {}
  }
}

// Draws rows of letters, given from the top, with their bottom left corner at (x, y). A letter with
// no color is see-through.
pub fn Picture.stamp(
  edit self,
  x: Int,
  y: Int,
  rows: [Str],
  is_mirrored: Bool = false,
  color_of: fn(u8) -> Rgb?,
) {
  for row, letters in rows {
    for column, letter in letters.bytes {
      across = if is_mirrored { letters.size - 1 - column } else { column }
      if color_of(letter) is some(color) {
        @put(x + across, y + rows.size - 1 - row, color, :thing)
      }
    }
  }
}

pub fn Picture.show(self, edit frame: Frame, has_colors: Bool) {
  for row in 0..@height / 2 {
    lower_row = (@height - 2 - 2 * row) * @width
    for column in 0..@width {
      (upper, lower) = (@pixels[lower_row + @width + column], @pixels[lower_row + column])
      if has_colors {
        style = Style { color: upper.color.for_terminal(), background: lower.color.for_terminal() }
        frame.put(column, row, "▀", style)
      } else {
        frame.put(column, row, plain_glyph(upper.matter, lower.matter), Style {})
      }
    }
  }
}

fn Rgb.for_terminal(self) -> tui.Color { :rgb(@red, @green, @blue) }

table plain_glyph(upper: Matter, lower: Matter) -> Str {
  :thing | :thing => "█"
  :thing | _      => "▀"
  _      | :thing => "▄"
  :stone | :stone => "#"
  :stone | _      => "\""
  _      | :stone => "="
  :water | _      => "~"
  _      | :water => "_"
  :air   | :air   => " "
}
