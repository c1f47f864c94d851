// The colors and the blocks that the game's pictures are drawn with. Pictures set both the ink and
// the background, so they look the same on a light terminal and a dark one.
import extra/tui { Color, Style }

pub data Tint { red: u8, green: u8, blue: u8 }

pub const ink = Tint { red: 40, green: 28, blue: 20 }
pub const chalk = Tint { red: 250, green: 250, blue: 245 }
pub const rock = Tint { red: 122, green: 104, blue: 92 }
pub const gravel = Tint { red: 226, green: 202, blue: 152 }
pub const silt = Tint { red: 208, green: 178, blue: 118 }
pub const mud = Tint { red: 150, green: 130, blue: 105 }
pub const leaf = Tint { red: 30, green: 112, blue: 48 }
pub const water = Tint { red: 36, green: 124, blue: 204 }
pub const brine = Tint { red: 44, green: 104, blue: 128 }
pub const sky = Tint { red: 24, green: 30, blue: 56 }
pub const frond = Tint { red: 90, green: 210, blue: 100 }
pub const ripple = Tint { red: 84, green: 170, blue: 240 }
pub const dates = Tint { red: 222, green: 160, blue: 48 }
pub const hollow = Tint { red: 196, green: 84, blue: 44 }
pub const abyss = Tint { red: 70, green: 16, blue: 52 }
pub const warning = Tint { red: 170, green: 40, blue: 190 }
pub const alarm = Tint { red: 220, green: 30, blue: 30 }
pub const gold = Tint { red: 255, green: 226, blue: 60 }

// A cell whose lower eighths, from none to all, are in the ink's color.
pub const eighths: List<Text> = [" ", "▁", "▂", "▃", "▄", "▅", "▆", "▇", "█"]

pub fn Tint.color(self) -> Color { :rgb(@red, @green, @blue) }

// Returns the tint that's `percent` of the way to `other`, stopping at either end.
pub fn Tint.toward(self, other: Tint, percent: Int) -> Tint {
  part = percent.clamp(0, 100)
  Tint {
    red: blend(@red, other.red, part),
    green: blend(@green, other.green, part),
    blue: blend(@blue, other.blue, part),
  }
}

fn blend(from: Int, to: Int, percent: Int) -> u8 { u8(from + (to - from) * percent / 100) }

pub fn Tint.on(self, background: Tint) -> Style {
  Style { color: @color(), background: background.color() }
}

// Returns a style whose text can be read on this background.
pub fn Tint.with_text(self) -> Style {
  brightness = (3 * Int(@red) + 6 * Int(@green) + Int(@blue)) / 10
  if brightness > 135 { ink.on(self) } else { chalk.on(self) }
}

expect ink.toward(chalk, 0) == ink and ink.toward(chalk, 250) == chalk
expect chalk.with_text() == ink.on(chalk) and leaf.with_text() == chalk.on(leaf)
