// The colors that the canvas and the panels share. Food is warm, and junk is cool.
import colors as std_colors
import ./rules/contestant { Contestant }
import ./rules/depth { Depth }
import ./rules/species { Species }

pub data Color { red: u8, green: u8, blue: u8 }

pub fn Color.new(red: u8, green: u8, blue: u8) -> Color { Color { red, green, blue } }

// This is for the canvas. A view's style refuses a Text, so give that `for_style`.
pub fn Color.css(self, opacity: F64 = 1.0) -> Text { "rgb({@red} {@green} {@blue} / {opacity})" }

pub fn Color.for_style(self) -> std_colors.Color { std_colors.rgb(@red, @green, @blue) }

pub const deep = Color(3, 5, 20)
pub const white = Color(255, 255, 255)
pub const lamp = Color(255, 80, 170)

pub table of_water(depth: Depth) -> Color {
  :twilight => deep
  :midnight => Color(0, 26, 27)
  :abyss    => Color(32, 2, 12)
}

pub table of_eel(who: Contestant) -> Color {
  :you    => Color(255, 165, 215)
  :snap   => Color(200, 255, 70)
  :morag  => Color(205, 160, 255)
  :barrel => Color(110, 240, 225)
}

pub table of_species(species: Species) -> Color {
  :copepod     => Color(255, 128, 24)
  :krill       => Color(255, 56, 135)
  :shrimp      => Color(255, 52, 36)
  :lanternfish => Color(255, 216, 64)
  :sparkle     => Color(24, 200, 230)
  :salp        => Color(50, 105, 255)
  :fireworm    => Color(50, 240, 110)
  :jelly       => Color(140, 84, 255)
}
