// The colors that the canvas and the panels share. Food is warm, and junk is cool.
import ./rules/species { Species }

pub data Color { red: u8, green: u8, blue: u8 }

pub fn Color.new(red: u8, green: u8, blue: u8) -> Color { Color { red, green, blue } }

pub fn Color.css(self, opacity: F64 = 1.0) -> Text { "rgb({@red} {@green} {@blue} / {opacity})" }

pub table of_species(species: Species) -> Color {
  :copepod     => Color(255, 128, 24)
  :krill       => Color(255, 56, 135)
  :shrimp      => Color(255, 52, 36)
  :lanternfish => Color(255, 216, 64)
  :sparkle     => Color(24, 200, 230)
  :salp        => Color(50, 105, 255)
  :fireworm    => Color(50, 240, 110)
  :jelly       => Color(140, 84, 255)
}
