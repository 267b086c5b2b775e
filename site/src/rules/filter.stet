// The filter chooses which animals the player sees, and so which ones the tail lamp lures.
import ./animal { Traits }
import ./species { Level, Span, Species }

pub table Trait | label: Str | least: Str | most: Str {
  size          | "Size"     | "speck"    | "whopper"
  glow          | "Glow"     | "dim"      | "dazzling"
  richness      | "Richness" | "watery"   | "buttery"
}

pub fn Trait.of(self, traits: Traits) -> Level {
  match self {
    :size => traits.size
    :glow => traits.glow
    :richness => traits.richness
  }
}

// With no spans given, a filter is wide open.
pub data Filter { size: Span = Span {}, glow: Span = Span {}, richness: Span = Span {} }

// The narrowest filter round a species' own traits, which are what it has unless it's a mimic. It
// shows any lookalikes too.
pub fn Filter.around(species: Species) -> Filter {
  Filter { size: species.size, glow: species.glow, richness: species.richness }
}

pub fn Filter.shows(self, traits: Traits) -> Bool {
  claim result == (every kind: Trait { @span(kind).low <= kind.of(traits) <= @span(kind).high })

  @size.has(traits.size) and @glow.has(traits.glow) and @richness.has(traits.richness)
}

pub fn Filter.span(self, kind: Trait) -> edit Span {
  match kind {
    :size => @size
    :glow => @glow
    :richness => @richness
  }
}

pub fn Filter.ignoring(self, kind: Trait) -> Filter {
  var wider = self
  wider.span(kind) = Span {}
  wider
}

claim every traits: Traits { Filter {}.shows(traits) }
