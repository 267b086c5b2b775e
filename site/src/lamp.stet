// The player's filter, which is also their tail lamp.
import widgets/range_slider { Range }
import ./rules/filter { Filter, Trait }
import ./rules/species { Span, top_level }

// There's one for each trait.
var ranges = ranges_of(Filter {})

pub live setting = Filter {
  size: span_of(:size),
  glow: span_of(:glow),
  richness: span_of(:richness),
}

fn span_of(kind: Trait) -> Span { Span(@ranges[Int(kind)].low, @ranges[Int(kind)].high) }

fn ranges_of(filter: Filter) -> List<Range> {
  Trait.all.map(kind => Range { low: filter.span(kind).low, high: filter.span(kind).high })
}

pub fn tune(filter: Filter) { @ranges = ranges_of(filter) }
pub fn open_wide() { tune(Filter {}) }

pub fn toggle(filter: Filter) {
  if @setting == filter { open_wide() } else { tune(filter) }
}

pub view Slider(kind: Trait) {
  // allow(old-index): each trait keeps its place in the list.
  <range_slider.Slider
    aria-label={kind.label}
    low_label="Least {kind.name}"
    high_label="Most {kind.name}"
    max={top_level}
    value={edit @ranges[Int(kind)]}
  />
}
