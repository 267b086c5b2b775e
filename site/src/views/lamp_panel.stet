import ../colors
import ../frames
import ../lamp
import ../light/bodies
import ../rules/filter { Filter, Trait }
import ../rules/mimicry { button_filter }
import ../rules/species { Species }
import ../rules/swimming
import ../session
import ./trait_slider { TraitSlider }

pub view LampPanel() {
  live shown = frames.counts.shown()
  live pull = swimming.pull_of(@shown, frames.counts.swimming)

  <section aria-label="Tail lamp">
    <header>
      <h2>"Tail lamp"</h2>
      <p id="reading">
        if frames.counts.food_percent() is some(percent) {
          <b>{@shown.with_commas()}</b> " lit · " <b>"{percent}%"</b> " food"
          if session.screen is :contest { " · " <b>"{(@pull * 100.0).to_fixed(0)}%"</b> " pull" }
        } else {
          "Nothing is lit. Widen a slider."
        }
      </p>
      <button class="small" disabled={lamp.setting == Filter {}} on.click={lamp.open_wide()}>
        "Light all"
      </button>
    </header>
    <SpeciesRow title="Food" is_food={true}/>
    <SpeciesRow title="Junk" is_food={false}/>
    for kind in Trait.all { <TraitSlider kind={kind}/> }
  </section>
}

view SpeciesRow(title: Str, is_food: Bool) {
  <div class="kinds" role="group" aria-label={title}>
    <span class="title" class.food={is_food} aria-hidden="true">{title}</span>
    for kind in Species.all {
      if kind.is_food == is_food { <SpeciesButton kind={kind}/> }
    }
  </div>
}

view SpeciesButton(kind: Species) {
  live count = frames.counts.shown_of(kind)
  live filter = button_filter(kind, session.mimicry)
  color = colors.of_species(kind)

  <button
    id="tune-{kind.name}"
    class="plain kind"
    class.unlit={@count == 0}
    style.color="{color.for_style()}"
    aria-pressed={lamp.setting == @filter}
    on.click={lamp.toggle(@filter)}
  >
    <svg viewBox="-0.7 -0.42 1.4 0.84" aria-hidden="true"><path d={outline_of(kind)}/></svg>
    <span>{kind.label}</span>
    <small>{@count.with_commas()}</small>
  </button>
}

// The same drawing that the sea shows up close, as an SVG path.
fn outline_of(kind: Species) -> Text {
  bodies.lines_of(kind)
    .map(line => "M" + line.map(point => "{point.x.to_fixed(3)},{point.y.to_fixed(3)}").join(" "))
    .join("")
}
