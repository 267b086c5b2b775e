import ../colors
import ../lamp
import ../rules/mimicry { foods }
import ../session

// These give the tells away, so only the frozen sea has them.
pub view CleanFilters() {
  mimicry = session.mimicry else return

  <section aria-label="Clean filters">
    <h3>"Clean filters"</h3>
    for food in foods {
      (clean, color) = (mimicry.clean_filter(food), colors.of_species(food))
      <button
        class="plain"
        style.color="{color.for_style()}"
        aria-label="Clean filter for {food.label}"
        aria-pressed={lamp.setting == clean}
        on.click={lamp.tune(clean)}
      >
        <span>{food.label}</span>
      </button>
    }
  </section>
}
