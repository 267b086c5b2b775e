import ../colors
import ../rules/quirks { quirks_of }
import ../rules/species { Species }

const bubble_count = 48

// Neon bubbles rise through the dialog that this is in.
pub view Celebration() {
  <div class="celebration" aria-hidden="true">
    for bubble in 1..=bubble_count {
      (across, lateness) = quirks_of(bubble)
      color = colors.of_species(Species.all[bubble % Species.all.size])
      <i
        style.left="{across * 100.0}%"
        style.width="{8 + bubble % 5 * 4}px"
        style.color="{color.for_style()}"
        style.animation-delay="{lateness * 3.0 - 1.0}s"
      ></i>
    }
  </div>
}
