import ../chart { Part }
import ../explorer
import ../keys
import ../results
import ../rules/mouth { largest_radius, smallest_radius }
import ../words

pub view GhostPanel() {
  haul = explorer.tried?.haul else return
  best = explorer.best?.haul else return

  <section aria-label="The mouthful you missed">
    <h2>"The mouthful you missed"</h2>
    <p id="hunt" role="status">{results.hunt_report(haul.score(), best.score())}</p>
    <dl>
      for part in Part.all {
        <div class={part.name}>
          <dt>{part.label}</dt>
          <dd>{part.figure(haul)}</dd>
        </div>
      }
      <div><dt>"Total"</dt><dd>{words.change(haul.score())}</dd></div>
    </dl>
    <div class="tools" on.keydown={keys.keep_arrows(event)}>
      <label>
        "Mouth"
        <input
          type="range"
          min={smallest_radius}
          max={largest_radius}
          value={explorer.ghost.radius}
          on.input={explorer.resize(value)}
        />
      </label>
      <button class="small" on.click={explorer.show_best()}>"Show me"</button>
    </div>
  </section>
}
