import widgets/dialog
import widgets/shortcuts
import ../commands
import ./depth_line { DepthLine }
import ./welcome { Steps }

pub view HelpDialog(on.close) {
  <dialog.Dialog aria-label="Help" on.close={on.close()}>
    <DepthLine/>
    <h2 tabindex="-1" autofocus>"Paused"</h2>
    <div class="help">
      <Steps/>
      <p>
        "Bigger, richer food scores more. Scroll or pinch to zoom, and drag to pan. The arrows or WASD swim, and Space inflates."
      </p>
      <shortcuts.Sheet commands={commands.all}/>
    </div>
    <footer><button class="primary" on.click={on.close()}>"Carry on"</button></footer>
  </dialog.Dialog>
}
