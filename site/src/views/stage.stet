import browser
import extra/gestures
import extra/zoomable/buttons
import ../camera { closest_zoom }
import ../session
import ../viewport

pub view Stage() {
  var pointers = gestures.Pointers.new()

  <div class="stage">
    <canvas
      role="img"
      aria-label="The sea"
      on.mount={await session.run(element)}
      on.pointerdown={@pointers.press(event)}
      on.pointermove={if @pointers.move(event) is some(motion) { viewport.follow(motion) }}
      on.pointerup={@pointers.lift(event)}
      on.pointercancel={@pointers.cancel(event)}
      on.wheel.prevent={viewport.follow(gestures.wheel(event, always_zooms: true))}
    ></canvas>
    <buttons.Buttons
      can_zoom_in={viewport.goal.zoom < closest_zoom}
      can_zoom_out={viewport.goal.zoom > 1.0}
      on.zoom={viewport.zoom_by(value)}
    />
  </div>
}
