import browser
import extra/gestures
import extra/zoomable/buttons
import ../camera { closest_zoom }
import ../frames
import ../input
import ../session
import ../tag
import ../viewport

pub view Stage() {
  <div class="stage">
    <div class="sea">
      <canvas
        role="img"
        aria-label="The sea"
        on.mount={await frames.run(element)}
        on.pointerdown={input.press_pointer(event)}
        on.pointermove={input.move_pointer(event)}
        on.pointerup={input.lift_pointer(event)}
        on.pointerleave={tag.leave(event)}
        on.pointercancel={input.cancel_pointer(event)}
        on.contextmenu.prevent={}
        on.wheel.prevent={viewport.follow(gestures.wheel(event, always_zooms: true))}
      ></canvas>
      <buttons.Buttons
        can_zoom_in={viewport.goal.zoom < closest_zoom}
        can_zoom_out={viewport.goal.zoom > 1.0}
        on.zoom={viewport.zoom_by(value)}
      />
    </div>
    if session.screen is :contest {
      <p id="remark" role="status" class.alarm={frames.remark.is_alarm}>{frames.remark.text}</p>
    }
  </div>
}
