// Puts one frame together on the canvas.
import browser
import ../camera { Camera }
import ../colors
import ../engine { Engine }
import ../rules/contest { Entrant }
import ../rules/depth { Depth }
import ../rules/filter { Filter }
import ../rules/hindsight { Mouthful }
import ../rules/vector { Vector }
import ../scene { Scene }
import ./arrows
import ./catch_chart
import ./eels
import ./markers { Name }
import ./neon { Neon }
import ./outlines
import ./shapes { Pen }
import ./snow

// `filmed` is what the film in `glow` is a picture of.
pub type Picture {
  canvas: HTMLCanvasElement,
  pen: Pen,
  glow: Neon,
  filmed: (Scene, Filter, Camera)? = none,
}

pub fn Picture.on(canvas: HTMLCanvasElement) -> Picture {
  pen = canvas.get_context("2d", alpha: false) else panic("a new canvas has a 2D context")
  Picture { canvas, pen, glow: Neon() }
}

// Gives the canvas as many pixels as it covers, and returns its size in CSS pixels, which are what
// the pen then draws in.
pub fn Picture.fit(self) -> Vector {
  frame = Vector(F64(max(@canvas.client_width, 1)), F64(max(@canvas.client_height, 1)))
  (width, height) = ((frame.x * pixel_ratio()).ceil(), (frame.y * pixel_ratio()).ceil())
  if F64(@canvas.width) != width { @canvas.width = width }
  if F64(@canvas.height) != height { @canvas.height = height }
  @pen.set_transform(width / frame.x, 0, 0, height / frame.y, 0, 0)
  frame
}

fn pixel_ratio() -> F64 { min(window.device_pixel_ratio, 2.0) }

// A sea that's frozen or paused isn't filmed again, which spares the battery.
pub fn Picture.draw_animals(
  edit self,
  engine: Engine,
  scene: Scene,
  filter: Filter,
  camera: Camera,
  depth: Depth,
) {
  lens = Camera { ..camera, frame: neon.film_size(camera.frame, pixel_ratio()) }
  if @filmed != (scene, filter, lens) {
    @filmed = (scene, filter, lens)
    @glow.load(engine.pixels(filter, lens), lens.frame)
  }

  @glow.draw(@pen, camera.frame, colors.of_water(depth))
}

pub fn Picture.draw_scene(self, scene: Scene, camera: Camera, depth: Depth) {
  names = markers.place_names(camera, scene.entrants, scene.players_meal())
  @pen.save()
  if scene.players_meal() is not none { @leave_out_players_pouch(scene, camera) }
  snow.draw(@pen, camera.frame, scene.clock(), depth)
  for seat in reverse 1..names.size {
    @draw_entrant(scene.entrants[seat], names[seat], scene, camera)
  }

  @pen.restore()
  @draw_entrant(scene.entrants[0], names[0], scene, camera)
}

pub fn Picture.draw_hindsight(self, scene: Scene, tried: Mouthful, camera: Camera) {
  outlines.draw_past_gulps(@pen, camera, scene.gulps)
  outlines.draw_ghost(@pen, camera, tried)
}

pub fn Picture.draw_destination(self, scene: Scene, destination: Vector, camera: Camera) {
  is_on_the_way =
    scene.phase is :playing and scene.player().position.distance_to(destination) > 15.0
  if is_on_the_way { markers.draw_destination(@pen, camera, destination) }
}

// Names the animal under the pointer.
pub fn Picture.draw_tag(self, engine: Engine, filter: Filter, pointer: Vector, camera: Camera) {
  if not camera.is_up_close() { return }
  specimen = engine.nearest(filter, camera.to_sea(pointer), 4.0) else return
  markers.draw_specimen(@pen, camera, specimen)
}

// Keeps the pen off the player's chart.
fn Picture.leave_out_players_pouch(self, scene: Scene, camera: Camera) {
  eel = scene.player()
  shapes.circle(@pen, camera.to_screen(eel.position), eel.bulge() * camera.scale())
  @pen.rect(0, 0, camera.frame.x, camera.frame.y)
  @pen.clip(:evenodd)
}

fn Picture.draw_entrant(self, entrant: Entrant, name: Name?, scene: Scene, camera: Camera) {
  if scene.phase is :playing { arrows.draw(@pen, camera, entrant, scene.clock()) }
  eels.draw(@pen, camera, entrant, scene.clock())
  if name is some(placed) { placed.draw(@pen, entrant.who) }
  if entrant.eel.jaw is :digesting(meal) {
    catch_chart.draw(@pen, camera, scene.gulps[meal.gulp], meal)
  }
}
