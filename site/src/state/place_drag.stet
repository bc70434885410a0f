// The drag that moves a place on the map, and so changes every walk to it.
import page
import extra/sortable/dragging
import ../rules/parts { Id, Place, Point, map_width }
import ../rules/reshaping
import ./document

data Grip { place: Id, at: Point, pressed: dragging.Point, units_a_pixel: F64 }

var held: Grip? = none

live drag = dragging.drag<Grip>(
  on.lift: lift(value),
  on.follow: follow(),
  on.drop: document.keep_draft(),
  on.cancel: document.discard_draft(),
)

task abandon_at_escape {
  run while @drag.is_lifted

  await Window.wait_for_key("Escape")
  @drag.stop()
  document.discard_draft()
}

pub fn begin(place: Place, press: PointerEvent) {
  map = page.rect("#map") else panic("the map isn't drawn")
  pressed = dragging.Point { x: press.client_x, y: press.client_y }
  grip = Grip { place: place.id, at: place.at, pressed, units_a_pixel: F64(map_width) / map.width }
  @drag.begin(grip, press.handle)
}

fn lift(grip: Grip) {
  @held = grip
  follow()
}

fn follow() {
  grip = @held else return
  across = grip.units(@drag.pointer.x - grip.pressed.x)
  down = grip.units(@drag.pointer.y - grip.pressed.y)
  document.try_out(:place(grip.place, reshaping.shift(grip.at, across, down)))
}

fn Grip.units(self, pixels: F64) -> Int {
  (pixels * @units_a_pixel).round().to_int_clamped(-map_width, map_width)
}
