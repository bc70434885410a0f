// The drag that moves a place on the map, and so changes every walk to it.
import page
import extra/sortable/dragging
import ../rules/parts { Id, Place, Point, map_width }
import ../rules/reshaping
import ./document

// `pressed` is in the map's own units.
data Grip { place: Id, at: Point, pressed: dragging.Point }

var held: Grip? = none

live drag = dragging.drag<Grip>(
  on.lift: lift(value),
  on.follow: follow(),
  on.drop: document.keep_draft(),
  on.cancel: document.discard_draft(),
)

task abandon_at_escape {
  run while @drag.is_lifted

  await Window.wait_for_key("Escape")
  @drag.stop()
  document.discard_draft()
}

pub fn begin(place: Place, press: PointerEvent) {
  pressed = on_map(dragging.Point { x: press.client_x, y: press.client_y })
  @drag.begin(Grip { place: place.id, at: place.at, pressed }, press.handle)
}

fn lift(grip: Grip) {
  @held = grip
  follow()
}

fn follow() {
  grip = @held else return
  pointer = on_map(@drag.pointer)
  (across, down) = (rounded(pointer.x - grip.pressed.x), rounded(pointer.y - grip.pressed.y))
  document.try_out(:place(grip.place, reshaping.shift(grip.at, across, down)))
}

// The map is measured each time, since it can scroll during a drag.
fn on_map(client: dragging.Point) -> dragging.Point {
  map = page.rect("#map") else panic("the map isn't drawn")
  units_a_pixel = F64(map_width) / map.width
  dragging.Point { x: (client.x - map.x) * units_a_pixel, y: (client.y - map.y) * units_a_pixel }
}

fn rounded(units: F64) -> Int { units.round().to_int_clamped(-map_width, map_width) }
