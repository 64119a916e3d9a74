// The part of a floor that's in its frame. The frame has the floor's shape, so at a scale of 1 the
// whole floor fills it.
import page { Rect }
import extra/gestures { Motion }
import extra/zoomable/zoom { Extent, Zoom }
import ../art/geometry
import ../rules/floor { Floor }
import ../rules/grid { Cell }

// Doubling would skip the sizes at which a finger can build and still see a few rows.
const step = 1.5
const most_scale = step * step * step

pub type ZoomStep = zoom_in | zoom_out | show_all

// `whole` and `shown` are in the drawing's units.
pub type Viewport { floor: Floor, whole: Rect, zoom: Zoom }

pub fn Viewport.new(floor: Floor) -> Viewport {
  Viewport { floor, whole: geometry.bounds(floor), zoom: Zoom.new() }
}

pub fn Viewport.can_zoom_in(self) -> Bool { @zoom.scale < most_scale }

pub fn Viewport.is_zoomed(self) -> Bool { @zoom.scale > 1.0 }

pub fn Viewport.shown(self) -> Rect {
  (width, height) = (@whole.width / @zoom.scale, @whole.height / @zoom.scale)
  Rect {
    x: @whole.x + @zoom.x * @whole.width - width / 2.0,
    y: @whole.y + @zoom.y * @whole.height - height / 2.0,
    width,
    height,
  }
}

pub fn Viewport.view_box(self) -> Text {
  box = @shown()
  "{box.x} {box.y} {box.width} {box.height}"
}

// The square that's nearest to the pointer, for an event on the floor's <svg>. A drag that leaves
// the frame stays at its edge, so that nothing is built out of sight.
pub fn Viewport.cell_under(self, event: PointerEvent) -> Cell {
  box = @shown()
  geometry.nearest_cell(
    @floor,
    box.x + (event.x / event.width).clamp(0.0, 1.0) * box.width,
    box.y + (event.y / event.height).clamp(0.0, 1.0) * box.height,
  )
}

// The motion is in the pixels of a frame of this size.
pub fn Viewport.follow(edit self, motion: Motion, width: F64, height: F64) {
  @zoom.follow(motion, Extent(width, width), Extent(height, height), most_scale)
}

// Zooms about the middle of the frame.
pub fn Viewport.zoom_step(edit self, asked: ZoomStep) {
  scale = match asked {
    :zoom_in => step
    :zoom_out => 1.0 / step
    :show_all => 0.0
  }

  (width, height) = (@whole.width, @whole.height)
  @follow(Motion { x: width / 2.0, y: height / 2.0, scale }, width, height)
}

// Pans as little as it takes to show this square, and a bit of those round it.
pub fn Viewport.bring_into_view(edit self, cell: Cell) {
  box = @shown()
  dx = overshoot(cell.x, box.x, box.width) * @zoom.scale
  dy = overshoot(cell.y, box.y, box.height) * @zoom.scale
  @follow(Motion { x: 0.0, y: 0.0, dx: -dx, dy: -dy }, @whole.width, @whole.height)
}

// How far past the end of a span this row or column reaches. It's negative if it's before the
// start.
fn overshoot(line: Int, start: F64, size: F64) -> F64 {
  (middle, reach) = (F64(line * geometry.square), 0.75 * F64(geometry.square))
  max(middle + reach - (start + size), 0.0) + min(middle - reach - start, 0.0)
}
