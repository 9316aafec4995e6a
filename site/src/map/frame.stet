// The frame in which the chart is zoomed and panned.
import page
import extra/gestures { Motion }
import extra/zoomable { Zoom, Zoomable }
import extra/zoomable/zoom { Extent }
import ../geometry { Point, height, width }

const most_zoom = 5.0

var zoom = Zoom()

// It pans and zooms by itself, for any press that reaches it.
pub view Frame(children: view()) {
  <Zoomable label="The chart's frame" zoom={edit @zoom} most={most_zoom}>children()</Zoomable>
}

fn bounds() -> page.Rect {
  page.rect("#stage .zoomable-frame") else panic("the chart is in its frame")
}

// The chart moves under the fingers in a pinch, so they're measured from its frame.
pub fn measure(event: PointerEvent) -> PointerEvent {
  frame = bounds()
  PointerEvent {
    ..event,
    x: event.client_x - frame.x,
    y: event.client_y - frame.y,
    width: frame.width,
    height: frame.height,
  }
}

// Follows a pinch whose presses didn't reach the frame.
pub fn follow(motion: Motion) {
  frame = bounds()
  (across, down) = (Extent(frame.width, frame.width), Extent(frame.height, frame.height))
  @zoom.follow(motion, across, down, most_zoom)
}

pub fn bring_into_view(point: Point) {
  @zoom = Zoom(
    scale: @zoom.scale,
    x: middle_showing(point.x / width, @zoom.x, @zoom.scale),
    y: middle_showing(point.y / height, @zoom.y, @zoom.scale),
  )
}

// Moves the frame's middle just far enough to show a place with a margin, short of the chart's
// edge.
fn middle_showing(place: F64, middle: F64, scale: F64) -> F64 {
  middle.clamp(place - 0.4 / scale, place + 0.4 / scale).clamp(0.5 / scale, 1.0 - 0.5 / scale)
}
