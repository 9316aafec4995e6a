// Painting with the keys. The arrows move the brush, and it paints while Space is held.
import ../geometry { Point, height, width }
import ../state/board
import ../state/tools
import ./frame
import ./hands

// Where the keys take up the brush, if it isn't showing.
var resting = Point { x: width / 2.0, y: height / 2.0 }

pub fn press(event: KeyEvent) {
  here = geometry.center((tools.cursor else @resting).square())
  stride = geometry.square_size * if event.shift { 5.0 } else { 1.0 }
  match event.key {
    " " => if not event.repeat and not board.is_painting {
      frame.bring_into_view(here)
      hands.press(:keyboard, here, tools.paint_at(here))
    }
    "ArrowLeft" => nudge(here, -stride, 0.0)
    "ArrowRight" => nudge(here, stride, 0.0)
    "ArrowUp" => nudge(here, 0.0, -stride)
    "ArrowDown" => nudge(here, 0.0, stride)
    else => return
  }

  event.prevent_default()
  event.stop_propagation()
}

pub fn release(event: KeyEvent) {
  if event.key == " " { hands.release(:keyboard) }
}

fn nudge(from: Point, dx: F64, dy: F64) {
  to = geometry.center(Point { x: from.x + dx, y: from.y + dy }.square())
  hands.move(:keyboard, to)
  if tools.cursor == to { frame.bring_into_view(to) }
}

// The line under the chart goes back to the key once the brush is put down.
pub fn leave() {
  board.finish_stroke()
  @resting = tools.cursor else @resting
  tools.move_cursor(none)
}
