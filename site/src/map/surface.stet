// The chart as something to paint on, with a pointer or with the keys.
import extra/gestures { Pointers }
import ../geometry { Point, height, width }
import ../state/board
import ../state/edits
import ../state/tools
import ./frame { Frame }
import ./picture { Picture }

// What's making the current stroke.
type Hand = pointer(Int) | keyboard

// What the fingers on the chart are doing. The frame follows them only if the first began no
// stroke. Otherwise it has missed that finger, so the pinch is followed here.
type Touch = with_frame | painting | pinching

var hand: Hand? = none
var touch: Touch? = none
var fingers = Pointers()

// Where the keys take up the brush, if it isn't showing.
var resting = Point { x: width / 2.0, y: height / 2.0 }

fn begin(by: Hand, at: Point) -> ignorable Bool {
  if @touch == :pinching { return false }
  paint = tools.paint_at(at) else return false
  edits.finish_name()
  @hand = by
  tools.move_cursor(at)
  board.begin_stroke(paint, tools.radius, at)
  true
}

fn move(by: Hand, to: Point) {
  if board.is_painting and @hand != by { return }
  tools.move_cursor(to)
  board.continue_stroke(to)
}

fn finish(by: Hand) {
  if @hand == by { board.finish_stroke() }
}

fn point_of(event: PointerEvent) -> Point {
  Point { x: event.x * width / event.width, y: event.y * height / event.height }
}

// A press that isn't for painting goes on to the frame, which pans.
fn press(event: PointerEvent) {
  if event.touch and @touch is not none { return add_finger(event) }
  if board.is_painting { return event.stop_propagation() }
  has_begun = event.button == 0 and begin(:pointer(event.id), point_of(event))
  if has_begun { event.stop_propagation() }
  if event.touch {
    @touch = if has_begun { :painting } else { :with_frame }
    @fingers.press(frame.measure(event))
  }
}

fn add_finger(event: PointerEvent) {
  @fingers.press(frame.measure(event))
  if @touch == :with_frame { return }
  event.stop_propagation()
  board.cancel_stroke()
  tools.move_cursor(none)
  @touch = :pinching
}

fn slide(event: PointerEvent) {
  if @touch != :pinching { move(:pointer(event.id), point_of(event)) }
  if not event.touch { return }
  finger = frame.measure(event)
  if @fingers.move(finger) is some(motion) and @touch == :pinching { frame.follow(motion, finger) }
}

fn release(event: PointerEvent) {
  finish(:pointer(event.id))
  forget_finger(event)
}

fn interrupt(event: PointerEvent) {
  if @hand == :pointer(event.id) { board.cancel_stroke() }
  forget_finger(event)
}

fn forget_finger(event: PointerEvent) {
  @fingers.cancel(event)
  if @fingers.count() == 0 { @touch = none }
}

fn press_key(event: KeyEvent) {
  here = geometry.center((tools.cursor else @resting).square())
  stride = geometry.square_size * if event.shift { 5.0 } else { 1.0 }
  match event.key {
    " " => if not event.repeat and not board.is_painting {
      frame.bring_into_view(here)
      begin(:keyboard, here)
    }
    "ArrowLeft" => nudge(here, -stride, 0.0)
    "ArrowRight" => nudge(here, stride, 0.0)
    "ArrowUp" => nudge(here, 0.0, -stride)
    "ArrowDown" => nudge(here, 0.0, stride)
    else => return
  }

  event.prevent_default()
  event.stop_propagation()
}

fn nudge(from: Point, dx: F64, dy: F64) {
  to = geometry.center(Point { x: from.x + dx, y: from.y + dy }.square())
  move(:keyboard, to)
  if tools.cursor == to { frame.bring_into_view(to) }
}

// The line under the chart goes back to the key once the brush is put down.
fn leave() {
  board.finish_stroke()
  @resting = tools.cursor else @resting
  tools.move_cursor(none)
}

pub view Surface() {
  <Frame>
    <svg
      id="chart"
      viewBox="0 0 {width} {height}"
      font-size={picture.label_size}
      role="application"
      tabindex="0"
      aria-label={board.sea.name}
      aria-description="The arrow keys move the brush. Hold Space to paint."
      class.brushing={tools.tool != :pan}
      class.gripping={tools.is_on_landing}
      class.pinched={@touch == :pinching}
      on.pointerdown={press(event)}
      on.pointermove={slide(event)}
      on.pointerup={release(event)}
      on.pointercancel={interrupt(event)}
      on.pointerleave={if not board.is_painting { tools.move_cursor(none) }}
      on.keydown={press_key(event)}
      on.keyup={if event.key == " " { finish(:keyboard) }}
      on.blur={leave()}
    >
      <Picture/>
      <Cursor/>
    </svg>
  </Frame>
}

view Cursor() {
  if tools.cursor is some(point) and not tools.is_on_landing {
    <circle
      class="cursor"
      cx={point.x}
      cy={point.y}
      r={if tools.tool.is_brush() { tools.radius } else { 2.0 }}
    />
  }
}
