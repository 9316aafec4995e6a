// Who is touching the chart, and what their presses and moves do.
import extra/gestures { Pointers }
import ../geometry { Point, height, width }
import ../paint/stroke { Paint }
import ../state/board
import ../state/edits
import ../state/tools
import ./frame

// A pen counts as a mouse.
pub type Hand = finger(Int) | mouse(Int) | keyboard

// What the fingers on the chart are doing, until they have all lifted.
type Touch = lifted | panning | painting | pinching

data Hands {
  // What began the latest stroke. Nothing else can carry that on.
  painter: Hand? = none,
  fingers: Pointers = Pointers(),
  touch: Touch = :lifted,
}

var hands = Hands {}

pub live is_pinching = @hands.touch == :pinching

// The frame pans and pinches by itself, but only if it has had every finger's press. It misses one
// that begins a stroke, so a pinch that follows such a press is handled here.
pub type Press =
  | paint(Paint)  // Begins a stroke.
  | pinch         // Cancels any stroke, and moves the chart until every finger has lifted.
  | pan           // Goes on to the frame. No other press does.
  | ignore

// What a press does, by the first row that fits. `paint` is what it would paint with, if anything.
table meaning(by: Hand, touch: Touch, is_painting: Bool, paint: Paint?) -> Press {
  :finger(_) | :panning               | _    | _        => :pan
  :finger(_) | :painting or :pinching | _    | _        => :pinch
  _          | _                      | true | _        => :ignore
  _          | :pinching              | _    | _        => :pan
  _          | _                      | _    | some(it) => :paint(it)
  _          | _                      | _    | none     => :pan
}

pub fn press(by: Hand, at: Point, paint: Paint?) -> ignorable Press {
  meant = meaning(by, @hands.touch, board.is_painting, paint)
  match meant {
    :paint(chosen) => {
      edits.finish_name()
      @hands.painter = by
      tools.move_cursor(at)
      board.begin_stroke(chosen, tools.radius, at)
    }
    :pinch => {
      board.cancel_stroke()
      tools.move_cursor(none)
    }
    :pan | :ignore => {}
  }

  meant
}

pub fn move(by: Hand, to: Point) {
  if board.is_painting and @hands.painter != by { return }
  tools.move_cursor(to)
  board.continue_stroke(to)
}

pub fn release(by: Hand) {
  if @hands.painter == by { board.finish_stroke() }
}

pub fn press_pointer(event: PointerEvent) {
  at = point_of(event)
  meant = press(hand_of(event), at, if event.button == 0 { tools.paint_at(at) } else { none })
  if meant is not :pan { event.stop_propagation() }
  if event.touch { add_finger(event, meant) }
}

pub fn move_pointer(event: PointerEvent) {
  // Each finger is followed from the start, so that a pinch begins from where it has got to.
  motion = if event.touch { @hands.fingers.move(frame.measure(event)) } else { none }
  if not @is_pinching {
    move(hand_of(event), point_of(event))
  } else if motion is some(it) {
    frame.follow(it)
  }
}

pub fn release_pointer(event: PointerEvent) {
  release(hand_of(event))
  forget_finger(event)
}

pub fn cancel_pointer(event: PointerEvent) {
  if @hands.painter == hand_of(event) { board.cancel_stroke() }
  forget_finger(event)
}

fn add_finger(event: PointerEvent, meant: Press) {
  @hands.touch = match meant {
    :paint(_) => :painting
    :pan => :panning
    :pinch => :pinching
    :ignore => return
  }

  @hands.fingers.press(frame.measure(event))
}

fn forget_finger(event: PointerEvent) {
  @hands.fingers.cancel(event)
  if @hands.fingers.count() == 0 { @hands.touch = :lifted }
}

fn hand_of(event: PointerEvent) -> Hand {
  if event.touch { :finger(event.id) } else { :mouse(event.id) }
}

fn point_of(event: PointerEvent) -> Point {
  Point { x: event.x * width / event.width, y: event.y * height / event.height }
}
