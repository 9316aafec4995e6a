// The chart as something to paint on, with a pointer or with the keys.
import ../geometry { height, width }
import ../state/board
import ../state/tools
import ./frame { Frame }
import ./hands
import ./keys
import ./picture { Picture }

pub view Surface() {
  <Frame>
    <svg
      id="chart"
      viewBox="0 0 {width} {height}"
      font-size={picture.label_size}
      role="application"
      tabindex="0"
      aria-label={board.sea.name}
      aria-description="The arrow keys move the brush. Hold Space to paint."
      class.brushing={tools.tool != :pan}
      class.gripping={tools.is_on_landing}
      class.pinched={hands.is_pinching}
      on.pointerdown={hands.press_pointer(event)}
      on.pointermove={hands.move_pointer(event)}
      on.pointerup={hands.release_pointer(event)}
      on.pointercancel={hands.cancel_pointer(event)}
      on.pointerleave={if not board.is_painting { tools.move_cursor(none) }}
      on.keydown={keys.press(event)}
      on.keyup={keys.release(event)}
      on.blur={keys.leave()}
    >
      <Picture/>
      <Cursor/>
    </svg>
  </Frame>
}

view Cursor() {
  if tools.cursor is some(point) and not tools.is_on_landing {
    <circle
      class="cursor"
      cx={point.x}
      cy={point.y}
      r={if tools.tool.is_brush() { tools.radius } else { 2.0 }}
    />
  }
}
