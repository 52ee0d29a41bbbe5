// The frame of a drawing, which can be zoomed, panned and tapped. The drawing is redrawn for each
// zoom and not magnified, so its lines and labels keep their size and its axes stay in sight.
import extra/gestures { Motion }
import extra/zoomable/buttons
import extra/zoomable/zoom { Extent, Zoom }
import ./arc { Position }
import ./plot { Frame, Point, height, width }

pub const most_zoom = 64.0

// `whole` shows all of the well, and the buttons zoom toward `focus`. `on.tap` gets the frame as
// it's drawn, and the point that was tapped in it.
pub view Viewport(
  label: Str,
  whole: Frame,
  focus: Position,
  picture: view(Frame),
  on.tap: (Frame, Point),
) {
  var closeness = Zoom()
  var pointers = gestures.Pointers()

  live frame =
    whole.enlarged(@closeness.scale, Point { x: @closeness.x * width, y: @closeness.y * height })

  fn follow(motion: Motion, across: F64, down: F64) {
    @closeness.follow(motion, Extent(across, across), Extent(down, down), most_zoom)
  }

  fn zoom_to_focus(factor: F64) {
    point = whole.place(focus)
    @closeness = Zoom(min(@closeness.scale * factor, most_zoom), point.x / width, point.y / height)

    // A motion that goes nowhere brings the edges of the picture back to those of the frame.
    follow(Motion { x: 0.0, y: 0.0 }, width, height)
  }

  <div class="drawing" class.zoomed={@closeness.scale > 1.0}>
    <svg
      viewBox="0 0 {width} {height}"
      role="application"
      tabindex="0"
      aria-label={label}
      on.pointerdown={if event.button == 0 { @pointers.press(event) }}
      on.pointermove={
        if @pointers.move(event) is some(motion) { follow(motion, event.width, event.height) }
      }
      on.pointerup={
        if @pointers.lift(event) {
          on.tap((@frame, Point { x: event.x, y: event.y } * (width / event.width)))
        }
      }
      on.pointercancel={@pointers.cancel(event)}
      on.wheel={
        if not (event.ctrl or event.meta) { return }
        event.prevent_default()
        follow(gestures.wheel(event), event.width, event.height)
      }
      on.keydown={
        motion = gestures.key(event, width, height) else return
        event.prevent_default()
        follow(motion, width, height)
      }
    >
      picture(@frame)
    </svg>
    <buttons.Buttons
      can_zoom_in={@closeness.scale < most_zoom}
      can_zoom_out={@closeness.scale > 1.0}
      on.zoom={zoom_to_focus(value)}
    />
  </div>
}
