// The canvas that shows the seabed.
import browser
import ../drawing/hunter
import ../drawing/scene { paint_picture, paint_sensors, sharpness }
import ../rules/picture { height, width }
import ../state/sea

const key_step = 16

pub view Stage() {
  task repaint {
    restart on sea.skin_sources, sea.pose, sea.frame, sea.phase

    await next_draw()
    canvas = document.element("canvas#seabed")
    paint(canvas.get_context("2d") else return)
  }

  <div class="stage">
    <canvas
      id="seabed"
      width={width * sharpness}
      height={height * sharpness}
      tabindex="0"
      role="application"
      aria-label="The seabed"
      on.pointerdown={send_to_pointer(event)}
      on.keydown.left.prevent={sea.nudge(-key_step, 0)}
      on.keydown.right.prevent={sea.nudge(key_step, 0)}
      on.keydown.up.prevent={sea.nudge(0, -key_step)}
      on.keydown.down.prevent={sea.nudge(0, key_step)}
    ></canvas>
    if sea.current_dive is none {
      <p class="caption">
        "Practice ground. Click to send the octopus. It senses only the six squares."
      </p>
    }
  </div>
}

fn send_to_pointer(event: PointerEvent) {
  scale = F64(width) / event.width
  sea.send_to(event.x * scale, event.y * scale)
}

fn paint(pen: CanvasRenderingContext2D) {
  paint_picture(pen, sea.scene)
  paint_sensors(pen, sea.place)
  frame = sea.frame else return
  progress = frame.shark else return
  pass = (sea.current_dive else return).passes[frame.leg]
  hunter.paint_gaze(pen, pass.verdict.place, progress)
  hunter.paint_pass(pen, pass, progress)
}
