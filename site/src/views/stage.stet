// The canvas that shows the seabed.
import browser
import icons { Icon }
import ../drawing/highlight
import ../drawing/hunter
import ../drawing/scene { paint_picture, paint_sensors, sharpness }
import ../rules/dive { Pass }
import ../rules/picture { height, width }
import ../rules/trial { place_number_of, seabed_of }
import ../state/keys
import ../state/sea

// The marks cover the skin that they point at. One choice serves the replay and practice.
var shows_marks = true

pub view Stage() {
  task repaint {
    restart on sea.skin_sources, sea.pose, sea.frame, sea.phase, sea.examined, @shows_marks

    await next_draw()
    canvas = document.element("canvas#seabed")
    paint(canvas.get_context("2d") else return)
  }

  <div class="stage">
    <canvas
      id="seabed"
      width={width * sharpness}
      height={height * sharpness}
      tabindex="0"
      role="application"
      aria-label="The seabed"
      on.pointerdown={send_to_pointer(event)}
      on.keydown={if keys.take_arrow(event) is some((dx, dy)) { sea.nudge(dx, dy) }}
    ></canvas>
    if sea.examined is some(station) {
      <div class="marks">
        <p>"Seabed {seabed_of(station)}, place {place_number_of(station)}"</p>
        <MarksButton/>
      </div>
    } else if sea.current_dive is none {
      <p class="caption">"Click to move the octopus. It senses only the six squares."</p>
    } else if sea.phase != :diving {
      <div class="marks"><MarksButton/></div>
    }
  </div>
}

view MarksButton() {
  <button class="small" on.click={@shows_marks = not @shows_marks}>
    if @shows_marks {
      <Icon name={icons.eye_off}/>"Hide marks"
    } else {
      <Icon name={icons.eye}/>"Show marks"
    }
  </button>
}

fn send_to_pointer(event: PointerEvent) {
  scale = F64(width) / event.width
  sea.send_to(event.x * scale, event.y * scale)
}

fn paint(pen: CanvasRenderingContext2D) {
  paint_picture(pen, sea.scene)
  if sea.current_dive is some(shown)
      and sea.frame is some(frame)
      and frame.shark is some(progress) {
    paint_pass(pen, shown.passes[frame.stretch], progress)
    return
  }

  if sea.examined is not none {
    highlight.paint_spotlight(pen, sea.place, sea.place, 1.0)
    if @shows_marks {
      highlight.paint_clue(pen, sea.scene, sea.forecast, sea.place, 1.0)
    }
  }

  paint_sensors(pen, sea.place)
}

fn paint_pass(pen: CanvasRenderingContext2D, pass: Pass, progress: F64) {
  spot = pass.verdict.place
  emphasis = if sea.phase == :diving { 0.0 } else { hunter.attention(progress) }
  if emphasis > 0.0 {
    highlight.paint_spotlight(pen, pass.place, spot, emphasis)
    if @shows_marks {
      highlight.paint_clue(pen, sea.scene, pass.forecast, spot, emphasis)
    }
  }

  // Where the shark has missed the octopus, the player may have too.
  if not pass.is_found() { paint_sensors(pen, pass.place) }
  hunter.paint_gaze(pen, spot, progress)
  if pass.is_found() or emphasis == 0.0 { return hunter.paint_pass(pen, pass, progress) }
  paint_faded_shark(pen, pass, progress, emphasis)
  highlight.label_ring(pen, spot, pass.place, emphasis)
}

// A shark that's looking elsewhere may be right above the octopus, so it fades in the spotlight.
fn paint_faded_shark(pen: CanvasRenderingContext2D, pass: Pass, progress: F64, emphasis: F64) {
  pen.save()
  highlight.clip_out(pen, pass.place)
  hunter.paint_pass(pen, pass, progress)
  pen.restore()
  pen.save()
  highlight.clip_to(pen, pass.place)
  pen.global_alpha = 1.0 - emphasis
  hunter.paint_pass(pen, pass, progress)
  pen.restore()
}
