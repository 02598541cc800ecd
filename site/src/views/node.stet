// One sense, block or pigment on the board.
import browser
import icons { Icon }
import math
import ../drawing/preview { paint_preview, preview_side }
import ../rules/design { Design }
import ../rules/layout { header_height, input_height }
import ../rules/nodes { Node, Percent }
import ../rules/plugs { plugs_of }
import ../rules/wiring { NodeId, Socket }
import ../state/hand
import ../state/history
import ../state/keys
import ../state/sea
import ../state/workshop
import ./plug { PlugButton }

pub view NodeCard(design: Design, id: NodeId, ...div) {
  node = design.node(id) else return
  area = layout.area_of(design, id) else return
  title = design.title(id)

  <div
    class="node"
    class.sense={node is :sense(_)}
    class.pigment={node is :pigment(_)}
    role="group"
    aria-label={title}
    data-node={id}
    style.left="{area.x}px"
    style.top="{area.y}px"
    style.width="{area.width}px"
    style.height="{area.height}px"
    ...
  >
    <Preview node={node} id={id} label="Signal of {title}"/>
    if node is :sense(sense) {
      <div class="name" data-tip={sense.about}><b>"{title} "</b><Reading id={id}/></div>
    } else {
      <div class="heading" style.height="{header_height}px">
        if node is :block(_) {
          // As on a plug, the empty `on.pointermove` keeps hold of the pointer, so that the board
          // hears all of a drag, even beyond its edges.
          <button
            class="plain handle"
            aria-label="Move {title}"
            aria-description="Use the arrow keys."
            on.pointerdown={hand.press_block(id, event)}
            on.pointermove={}
            on.keydown={
              if keys.take_arrow(event) is some((dx, dy)) { workshop.nudge_block(id, dx, dy) }
            }
          >
            <b>{title}</b>
          </button>
          <button
            class="plain remove"
            aria-label="Remove {title}"
            on.click={workshop.remove_block(id)}
          >
            <Icon name={icons.x}/>
          </button>
        } else {
          <b>{title}</b>
        }
      </div>
      for input in 0..node.inputs().size {
        <InputRow design={design} socket={Socket { node: id, input }}/>
      }
    }
    for plug in plugs_of(design, id) key plug {
      <PlugButton design={design} plug={plug} area={area}/>
    }
  </div>
}

view Reading(id: NodeId) {
  signal = sea.skin.signals[id]

  <span class="reading">"{(100.0 * math.sum(signal) / F64(signal.size)).to_fixed(0)}%"</span>
}

view InputRow(design: Design, socket: Socket) {
  input = design.input(socket) else return
  name = "{design.title(socket.node)} {input.title}"

  <div class="socket" style.height="{input_height}px">
    if design.source(socket) is some(source) {
      <span>"{input.title} "</span>
      <span class="source">{design.title(source)}</span>
    } else {
      setting: Percent = design.knob(socket)
      <span>"{input.title} " <span class="setting">"{setting}"</span></span>
      <input
        type="range"
        min="0"
        max="100"
        aria-label={name}
        value={setting}
        on.input={workshop.turn_knob(socket, value)}
        on.change={history.release_knob()}
      />
    }
  </div>
}

view Preview(node: Node, id: NodeId, label: Str) {
  var pen: CanvasRenderingContext2D? = none

  task repaint {
    restart on @pen is none, sea.skin_sources

    signal = sea.skin.signals[id]

    // A block's signal goes a moment before its card does.
    if signal.is_empty() { return }
    paint_preview(@pen else return, node, signal)
  }

  <canvas
    width={preview_side}
    height={preview_side}
    role="img"
    aria-label={label}
    on.mount={@pen = element.get_context("2d")}
  ></canvas>
}
