// The wiring board, with the senses on the left and the pigments on the right.
import ../rules/layout { board_height, board_width }
import ../rules/wiring { NodeId, node_count }
import ../state/hand
import ./node { NodeCard }
import ./wire { HeldWire, Wires }

pub view Board() {
  // The node that the pointer or the focus came to last. Its wires stand out from the rest.
  var traced: NodeId? = none

  <p class="sideways">
    "The board scrolls sideways. Tap one dot, and then the other, to lay a wire."
  </p>
  <div class="bench">
    <div class="hint" role="status">
      if hand.can_slip { <p>"Hold Shift on a wired input to slip this block in."</p> }
    </div>
    <div class="scroller">
      <div
        class="board"
        role="group"
        aria-label="Wiring board"
        tabindex="-1"
        style.width="{board_width}px"
        style.height="{board_height}px"
        on.pointermove={hand.move_pointer(event)}
        on.pointerup={
          hand.release_pointer(event)

          // `release_pointer` only ends a press on a plug or a block. This is for a click on bare
          // board, which drops a wire that an earlier click picked up.
          if event.target_is_self { hand.let_go() }
        }
        on.pointercancel={hand.cancel_pointer(event)}
      >
        if hand.shown.blocks.size < 2 and not hand.can_slip {
          <p class="how">
            "Drag from one dot to another to lay a wire. Click a wire's right end to unplug it."
          </p>
        }
        for id in 0..node_count {
          <NodeCard
            design={hand.shown}
            id={id}
            on.pointerover={@traced = id}
            on.pointerout={if @traced == id { @traced = none }}
            on.focusin={@traced = id}
            on.focusout={if @traced == id { @traced = none }}
          />
        }
        // A wire that finds no way round a block goes over it, so that it never vanishes.
        <svg width={board_width} height={board_height}><Wires traced={@traced}/></svg>
        <svg class="loose" width={board_width} height={board_height}><HeldWire/></svg>
      </div>
    </div>
  </div>
}
