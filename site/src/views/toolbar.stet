// The buttons above the board.
import icons { Icon }
import ../rules/design { most_blocks }
import ../rules/nodes { BlockKind }
import ../state/history
import ../state/sea
import ../state/workshop

pub view Toolbar() {
  is_full = workshop.design.is_full()

  <div class="tools">
    <h2 class="eyebrow">
      if is_full { "Full at {most_blocks} blocks" } else { "Add a block" }
    </h2>
    for kind in BlockKind.all {
      <button
        class="small"
        aria-label="Add {kind.title}"
        data-tip={kind.about}
        disabled={is_full}
        on.click={workshop.add_block(kind)}
      >
        {kind.title}
      </button>
    }
    <div class="tools rest">
      <button class="small ghost" disabled={not history.can_undo} on.click={workshop.undo()}>
        <Icon name={icons.undo_2}/>"Undo"
      </button>
      <button class="small ghost" disabled={not history.can_redo} on.click={workshop.redo()}>
        <Icon name={icons.redo_2}/>"Redo"
      </button>
      <button class="small ghost" on.click={workshop.clear()}>
        <Icon name={icons.eraser}/>"Clear"
      </button>
      <button
        class="small ghost"
        data-tip="Replaces your wiring with one that suits this habitat. Yours is kept, to bring back."
        on.click={workshop.show_me(sea.habitat)}
      >
        <Icon name={icons.lightbulb}/>"Show me"
      </button>
      <button
        class="small ghost"
        data-tip="Brings back wiring of yours that Show me, Clear or Load best replaced. Press again for older ones."
        disabled={not workshop.can_bring_back}
        on.click={workshop.bring_back()}
      >
        <Icon name={icons.archive_restore}/>"Bring back"
      </button>
    </div>
  </div>
}
