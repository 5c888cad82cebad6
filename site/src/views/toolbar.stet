import icons { Icon }

import ../state/work

pub view Toolbar() {
  <div class="row toolbar">
    <button
      class="ghost icon tool"
      aria-label="Undo"
      data-tip="Undo"
      disabled={not work.history.can_undo()}
      on.click={work.undo_change()}
    >
      <Icon name={icons.undo_2}/>
    </button>
    <button
      class="ghost icon tool"
      aria-label="Redo"
      data-tip="Redo"
      disabled={not work.history.can_redo()}
      on.click={work.redo_change()}
    >
      <Icon name={icons.redo_2}/>
    </button>
  </div>
}
