import icons { Icon }
import uploads
import widgets/menus

import ../rules/convention { Convention }
import ../rules/dictionary { Dictionary }
import ../state/files
import ../state/work

pub view Toolbar(is_book_open: Bool, on.start, on.open_book) {
  action start_empty() {
    skip if running

    if not await files.may_replace("Start empty") { return }
    files.begin_with(Dictionary(Convention {}))
    await on.start()
  }

  <div class="row toolbar">
    <button
      class="ghost icon tool"
      aria-label="Undo"
      data-tip="Undo"
      disabled={not work.history.can_undo()}
      on.click={work.undo_change()}
    >
      <Icon name={icons.undo_2}/>
    </button>
    <button
      class="ghost icon tool"
      aria-label="Redo"
      data-tip="Redo"
      disabled={not work.history.can_redo()}
      on.click={work.redo_change()}
    >
      <Icon name={icons.redo_2}/>
    </button>
    <uploads.FileButton
      class="ghost tool"
      accept=".json"
      multiple={false}
      on.files={for file in value { files.open_work(file) }}
    >
      "Open"
    </uploads.FileButton>
    <menus.Menu class="ghost tool">
      view label() { "Download" }
      <menus.MenuItem on.click={files.download_list()}>"The sorted list, as text"</menus.MenuItem>
      <menus.MenuItem on.click={files.download_work()}>
        "All the work, to open later"
      </menus.MenuItem>
    </menus.Menu>
    if not is_book_open {
      <button id="open-book" class="ghost tool" on.click={on.open_book()}>
        <Icon name={icons.book_open}/>"Dictionary"
      </button>
    }
    <button class="ghost tool outlined" on.click={start_empty()}>"Start your own"</button>
  </div>
}
