import widgets/dialog
import widgets/shortcuts
import widgets/toasts
import widgets/tooltips

import ./state/bench
import ./state/work
import ./views/alphabet_form { AlphabetForm }
import ./views/comparison { Comparison }
import ./views/conventions { Conventions }
import ./views/letters { Letters }
import ./views/toolbar { Toolbar }
import ./views/word_list { WordList }

type Command = back | next | undo | redo

const commands: List<shortcuts.Command<Command>> = [
  shortcuts.Command { id: Command.back, label: "One step back", keys: "left" },
  shortcuts.Command { id: Command.next, label: "One step on", keys: "right" },
  shortcuts.Command { id: Command.undo, label: "Undo", keys: "mod+z" },
  shortcuts.Command { id: Command.redo, label: "Redo", keys: "mod+shift+z" },
]

fn run_command(command: Command) {
  match command {
    :back => bench.step_by(-1)
    :next => bench.step_by(1)
    :undo => work.undo_change()
    :redo => work.redo_change()
  }
}

view Page() {
  var listener = shortcuts.Listener()
  var is_declaring = false

  <div on.keydown={if @listener.press(event, commands) is some(command) { run_command(command) }}>
    <header class="masthead">
      <hgroup>
        <h1>"Why This Word Comes First"</h1>
        <p>"Your community's own alphabetical order, one step at a time"</p>
      </hgroup>
      <Toolbar on.start={@is_declaring = true}/>
    </header>
    if work.is_unreadable {
      <p class="alert danger" role="alert">
        "The work saved in this browser couldn't be read, so this is the sample. If you downloaded your work, open that file."
      </p>
    }
    <main>
      <Comparison/>
      <WordList/>
      <Letters on.revise={@is_declaring = true}/>
      <Conventions/>
    </main>
    if @is_declaring { <AlphabetForm on.close={@is_declaring = false}/> }
    <dialog.ConfirmDialog/>
    <toasts.ToastList/>
    <tooltips.Tooltips/>
  </div>
}
