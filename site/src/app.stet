import widgets/shortcuts
import widgets/tooltips

import ./state/bench
import ./views/alphabet_form { AlphabetForm }
import ./views/letters { Letters }
import ./views/comparison { Comparison }
import ./views/conventions { Conventions }
import ./views/word_list { WordList }

type Command = back | next

const commands: List<shortcuts.Command<Command>> = [
  shortcuts.Command { id: Command.back, label: "One step back", keys: "left" },
  shortcuts.Command { id: Command.next, label: "One step on", keys: "right" },
]

fn run_command(command: Command) {
  match command {
    :back => bench.step_by(-1)
    :next => bench.step_by(1)
  }
}

view Page() {
  var listener = shortcuts.Listener()
  var is_declaring = false

  <div on.keydown={if @listener.press(event, commands) is some(command) { run_command(command) }}>
    <header class="masthead">
      <hgroup>
        <h1>"Why This Word Comes First"</h1>
        <p>"Your community's own alphabetical order, one step at a time"</p>
      </hgroup>
    </header>
    <main>
      <div class="bench">
        <Comparison/>
        <Letters on.revise={@is_declaring = true}/>
        <Conventions/>
      </div>
      <WordList/>
    </main>
    if @is_declaring { <AlphabetForm on.close={@is_declaring = false}/> }
    <tooltips.Tooltips/>
  </div>
}
