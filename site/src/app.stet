import widgets/dialog
import widgets/shortcuts
import widgets/toasts
import widgets/tooltips

import ./state/bench
import ./state/work
import ./views/alphabet_form { AlphabetForm }
import ./views/book { BookScreen }
import ./views/comparison { Comparison }
import ./views/conventions { Conventions }
import ./views/letters { Letters }
import ./views/toolbar { Toolbar }
import ./views/word_list { WordList }

type Command = back | next | undo | redo

const commands: List<shortcuts.Command<Command>> = [
  shortcuts.Command { id: Command.back, label: "One step back", keys: "left" },
  shortcuts.Command { id: Command.next, label: "One step on", keys: "right" },
  shortcuts.Command { id: Command.undo, label: "Undo", keys: "mod+z" },
  shortcuts.Command { id: Command.redo, label: "Redo", keys: "mod+shift+z" },
]

fn run_command(command: Command) {
  match command {
    :back => bench.step_by(-1)
    :next => bench.step_by(1)
    :undo => work.undo_change()
    :redo => work.redo_change()
  }
}

view Page() {
  var listener = shortcuts.Listener()
  var is_declaring = false
  var is_book_open = false

  // The arrow keys are left to the browser while the stepper is out of sight.
  live usable = commands.filter(command => not @is_book_open or command.id is :undo | :redo)

  fn open_book() {
    @is_book_open = true
    Window.focus("book")
    Window.scroll("html", 0, 0)
  }

  fn close_book() {
    @is_book_open = false
    Window.focus("open-book")
  }

  fn follow(first_id: Int, second_id: Int) {
    @is_book_open = false
    bench.explain(first_id, second_id, wanted: :agreed)
  }

  fn declare_first_alphabet() {
    @is_book_open = false
    @is_declaring = true
  }

  <div
    class.shows-book={@is_book_open}
    on.keydown={if @listener.press(event, @usable) is some(command) { run_command(command) }}
  >
    <header class="masthead">
      <hgroup>
        <h1>"Why This Word Comes First"</h1>
        <p>"Your community's own alphabetical order, one step at a time"</p>
      </hgroup>
      <Toolbar
        is_book_open={@is_book_open}
        on.start={declare_first_alphabet()}
        on.open_book={open_book()}
      />
    </header>
    if work.is_unreadable {
      <p class="alert danger" role="alert">
        "The work saved in this browser couldn't be read, so this is the sample. If you downloaded your work, open that file."
      </p>
    }
    if @is_book_open {
      <BookScreen on.close={close_book()} on.follow={follow(value.0, value.1)}/>
    }
    // This is only hidden, so that the word list keeps its search and its filter.
    <main hidden={@is_book_open}>
      <Comparison/>
      <WordList/>
      <Letters on.revise={@is_declaring = true}/>
      <Conventions/>
    </main>
    if @is_declaring { <AlphabetForm on.close={@is_declaring = false}/> }
    <dialog.ConfirmDialog/>
    <toasts.ToastList/>
    <tooltips.Tooltips/>
  </div>
}
