import widgets/combobox

import ../state/bench
import ../state/work
import ../story/choosing { suggestions }
import ../story/walk { Side }

// A field that takes a word from the list, or any other.
pub view Picker(side: Side) {
  live pick = bench.picks[Int(side)]
  live chosen = @pick.entry(work.dictionary.entries)
  live text: Text = if @pick is :typed(typed) { typed } else { @chosen?.spelling else "" }
  live options = suggestions(work.rows, if @pick is :typed(_) { @text } else { "" })

  <div class="picker is-{side.name}">
    <div class="about">
      <label for="word-{side.name}">{side.label}</label>
      <small class="meaning muted">
        if @chosen is some(entry) {
          {entry.meaning}
        } else if not @text.is_blank() {
          "not in the list as typed"
        }
      </small>
    </div>
    <combobox.Combobox
      id="word-{side.name}"
      class="word field"
      spellcheck="false"
      autocapitalize="off"
      text={@text}
      options={@options}
      no_options=""
      on.input={bench.choose(side, :typed(value))}
      on.pick={bench.choose(side, :listed(value.id))}
    >
      view row(entry) {
        <span class="word suggestion">{entry.spelling}</span> " "
        <small class="muted">{entry.meaning}</small>
      }
    </combobox.Combobox>
  </div>
}
