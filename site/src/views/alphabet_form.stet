import ../rules/declaring { declaration_of }
import ../state/work
import ./form_dialog { FormDialog }

pub view AlphabetForm(on.close) {
  var shown = declaration_of(work.dictionary.trial)
  var draft = @shown
  var problem = ""

  fn submit() {
    convention = @draft.applied_to(work.dictionary.trial) catch refusal {
      @problem = refusal.reason
      return
    }

    if work.declare(@shown, convention) {
      on.close()
    } else {
      @shown = declaration_of(work.dictionary.trial)
      @problem = "The alphabet has been changed in another tab. Cancel to see that one, or press again to replace it with this."
    }
  }

  <FormDialog label="Letters and marks" is_changed={@draft != @shown} on.close={on.close()}>
    <form on.submit={submit()}>
      <h2>"Letters and marks"</h2>
      <label>
        "Letters, in order"
        <textarea
          id="letters"
          class="word"
          spellcheck="false"
          autocapitalize="off"
          value={edit @draft.letters}
        ></textarea>
        <small>
          "Write each once, in small letters, with spaces between. A mark that you write here, as in ñ, is part of its letter."
        </small>
      </label>
      <label>
        "Tone marks, in order"
        <input id="tone-marks" class="word" autocapitalize="off" value={edit @draft.tone}/>
        <small>"Show each mark on any one letter: á à"</small>
      </label>
      <label>
        "Nasal marks, in order"
        <input id="nasal-marks" class="word" autocapitalize="off" value={edit @draft.nasal}/>
      </label>
      <label>
        "Signs for the glottal stop"
        <input id="glottal-signs" class="word" autocapitalize="off" value={edit @draft.glottal}/>
        <small>"They all count as the same sign."</small>
      </label>
      if not @problem.is_empty() { <p class="alert danger" role="alert">{@problem}</p> }
      <footer>
        <button type="button" on.click={on.close()}>"Cancel"</button>
        <button class="primary">"Use this alphabet"</button>
      </footer>
    </form>
  </FormDialog>
}
