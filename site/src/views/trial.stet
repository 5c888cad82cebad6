// Sets what is being tried beside what was agreed.
import ../rules/dictionary { Version }
import ../state/bench
import ../state/work
import ../story/differences { differences }
import ../story/narration { summary }

pub view TrialNotice() {
  live moved = work.rows.count(row => row.has_moved())

  <div class="trial">
    <p role="status">
      <strong>
        if @moved == 0 { "No word moves" } else { "{@moved.with_commas()} words move" }
      </strong>
      " with what you're trying:"
    </p>
    <ul>
      for difference in differences(work.dictionary) { <li>{difference}</li> }
    </ul>
    <div class="row">
      <button class="small primary" on.click={work.adopt()}>"Agree to this"</button>
      <button class="small ghost" on.click={work.abandon()}>"Go back to what was agreed"</button>
    </div>
  </div>
}

// How the two words fare under each convention. Either can be stepped through.
pub view Versions() {
  <div class="versions" role="group" aria-label="Convention to step through">
    for version in Version.all {
      walk = bench.walk_under(version) else continue
      <button
        class="plain version"
        aria-pressed={version == bench.version}
        on.click={bench.show_version(version)}
      >
        <strong>
          if version == :agreed { "As agreed" } else { "On trial" }
        </strong>
        <span class="word">{summary(walk)}</span>
      </button>
    }
  </div>
}
