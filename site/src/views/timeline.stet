// The controls that move through a comparison.
import icons { Icon }

import ../state/bench
import ../story/chapters { Chapter, chapters }
import ../story/walk { Walk }

pub view Timeline(walk: Walk) {
  <ol class="timeline" aria-label="Passes">
    for chapter in chapters(walk) key chapter.title {
      <li><ChapterButton chapter={chapter} is_decided={walk.order() != :tie}/></li>
    }
  </ol>
}

view ChapterButton(chapter: Chapter, is_decided: Bool) {
  <button
    class="plain chapter"
    disabled={chapter.frames.is_empty()}
    aria-current={if chapter.frames.has(bench.position) { "step" } else { "false" }}
    on.click={bench.go_to(chapter.frames.first() else return)}
  >
    <span class="title">{chapter.title}</span>
    <small class="beads">
      if chapter.frames.is_empty() { "not needed" }
      for frame in chapter.frames {
        <span
          class="bead"
          class.reached={frame <= bench.position}
          class.decides={is_decided and frame == bench.last_position}
        ></span>
      }
    </small>
  </button>
}

pub view StepButtons() {
  live is_at_end = bench.position == bench.last_position

  <div class="row steps">
    <button class="primary play" on.click={bench.toggle_play()}>
      if bench.is_playing {
        <Icon name={icons.pause}/> "Pause"
      } else {
        <Icon name={icons.play}/> if @is_at_end { "Play from the start" } else { "Play" }
      }
    </button>
    <button
      data-tip="One step back"
      data-tip-keys="←"
      disabled={bench.position == 0}
      on.click={bench.step_by(-1)}
    >
      <Icon name={icons.chevron_left}/>"Back"
    </button>
    <button
      data-tip="One step on"
      data-tip-keys="→"
      disabled={@is_at_end}
      on.click={bench.step_by(1)}
    >
      "Next"<Icon name={icons.chevron_right}/>
    </button>
    <button disabled={@is_at_end} on.click={bench.go_to_decision()}>
      <span class="bead decides"></span>"Deciding moment"
    </button>
    <small class="end muted count">"Step {bench.position + 1} of {bench.frames.size}"</small>
  </div>
}
