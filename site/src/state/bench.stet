// The two words that are being compared, and how far their comparison has been stepped.
import ../rules/dictionary { Version, toggled }
import ../rules/notation { write_word }
import ../rules/splitting { Word }
import ../story/choosing { Pick, closest_pair, walk_between }
import ../story/walk { Frame, Side, Walk }
import ./work

const frame_time = 1.8s

pub var picks = closest_pair(work.rows)
pub var version = Version.trial
pub var is_playing = false

// None stands for the deciding moment, so the stepper follows that when the convention changes.
var stepped_to: Int? = none

pub live current_walk = walk_under(@version)
pub live frames: List<Frame> = @current_walk?.frames() else []
pub live last_position = max(@frames.size - 1, 0)
pub live position = min(@stepped_to else @last_position, @last_position)

pub fn walk_under(wanted: Version) -> Walk? {
  walk_between(@picks[0], @picks[1], work.dictionary, wanted)
}

pub fn show_version(wanted: Version) {
  @version = wanted
  go_to_decision()
}

// Every change is made to the trial, so that's where its effect can be seen.
task follow_changes {
  restart on work.untitled

  @version = :trial
}

pub fn choose(side: Side, pick: Pick) {
  @picks[Int(side)] = pick
  go_to_decision()
}

pub fn suggest_pair() {
  @picks = closest_pair(work.rows)
  go_to_decision()
}

pub fn explain(first_id: Int, second_id: Int, wanted: Version = :trial) {
  @picks = [:listed(first_id), :listed(second_id)]

  // With nothing on trial the two are the same, and breaks can only be marked on the trial.
  @version = if work.is_on_trial { wanted } else { :trial }
  go_to_decision()
  Window.scroll_to("comparison")
  Window.focus("comparison")
}

pub fn go_to_decision() {
  @is_playing = false
  @stepped_to = none
}

pub fn go_to(wanted: Int) {
  @is_playing = false
  @stepped_to = if wanted >= @last_position { none } else { max(wanted, 0) }
}

pub fn step_by(steps: Int) { go_to(@position + steps) }

pub fn toggle_play() {
  if not @is_playing and @position == @last_position { @stepped_to = 0 }
  @is_playing = not @is_playing
}

task play {
  run while @is_playing

  loop {
    await sleep(frame_time)
    if @position + 1 >= @last_position { go_to_decision() } else { @stepped_to = @position + 1 }
  }
}

pub fn toggle_break(side: Side, at: Int) {
  pick = @picks[Int(side)]
  if pick.entry(work.dictionary.entries) is some(entry) {
    // A bar in the typed text would no longer match the entry, so the pick is tied to that.
    @picks[Int(side)] = :listed(entry.id)
    work.toggle_break(entry.id, at)
  } else if pick.word([], :trial) is some(word) {
    @picks[Int(side)] = :typed(write_word(Word { ..word, breaks: toggled(word.breaks, at) }))
  }
}
