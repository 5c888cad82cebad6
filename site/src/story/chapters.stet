// Groups the frames of a comparison into the splitting and the passes.
import ./names { pass_name }
import ./walk { Walk }

// `frames` has the positions of the chapter's frames, and is empty if a pass is never reached.
pub data Chapter { title: Text, frames: List<Int> = [] }

pub fn chapters(walk: Walk) -> List<Chapter> {
  var found = walk.passes.map(pass => Chapter { title: pass_name(pass) })
  found.insert(0, Chapter { title: "Split" })
  for position, frame in walk.frames() {
    chapter = if frame is :weigh(step) { step.pass + 1 } else { 0 }
    found[chapter].frames.push(position)
  }

  found
}
