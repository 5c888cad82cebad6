// Compares two words one step at a time.
import ./weighing { SortKey, Weight }

// Which of two things comes first.
pub type Order = first | second | tie

// One look at a position in a pass. A pass's last position is where its words have ended.
pub data Step { pass: Size, position: Size, order: Order }

// Returns every step up to the one that decides, or all of them if the words tie.
pub fn steps(first: SortKey, second: SortKey) -> List<Step> {
  require first.size == second.size

  // Stepping reaches the same answer as comparing the two keys at once, as the list does.
  claim (verdict(result) == :first) == (first < second)
  claim (verdict(result) == :second) == (second < first)

  // Only the last step decides, and a pass is only reached if all those before it have tied.
  claim every i in 0..result.size - 1 { result[i].order == :tie }
  claim every step in result {
    step.pass < first.size and every pass in 0..step.pass { first[pass] == second[pass] }
  }

  // A word is put first by a pass in which it's the lighter.
  claim if result.last() is some(step) and step.order == :first {
    first[step.pass] < second[step.pass]
  }

  var taken = List<Step>()
  for pass in 0..first.size {
    invariant every earlier in 0..pass { first[earlier] == second[earlier] }

    shared = shared_size(first[pass], second[pass])
    for position in 0..shared { taken.push(Step { pass, position, order: :tie }) }

    order = order_of(first[pass].get(shared), second[pass].get(shared))
    taken.push(Step { pass, position: shared, order })
    if order != :tie { return taken }
  }

  taken
}

pub fn verdict(taken: [Step]) -> Order { taken.last()?.order else :tie }

// How many weights two words have in common before they differ or one ends.
fn shared_size(first: [Weight], second: [Weight]) -> Size {
  claim result <= first.size and result <= second.size
  claim every at in 0..result { first[at] == second[at] }
  claim result == first.size or result == second.size or first[result] != second[result]

  var size = 0
  while size < first.size and size < second.size and first[size] == second[size] { size += 1 }

  size
}

// A word that has ended comes before one that goes on.
fn order_of(first: read Weight?, second: read Weight?) -> Order {
  match (first, second) {
    (none, none) => :tie
    (none, some(_)) => :first
    (some(_), none) => :second
    (some(a), some(b)) => if a < b { :first } else if b < a { :second } else { :tie }
  }
}
