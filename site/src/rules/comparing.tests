fn trail(first: SortKey, second: SortKey) -> Text {
  steps(first, second).map(step => "{step.pass}.{step.position} {step.order.name}").join(", ")
}

test "the first difference decides, whatever later passes would say" {
  expect trail([[[1], [2], [9]], [[5]]], [[[1], [3], [0]], [[0]]]) == "0.0 tie, 0.1 first"
}

test "a word that ends comes first" {
  expect trail([[[1], [2]]], [[[1]]]) == "0.0 tie, 0.1 second"
  expect trail([[]], [[[0]]]) == "0.0 first"
}

test "a later pass is reached once both words have ended together" {
  expect trail([[[1]], [[1, 0]]], [[[1]], [[0]]]) == "0.0 tie, 0.1 tie, 1.0 second"
}

test "words that tie go through every pass" {
  expect trail([[[1]], [[0]]], [[[1]], [[0]]]) == "0.0 tie, 0.1 tie, 1.0 tie, 1.1 tie"
}
