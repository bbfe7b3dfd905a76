import ./helpers { parsed }

fn forest_of(text: Str) -> Forest { Forest.of(parsed(text)) }

test "each connected part has its own root, whichever way its queues point" {
  forest = forest_of("a 1 -> 1 b\nc 1 -> 1 d\ne 1 -> 1 b\nd 1 -> 1 d")
  expect forest.places.map(place => place.root) == [0, 0, 2, 2, 0]
  expect forest.order == [0, 1, 4, 2, 3]
}

test "a path goes only as far toward the root as it has to" {
  forest = forest_of("a 1 -> 1 b\nb 1 -> 1 c\nd 1 -> 1 b\nd 1 -> 1 e")
  expect forest.path(2, 4).map(queue => queue.line) == [2, 3, 4]
  expect forest.path(4, 2).map(queue => queue.line) == [4, 3, 2]
  expect forest.path(3, 3).is_empty()
}
