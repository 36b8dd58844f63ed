import ./spantrees { Tree }

// The id tells pieces with the same floor apart.
fn piece_of(floor: i128, id: Int) -> Piece {
  Piece { floor, trees: :one(Tree { cost: floor, edges: [id] }) }
}

fn ids_left(take queue: Queue) -> List<Int> {
  var ids = List<Int>()
  while queue.pop() is some(piece) and piece.trees is :one(tree) { ids.extend(tree.edges) }
  ids
}

fn three_pieces() -> Queue {
  var queue = Queue.new()
  queue.push_all([piece_of(5, 0), piece_of(3, 1), piece_of(5, 2)])
  queue.commit()
  queue
}

test "the lowest floor goes first, and the newest among equals" {
  expect three_pieces().floor() == 3 and Queue.new().floor() is none
  expect ids_left(three_pieces()) == [1, 2, 0]
}

test "an undo goes back to the last commit" {
  var queue = three_pieces()
  _ = queue.pop()
  queue.push_all([piece_of(5, 3)])
  queue.commit()
  expect not queue.has_changed()

  for id in 4..4 + each(1..5) {
    _ = queue.pop()
    queue.push_all([piece_of(each(5, 6), id)])
  }

  expect queue.has_changed()
  queue.undo()
  expect ids_left(queue) == [3, 2, 0]
}
