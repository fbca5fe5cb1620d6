import ./charge { Material }
import ./lobby { lobby }

test "a chart keeps its place while its person is still in focus" {
  start = Focus(Board(lobby(), []))
  expect start == Focus { tile: 5, people: [0, 1] }
  expect start.moved_to(lobby(), 5) == start
  expect start.moved_to(lobby(), 6).people == [0, 2]
  expect start.moved_to(lobby(), 9).people == [2, 1]
}

test "following someone goes to their first gap, or their first unknown tile if none is left" {
  fresh = Board(lobby(), [])
  started = Board(lobby(), List.filled(7, some(Material.wood)))
  expect Focus(fresh).following(fresh, 2) == Focus { tile: 6, people: [2, 0] }
  expect Focus(fresh).following(started, 2) == Focus { tile: 9, people: [2, 1] }
  expect Focus(fresh).following(started, 0) == Focus { tile: 5, people: [0, 1] }
}
