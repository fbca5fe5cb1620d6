// What the player is looking at: one unknown tile, and the people whose routes cross on it.
import ./board { Board }
import ./grid { Heading }
import ./puzzle { Puzzle, gaps }

// `people` is in the order that their charts are shown.
pub data Focus { tile: Int, people: List<Int> }

pub fn Focus.new(board: Board) -> Focus {
  tile = gaps(board.floor).first() else gaps(board.puzzle.given)[0]
  Focus { tile, people: board.puzzle.people_on(tile) }
}

// Someone who crosses both tiles keeps their place, so their chart stays under the pointer.
pub fn Focus.moved_to(self, puzzle: Puzzle, tile: Int) -> Focus {
  var people = puzzle.people_on(tile)
  if people.first() == @people.last() or people.last() == @people.first() { people.reverse() }
  Focus { tile, people }
}

// Puts this person first, and goes to the first gap on their route.
pub fn Focus.following(self, board: Board, person: Int) -> Focus {
  unknown = board.puzzle.routes[person].tiles.filter(tile => board.puzzle.is_unknown(tile))
  tile = unknown.first_where(tile => board.floor[tile] is none) else unknown[0]
  Focus { tile, people: board.puzzle.people_on(tile).sorted_by(other => other != person) }
}

// Goes to the next unknown tile that way. It wraps into the next row or column, so that the arrow
// keys reach every one.
pub fn Focus.stepped(self, puzzle: Puzzle, heading: Heading) -> Focus {
  var unknown = gaps(puzzle.given)
  if heading.down != 0 { unknown.sort_by(tile => puzzle.grid.spot_of(tile).column) }
  at = unknown.find(@tile) else panic("the focus is always on an unknown tile")
  @moved_to(puzzle, unknown[(at + heading.across + heading.down).floor_mod(unknown.size)])
}
