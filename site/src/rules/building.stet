// The office block. A floor's number is its seed, so it's the same puzzle for everyone.
import ./charge { Material }
import ./deduction { needs_no_guessing, solves }
import ./grid { Grid }
import ./lobby { lobby }
import ./maker { make_puzzle, without_guessing }
import ./puzzle { Puzzle }

pub const top_floor = 999

pub type FloorNumber = Int where 1 <= it <= top_floor

table Room   | title: Str      | columns: Int | rows: Int | people: Int | most_steps: Int {
  lobby      | "Lobby"         | 4            | 3         | 3           | 6
  mail       | "Mail Room"     | 4            | 4         | 4           | 6
  kitchen    | "Kitchen"       | 5            | 4         | 5           | 6
  sales      | "Sales"         | 5            | 4         | 5           | 8
  accounts   | "Accounts"      | 5            | 5         | 6           | 7
  studio     | "Design Studio" | 5            | 5         | 6           | 9
  legal      | "Legal"         | 6            | 5         | 7           | 9
  servers    | "Server Room"   | 6            | 5         | 8           | 9
  archive    | "Archive"       | 6            | 6         | 8           | 10
  laboratory | "Laboratory"    | 6            | 6         | 9           | 10
  boardroom  | "Boardroom"     | 7            | 6         | 10          | 10
  penthouse  | "Penthouse"     | 7            | 7         | 10          | 12
}

pub const named_floors: Int = Room.all.size

pub fn title_of(number: FloorNumber) -> Text { Room.all.get(number - 1)?.title else "The Tower" }

// Above the named floors, the tower repeats the shapes of the larger half of them.
fn room_on(number: FloorNumber) -> Room {
  larger = Room.all[named_floors / 2..]
  Room.all.get(number - 1) else larger[(number - 1) % larger.size]
}

pub fn puzzle_on(number: FloorNumber) -> Puzzle {
  // These hold for the lobby too, though it's drawn by hand.
  claim needs_no_guessing(result)
  claim every full: List<Material> {
    solves(full, result, result.given) == (full == result.answer)
  }

  room = room_on(number)
  if room == :lobby { return without_guessing(lobby()) }
  make_puzzle(number, Grid { columns: room.columns, rows: room.rows }, room.people, room.most_steps)
}
