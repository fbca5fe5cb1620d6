import ./charge { sparks_of }
import ./model

fn charges(steps: [List<Move>]) -> List<List<Int>> {
  steps.map(moves => moves.map(move => move.to()).sorted())
}

fn choices_on(flooring: [Material?]) -> List<Choices> { flooring.map(tile => Choices(tile)) }

// The last is the one at the doorknob.
fn moves_of(walk: [Material]) -> List<Move> {
  var moves = List<Move>()
  for material in walk {
    moves.push(Move { from: moves.last()?.to() else 0, material })
  }

  moves + [Move { from: moves.last()?.to() else 0, material: :metal }]
}

fn expect_exactly(steps: [List<Move>], walks: [List<Material>]) {
  made = walks.map(walk => moves_of(walk))
  expect steps.size == made[0].size
  for at, moves in steps {
    expected = Set.of(made.map(walk => walk[at]))
    expect moves.size == expected.size and moves.all(move => expected.has(move))
  }
}

test "the list narrows the charges that the flooring allows" {
  strip = choices_on([:carpet, none, :carpet])
  expect charges(moves_by_flooring(strip)) == [[1], [0, 1, 2], [1, 2, 3], [0, 0, 0]]
  expect charges(moves_that_fit(strip, [1, 1])) == [[1], [0], [1], [0]]
  expect charges(moves_that_fit(strip, [4])) == [[], [], [], []]
}

test "the doorknob releases each charge that could reach it, which may be none" {
  expect moves_that_fit(choices_on([:carpet, none]), [1])[2].map(move => move.from).sorted()
    == [0, 1]
  expect moves_by_flooring([]) == [[Move { from: 0, material: :metal }]]
}

test "a chart has the moves of the fillings that give the list, and no others" (
  strip: model.ChoiceStrip,
  pick: u16,
) {
  walks = model.picks(strip)
  list = sparks_of(walks[Int(pick) % walks.size])
  expect_exactly(moves_that_fit(strip, list), walks.filter(walk => sparks_of(walk) == list))
}

test "without the list, a chart has the moves of every filling" (strip: model.ChoiceStrip) {
  expect moves_by_flooring(strip).size == strip.size + 1
  expect_exactly(moves_by_flooring(strip), model.picks(strip))
}
