// The kitchen clock is three hours ahead of the hall clock, and the attic candle is lit or
// guttering exactly when the kitchen clock is at twelve or six.
fn clocks_and_candle() -> Thread {
  Thread.new(
    [
      Thing { room: :hall, kind: :clock },
      Thing { room: :kitchen, kind: :clock },
      Thing { room: :attic, kind: :candle },
    ],
    [
      Law { first: 0, second: 1, tie: :ahead(1) },
      Law {
        first: 1,
        second: 2,
        tie: :together(Half { one: 0, other: 2 }, Half { one: 0, other: 1 }),
      },
    ],
    [3, 0, 1],
  )
}

test "watching one room narrows what the others can hold" {
  thread = clocks_and_candle()
  expect thread.possibilities([]).size == 8
  expect thread.possibilities([:hall]) == [[3, 0, 0], [3, 0, 1]]
  expect thread.possibilities([:attic]) == [[1, 2, 1], [3, 0, 1]]
  expect thread.possibilities([:attic, :kitchen]) == [[3, 0, 1]]
}

test "every possibility is drawn about as often as the others" {
  var thread = clocks_and_candle(), rng = random.new(1), counts = Map<Scene, Int>()
  for _ in 0..4000 {
    thread.redraw([], edit rng)
    counts.increment(thread.scene)
  }

  expect counts.size == 8 and counts.all((_, count) => 400 < count < 600)
}
