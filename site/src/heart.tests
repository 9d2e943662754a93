fn chamber(capacity: Size, first_id: Int, count: Size) -> Chamber {
  Chamber { capacity, beads: List.filled_by(count, i => Bead { id: first_id + i, color: :red }) }
}

fn tube(from: Size, to: Size, id: Int) -> Tube {
  Tube { from, to, beads: [Bead { id, color: :blue }], has_latch: true }
}

// Chamber 0 holds beads 0 to 3. It forks to chambers 1 and 2, which lead back to it.
fn fork(first_room: Size, second_room: Size) -> Heart {
  chambers = [chamber(4, 0, 4), chamber(first_room + 1, 10, 1), chamber(second_room + 2, 20, 2)]
  tubes = [tube(0, 1, 100), tube(0, 2, 200), tube(1, 0, 300), tube(2, 0, 400)]
  Heart.of(chambers, tubes) else panic("the fork is sound")
}

fn ids(heart: Heart) -> List<List<Int>> {
  heart.chambers.map(chamber => chamber.beads.map(bead => bead.id))
}

test "each bead takes the route with the most room, and the first route wins a tie" {
  var heart = fork(2, 4)
  expect heart.squeeze(0) == [1, 1, 0, 1]
  expect ids(heart) == [[], [10, 100], [20, 21, 200, 0, 1]]
}

test "a squeeze stops when there's no room at the end of any route" {
  var heart = fork(1, 0)
  expect heart.squeeze(0) == [0]
  expect ids(heart) == [[1, 2, 3], [10, 100], [20, 21]]
  expect heart.squeeze(0) == []
}

test "beads don't go backward, even to the only chamber with room" {
  var heart = Heart.of([chamber(4, 0, 0), chamber(2, 10, 2)], [tube(0, 1, 100)]) else panic("sound")
  expect heart.squeeze(1) == []
  expect ids(heart) == [[], [10, 11]]
}

test "a latched route is passed over until it's snapped open again" {
  var heart = fork(2, 4)
  heart.snap(1)
  expect heart.squeeze(0) == [0, 0]
  heart.snap(1)
  expect heart.squeeze(0) == [1, 1]
}

test "a heart that's overfull, or has a tube to nowhere, is refused" {
  expect Heart.of([chamber(1, 0, 2)], []) is none
  expect Heart.of([chamber(1, 0, 1)], [tube(0, 1, 100)]) is none
  expect Heart.of([chamber(1, 0, 1)], [tube(0, 0, 100)]) is none
}

expect [0, 1, 2].map(index => fork(1, 1).tie_rank(index)) == [some(1), some(2), none]
