// Why the solver's answer is the shortest. Nothing here runs.
part of solver

import ./likeness { are_twins, spelled_with_hunger }
import ./moves { Move }
import ./promises
import ./rules { Model, Sequence }

// A breadth-first search, part way through. `paths` has each sequence that has joined the queue.
// Every choice has been tried after the first `done` of them, and the first `tried` after the next.
spec data Search { start: Model, choices: [Move], paths: [[Move]], done: Int, tried: Int }

// The search has found a twin of where these moves lead, in no more moves.
spec fn Search.covers(self, moves: [Move]) -> Bool {
  any path in @paths {
    path.size <= moves.size and are_twins(@start.after(path), @start.after(moves))
  }
}

spec fn Search.is_sound(self) -> Bool {
  opaque

  0 <= @done <= @paths.size
    and 0 <= @tried <= @choices.size
    and (every move: Move { @choices.has(move) == @start.offers(move) })
    and @covers([])
    and (every path in @paths { not @start.after(path).is_fed() })
    and (every j in 0..@paths.size {
      every i in 0..j { @paths[i].size <= @paths[j].size }
    })
    and (every i in 0..@done {
      every move in @choices { @covers(@paths[i] + [move]) }
    })
    and (@done == @paths.size or every path in @paths { path.size <= @paths[@done].size + 1 })
    and (@done == @paths.size or every k in 0..@tried { @covers(@paths[@done] + [@choices[k]]) })
}

spec fn Search.is_trying(self) -> Bool { 0 <= @done < @paths.size and 0 <= @tried < @choices.size }

spec fn Search.next_path(self) -> [Move] {
  require @is_trying()

  @paths[@done] + [@choices[@tried]]
}

proof fn begin_search(start: Model, choices: [Move]) {
  require not start.is_fed(), every move: Move { choices.has(move) == start.offers(move) }
  claim Search { start, choices, paths: [[]], done: 0, tried: 0 }.is_sound()
}

proof fn keep_path(search: Search) {
  require search.is_sound(), search.is_trying(), not search.start.after(search.next_path()).is_fed()

  spec next = Search {
    ..search,
    paths: search.paths + [search.next_path()],
    tried: search.tried + 1,
  }

  claim next.is_sound()
}

// The search has dealt with every sequence that's no longer than the one that it's extending.
spec fn Search.has_passed(self, count: Int) -> Bool {
  @done == @paths.size or (0 <= @done < @paths.size and count <= @paths[@done].size)
}

proof fn nothing_passed_feeds(search: Search) {
  require search.is_sound()
  claim every way: Sequence {
    if search.has_passed(way.moves.size) { not search.start.is_fed_by(way) }
  } by {
    passed_is_hungry(search, way.moves)
  }
}

proof fn passed_is_hungry(search: Search, moves: [Move]) {
  require search.is_sound()
  claim if search.has_passed(moves.size) { not search.start.after(moves).is_fed() } by {
    passed_is_covered(search, moves)
  }
}

proof fn passed_is_covered(search: Search, moves: [Move]) {
  require search.is_sound(), search.has_passed(moves.size)
  claim search.covers(moves)

  if moves.last() is some(last) {
    (start, earlier) = (search.start, moves[..moves.size - 1])
    passed_is_covered(search, earlier)
    if search.paths.find_where(
      path => path.size <= earlier.size and are_twins(start.after(path), start.after(earlier))
    ) is some(at) {
      path = search.paths[at]
      prove at < search.done
      likeness.move_keeps_twins(start.after(path), start.after(earlier), last)
      promises.plumbing_is_kept(start, path)
      if start.offers(last) {
        prove search.covers(path + [last])
        cover_twin(search, path + [last], moves)
      } else {
        prove start.after(path).played(last) == start.after(path)
      }
    }
  }
}

proof fn cover_twin(search: Search, covered: [Move], moves: [Move]) {
  require search.covers(covered), covered.size <= moves.size
  require are_twins(search.start.after(covered), search.start.after(moves))
  claim search.covers(moves)
}

// These tie the solver's own set and queue to the search.
spec fn has_seen(search: Search, seen: [Text]) -> Bool {
  seen.size == search.paths.size
    and every at, path in search.paths { seen[at] == spelled_with_hunger(search.start.after(path)) }
}

spec fn has_queued(search: Search, queue: [Attempt], from: Int) -> Bool {
  from >= 0 and from + queue.size == search.paths.size and every at, attempt in queue {
    attempt.moves == search.paths[from + at]
      and attempt.heart.model() == search.start.after(attempt.moves)
  }
}

proof fn seen_has_twin(search: Search, seen: [Text]) {
  require search.is_sound(), search.is_trying(), has_seen(search, seen)

  spec reached = search.start.after(search.next_path())

  require any known in seen { known == spelled_with_hunger(reached) }

  claim Search { ..search, tried: search.tried + 1 }.is_sound()

  if seen.find_where(known => known == spelled_with_hunger(reached)) is some(at) {
    promises.plumbing_is_kept(search.start, search.paths[at])
    promises.plumbing_is_kept(search.start, search.next_path())
    likeness.one_key_makes_twins(search.start.after(search.paths[at]), reached)
  }
}
