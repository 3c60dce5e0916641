// A full disk of 100 blocks, in which these runs have been freed.
fn with_gaps(gaps: [(Size, Size)]) -> Space {
  var space = Space.new(100)
  _ = space.place(100)
  for (start, count) in gaps { space.release(Run { start, count }) }
  space
}

fn Space.place(edit self, count: Size, goal: Size? = none) -> Run {
  @reserve(count)
  @allocate(Request { count, expected: count, goal })
}

fn Space.free_runs(self) -> List<Run> {
  @runs.count_by_end.iter().map((end, count) => run_ending_at(end, count))
}

test "reserving takes a count and no position" {
  var space = Space.new(10)
  space.reserve(7)
  expect space.available() == 3 and space.free_runs() == [Run { start: 0, count: 10 }]
  space.cancel(7)
  expect space.available() == 10
}

test "a file gets the tightest run that holds it" {
  var space = with_gaps([(0, 9), (20, 3), (30, 5), (40, 5)])
  expect space.place(4) == Run { start: 30, count: 4 }
}

test "a file carries on at its goal only if there's room" {
  var space = with_gaps([(0, 9), (20, 3), (30, 5)])
  expect space.place(2, goal: 0) == Run { start: 0, count: 2 }
  expect space.place(4, goal: 20) == Run { start: 30, count: 4 }
}

test "room is left for the blocks that are expected next" {
  var space = with_gaps([(0, 9), (20, 3)])
  space.reserve(8)
  expect space.allocate(Request { count: 2, expected: 8, goal: none }) == Run { start: 0, count: 2 }
}

test "a file that fits nowhere starts in the largest run" {
  var space = with_gaps([(0, 2), (20, 6), (30, 5)])
  expect space.place(9) == Run { start: 20, count: 6 }
  expect space.reserved == 3
}

test "a freed run joins its neighbors" {
  expect with_gaps([(0, 2), (5, 3), (2, 3)]).free_runs() == [Run { start: 0, count: 8 }]
}

const disk_blocks = 40

type Count = Int where 1 <= it <= 12
type Step = allocate(Count, u8) | release(u8)

test "each block is either free or allocated once" (steps: List<Step>) {
  var space = Space.new(disk_blocks), held = List<Run>()
  for step in steps {
    match step {
      :allocate(count, goal) => if count <= space.available() {
        run = space.place(count, goal: goal)
        expect 1 <= run.count <= count
        space.cancel(count - run.count)
        held.push(run)
      }
      :release(pick) => if held.size > 0 { space.release(held.remove(Int(pick) % held.size)) }
    }

    free = space.free_runs()
    var next = 0
    for run in (free + held).sorted_by(run => run.start) {
      expect run.start == next
      next = run.end()
    }

    expect next == disk_blocks and space.available() == free.sum(run => run.count)
    for i in 1..free.size { expect free[i - 1].end() < free[i].start }
  }
}
