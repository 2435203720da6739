// Reads the runtime's own counts. They're exact, and don't depend on the machine or its load.
import runtime
import tasks

// The runtime only counts bytes under a limit. No test comes near this one.
const memory_limit = 1 << 30

// Runs `work` with a heap of its own, so that it can call `bytes_held`.
pub fn with_own_heap<E: Copy>(work: concurrent fn() fails E) {
  tasks.isolated(limits: tasks.Limits { memory: memory_limit }, work)
}

// The bytes in use on that heap, including the spare room of every List, Map and Set.
pub fn bytes_held() -> Int {
  memory_limit - (runtime.read(:memory_left) else panic("it's called under a memory limit"))
}

// How much work a call does, in the test runner's steps.
pub fn steps_of<E>(work: fn() fails E) -> Int fails E {
  start = steps_so_far()
  work()
  steps_so_far() - start
}

fn steps_so_far() -> Int {
  runtime.read(:test_steps) else panic("a test counts its steps")
}

test "the meter sees the work that's done inside a Map" {
  var squares = Map<Int, Int>()
  for key in 0..2000 { squares[key] = key * key }
  for key in 1000..2000 { squares.swap_remove(key) }
  expect steps_of(() => squares.shrink_to_fit()) >= 1000
}

test "the meter sees a Map's spare room, until it's freed" {
  with_own_heap(() => {
    start = bytes_held()
    var squares = Map<Int, Int>()
    for key in 0..1000 { squares[key] = key * key }
    for key in 1..1000 { squares.swap_remove(key) }
    expect bytes_held() - start >= 16_000
    squares.shrink_to_fit()
    expect bytes_held() - start < 200 and squares.size == 1
  })
}
