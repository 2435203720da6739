// Times each kind of call on a large collection. The argument is the number of keys.
import groups { Groups }
import random

fn report(name: Str, taken: Duration, calls: Int) {
  nanoseconds = taken.micros() * 1000 / calls
  Console.print("{name.pad_end(36)}{nanoseconds.with_commas().pad_start(14)} ns")
}

fn timed<E>(name: Str, calls: Int, call: fn(Int) fails E) fails E {
  start = Clock.monotonic()
  for at in 0..calls { call(at) }
  report(name, Clock.monotonic() - start, calls)
}

fn time_restart(numbers: Groups<Int>) {
  var saved = List<u8>(), loaded = Groups<Int>.new()
  timed("groups, all of them", 1, _ => { _ = numbers.groups() })
  timed("save", 1, _ => { saved = numbers.save() })
  timed("load", 1, _ => { loaded = Groups<Int>.load(saved, run: 1) })
  Console.print("{loaded.group_count()} groups were saved in {saved.size} bytes")
}

fn time_random_calls(count: Int) {
  var numbers = Groups<Int>.new(), rng = random.new(1), together = 0
  timed("add", count, key => { numbers.add(key) })
  timed("merge", count, _ => { numbers.merge(rng.below(count), rng.below(count)) })
  timed("are_together", count, _ => {
    together += Int(numbers.are_together(rng.below(count), rng.below(count)))
  })

  timed("move", count, _ => { numbers.move(rng.below(count), rng.below(count)) })
  timed("split_off", count, _ => { numbers.split_off(rng.below(count)) })
  time_restart(numbers)

  var keys = List.filled_by(count, key => key)
  rng.shuffle(edit keys)
  timed("remove", count, at => { numbers.remove(keys[at]) })
  Console.print("{together} pairs were together, and {numbers.stored_nodes()} nodes are left")
}

// Every key has a handle, the tree is as tall as it can be, and it's emptied from the root down.
fn time_one_large_group(count: Int) {
  var numbers = Groups<Int>.new(), listed = 0
  timed("add and handle_of", count, key => {
    numbers.add(key)
    _ = numbers.handle_of(key)
  })

  time_restart(numbers)

  var first = 0, half = 1
  timed("merge equal groups with handles", count - 1, _ => {
    numbers.merge(first, first + half)
    first += 2 * half
    if first + half >= count { (first, half) = (0, 2 * half) }
  })

  handle = numbers.handle_of(0)
  timed("members, of all the keys", 1, _ => {
    listed = (numbers.group(handle) else panic("no key has left")).members().size
  })

  timed("remove the oldest", count, _ => {
    oldest = numbers.group(handle)?.oldest() else panic("some keys are left")
    numbers.remove(oldest)
  })

  Console.print("{listed} keys were listed, and {numbers.stored_nodes()} nodes are left")
}

// The removals that rebuild a group or compact the storage take linear time, as does the one that
// ends a group with many handles.
fn time_slowest_removal(name: Str, count: Int, has_handles: Bool) {
  var numbers = Groups<Int>.new(), slowest = 0us
  for key in 0..count {
    numbers.add(key)
    if has_handles { _ = numbers.handle_of(key) }
    numbers.merge(0, key)
  }

  for key in 0..count {
    start = Clock.monotonic()
    numbers.remove(key)
    slowest = max(slowest, Clock.monotonic() - start)
  }

  report(name, slowest, calls: 1)
}

// Each Text key, and each group's set of handles, has to be freed by itself.
fn time_emptying(count: Int) {
  var people = Groups<Text>.new()
  names = List.filled_by(count, at => "the account whose number is {at}")
  for at, name in names {
    people.add(name)
    _ = people.handle_of(name)
    people.merge(names[at - at % 2], name)
  }

  var twin = copy people
  timed("clear, of Text keys with handles", 1, _ => { people.clear() })
  timed("remove each of them instead", 1, _ => for name in names { twin.remove(name) })
  Console.print("{people.stored_nodes()} and {twin.stored_nodes()} nodes are left")
}

fn main() -> u8 {
  count = match Env.args() {
    [] => 1_000_000
    [word] if word.to_int() is some(number) and number >= 2 => number
    else => {
      Log.line("usage: bench [KEYS], with at least 2 keys")
      return 2
    }
  }

  time_random_calls(count)
  time_one_large_group(count)
  time_slowest_removal("the slowest remove", count, has_handles: false)
  time_slowest_removal("the slowest remove, with handles", count, has_handles: true)
  time_emptying(count)
  0
}
