import error
import groups { Groups, Handle }
import io

// Returns a run number that's greater than `after` and than every earlier one. It's stored before
// it's used, so a crash can't repeat it.
fn new_run(after: Int) -> Int {
  var run = after
  io.update("people.run", stored => {
    last = (stored else "0").to_int() else fail error.other("people.run is damaged")
    run = max(last, after) + 1
    "{run}".into_bytes()
  })

  run
}

fn open_people() -> Groups<Text> {
  // Even a first start needs one. Counting from the clock skips those of runs that used the time.
  run = new_run(after: Clock.now().ms())
  saved = io.read("people.snapshot") catch io.Error { reason: :missing, .. } {
    return Groups.new(run)
  }

  Groups<Text>.load(saved, run) catch :stale_run(saved_run) {
    Groups<Text>.load(saved, new_run(after: saved_run))
  }
}

fn main() {
  var people = open_people()

  // This handle's text would come from your database, where an earlier run put it.
  if Env.args() is [text] and Handle.read(text) is some(handle) {
    Console.print(people.group(handle)?.oldest() else "that group is gone")
  }

  people.add("ann")
  Console.print("{people.handle_of("ann")}")  // At most 40 ASCII characters.
  io.save("people.snapshot", people.save())
}
