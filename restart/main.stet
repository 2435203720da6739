import groups { Groups, Handle }
import io

fn open_people(run: Int) -> Groups<Text> {
  saved = io.read("people.snapshot") catch io.Error { reason: :missing, .. } {
    return Groups.new(run)  // Even a first start needs one, in case it crashes before it saves.
  }

  Groups<Text>.load(saved, run)
}

fn main() {
  var people = open_people(run: Clock.now().ms())

  // This handle's text would come from your database, where an earlier run put it.
  if Env.args() is [text] and Handle.read(text) is some(handle) {
    Console.print(people.group(handle)?.oldest() else "that group is gone")
  }

  people.add("ann")
  Console.print("{people.handle_of("ann")}")  // At most 40 ASCII characters.
  io.save("people.snapshot", people.save())
}
