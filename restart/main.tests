// main.stet is README.md's restart program, which test/restart.sh checks.
import server/scenarios { CommandResult, checkpoint, move_clock, run_command, write_file }

with scenarios

const in_2027 = 1_799_366_400_000
const in_2100 = 4_102_444_800_000

fn start_at(ms: Int, arguments: Str = "") -> CommandResult {
  move_clock(Duration.from_ms(ms - checkpoint().at))
  run_command(arguments)
}

test "it carries on from a snapshot that was saved under a wrong clock" {
  var people = Groups<Text>.new(run: in_2100)
  people.add("ann")
  handle = people.handle_of("ann")
  saved = people.save()
  scenarios.run(main, autostart: false, files: [("people.snapshot", saved)], () => {
    for _ in 0..2 {
      expect start_at(in_2027, "{handle}") == CommandResult { stdout: "ann\n{handle}\n" }
    }
  })
}
