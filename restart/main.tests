// main.stet is README.md's restart program, which test/restart.sh checks.
import server/scenarios {
  CommandResult, checkpoint, move_clock, power_loss, read_file_bytes, remove_file, run_command,
  write_file,
}
import tasks

with scenarios

const in_2027 = 1_799_366_400_000
const in_2100 = 4_102_444_800_000

fn start_at(ms: Int, arguments: Str = "") -> CommandResult {
  move_clock(Duration.from_ms(ms - checkpoint().at))
  run_command(arguments)
}

test "it carries on from a snapshot that was saved under a wrong clock" {
  var people = Groups<Text>.new(run: in_2100)
  people.add("ann")
  handle = people.handle_of("ann")
  saved = people.save()
  scenarios.run(main, autostart: false, files: [("people.snapshot", saved)], () => {
    for _ in 0..2 {
      expect start_at(in_2027, "{handle}") == CommandResult { stdout: "ann\n{handle}\n" }
    }
  })
}

test "with no snapshot, it counts on from a stored number that's ahead of the clock" {
  scenarios.run(main, autostart: false, files: [("people.run", "4102444800005")], () => {
    expect start_at(in_2027) == CommandResult { stdout: "4102444800006:0\n" }
    expect read_file_bytes("people.run")?.utf8_lossy() == "4102444800006"
  })
}

// Leaves the snapshot as a run that crashed before it saved would have.
fn undo_save(before: [u8]?) {
  if before is some(saved) {
    write_file("people.snapshot", saved)
  } else {
    remove_file("people.snapshot")
  }
}

test "a handle from a first run that crashed is never given out again" {
  scenarios.run(main, autostart: false, () => {
    lost = start_at(in_2027).stdout
    undo_save(none)
    kept = start_at(in_2027).stdout
    expect kept != lost
    expect start_at(in_2027, lost.trim()).stdout == "that group is gone\n{kept}"
    expect start_at(in_2027, kept.trim()).stdout == "ann\n{kept}"
  })
}

fn saved_run() -> Int {
  saved = read_file_bytes("people.snapshot") else panic("a run has saved")
  _ = Groups<Text>.load(saved, run: Int.min_value()) catch :stale_run(run) { return run }
  panic("no snapshot loads under the smallest number")
}

table ClockReading | ms: Int {
  before_1970      | -1000
  right            | in_2027
  just_after       | in_2027 + 1
  far_ahead        | in_2100
}

data Start { clock: ClockReading, crashes: Bool }

test "whatever the clock says, it carries on from its last save under a new run number" (
  starts: [Start; 5],
) {
  scenarios.run(main, autostart: false, () => {
    var runs = Set<Int>(), kept: Text? = none
    for start in starts {
      before = read_file_bytes("people.snapshot")
      ran = start_at(start.clock.ms, kept else "")
      expect ran.exit_code == 0 and runs.add(saved_run())
      if kept is some(handle) { expect ran.stdout == "ann\n{handle}\n" }
      if start.crashes { undo_save(before) } else { kept = ran.stdout.lines().last() }
    }
  })
}

test "a kill, a power loss or a failing disk never stops it, or repeats a handle" {
  scenarios.run(main, autostart: false, () => {
    lost = simulate(() => start_at(in_2027)).stdout
    power_loss()
    undo_save(none)
    ran = start_at(in_2027)
    expect ran.exit_code == 0 and ran.stdout != lost
  })
}

fn print_new_run() -> u8 {
  Console.print("{new_run(after: 0) catch _ { return 1 }}")
  0
}

test "runs that start at once get different run numbers" {
  scenarios.run(print_new_run, autostart: false, () => {
    printed = simulate(only: [], () => tasks.map_index(3, _ => run_command("").stdout))
    expect printed.sorted() == ["1\n", "2\n", "3\n"]
  })
}

test "a damaged counter stops it, and isn't taken for a first start" {
  scenarios.run(main, autostart: false, files: [("people.run", "")], () => {
    expect run_command("")
      == CommandResult { exit_code: 1, stderr: "error: people.run is damaged\n" }
  })
}
