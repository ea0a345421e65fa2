// These helpers run the real main, and the real tomllib, on a simulated machine. The tests that use
// them are in end_to_end/, by subject.
import sim
import server/scenarios { CommandResult, run_command, write_file }
import ./end_to_end/samples { Sample }

// Runs `scene` on a machine where the folder `c` holds the sample, and nothing else.
pub fn with_folder(sample: Sample, scene: fn()) {
  scenarios.run(main, autostart: false, scene: () => {
    write_folder(sample)
    scene()
  })
}

fn write_folder(sample: Sample) {
  write_file("c/order.toml", sample.order)
  write_file("c/schema.toml", sample.schema)
  for (file, text) in sample.files { write_file("c/{file}", text) }
}

pub fn answered(text: Str) -> CommandResult { CommandResult { stdout: "{text}\n" } }

pub fn refused(exit_code: Int, lines: [Str]) -> CommandResult {
  CommandResult { exit_code, stderr: lines.map(line => "whoset: {line}\n").join("") }
}

// Runs the command again and again, each time on a fresh copy of the sample. The first run is
// paused at its first file operation, the next at its second, and so on. `interrupt` is called
// during the pause, with how many writes and syncs the run has made. Then `judge` gets the run's
// result, and what `interrupt` returned. Returns true as soon as `judge` does, or false once a run
// has no operation left to be paused at.
fn interrupt_runs<T>(
  sample: Sample,
  command: Str,
  interrupt: concurrent fn(Int) -> T,
  judge: fn(CommandResult, T) -> Bool,
) -> Bool {
  var operation = 1
  loop {
    io.remove_tree("c")
    write_folder(sample)
    start = disk_changes()
    (result, paused) = sim.pause_at_file_operation(
      operation,
      1m,
      () => run_command(command),
      _ => interrupt(disk_changes() - start),
    )

    seen = paused else return false
    if judge(result, seen) { return true }
    operation += 1
  }
}

fn disk_changes() -> Int { scenarios.main_host().edit_disk(disk => disk.changes_tried) }

// Interrupts a run at each of its file operations, as `interrupt_runs` does.
pub fn interrupt_everywhere<T>(
  sample: Sample,
  command: Str,
  interrupt: concurrent fn(Int) -> T,
  judge: fn(CommandResult, T),
) {
  with_folder(sample, () => {
    _ = interrupt_runs(sample, command, interrupt, (result, seen) => {
      judge(result, seen)
      false
    })
  })
}

// Does the same until `is_far_enough` returns true, which it has to before the operations run out.
pub fn interrupt_until<T>(
  sample: Sample,
  command: Str,
  interrupt: concurrent fn(Int) -> T,
  is_far_enough: fn(CommandResult, T) -> Bool,
) {
  with_folder(sample, () => {
    expect interrupt_runs(sample, command, interrupt, is_far_enough)
  })
}
