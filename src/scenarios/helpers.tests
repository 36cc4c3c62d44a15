// Helpers that run commands, say what they should give, and look at the files.
import sim
import tasks
import time
import server/scenarios { CommandResult, main_host, read_file, run_command }
import /src/locks
import /src/record { Id }
import /src/samples { Action, Model, Sample, Step }

// Runs a command that has to succeed, and returns what it printed.
pub fn output_of(arguments: Str) -> Text {
  outcome = run_command(arguments)
  expect outcome.exit_code == 0 and outcome.stderr == ""
  outcome.stdout
}

pub fn command_for(step: Step) -> Text {
  "{if step.is_same { "same" } else { "different" }} {step.first.id} {step.second.id} --by Uapi"
}

// The command for a drawn action. The model is only there to choose a judgment to retract.
pub fn command_for_action(edit model: Model, action: Action) -> Text {
  match action {
    :judge(step) => {
      _ = model.accepts(step)
      command_for(step)
    }
    :retract(choice) => {
      step = model.chosen(choice) else return "count"
      _ = model.retract(step.first, step.second)
      "retract {step.second.id} {step.first.id} --by Uapi"
    }
    :redate(sample, day) => "correct {sample.id} --date 2027-01-0{day}"
  }
}

pub fn run_at_once(commands: [Str]) -> List<CommandResult> {
  tasks.map_index(commands.size, index => run_command(commands[index]))
}

pub fn exit_codes_at_once(commands: [Str]) -> List<Int> {
  run_at_once(commands).map(outcome => outcome.exit_code)
}

// More than any command in these tests makes.
pub const most_file_operations = 120

// Stalls a command before one of its file operations, and lets other work go on meanwhile. If that
// has to wait for the command, the stall ends first. The work's result is none if the command made
// fewer operations.
pub fn stalling<T>(
  command: Str,
  operation: Int,
  work: concurrent fn() -> T,
) -> (CommandResult, T?) {
  outcomes = sim.pause_at_file_operation(operation, 200ms, () => run_command(command), _ => work())
  expect operation < most_file_operations or outcomes.1 is none
  outcomes
}

// Holds a record's lock during the work, as a stalled command would.
pub fn holding_lock<T>(id: Id, work: fn() -> T) -> T {
  main_host().run_function(() => {
    _held = locks.on_records("giraffes", [id], forever) catch e { panic("can't lock {id}: {e}") }
    work()
  })
}

pub fn today() -> Text { "{time.date(Clock.now())}" }

// What a command gives for an identifier that was never added.
pub fn unknown(id: Str) -> CommandResult {
  CommandResult { exit_code: 2, stderr: "giraffe: there's no record {id}\n" }
}

pub fn damaged(problem: Str) -> CommandResult {
  CommandResult { exit_code: 3, stderr: "giraffe: the registry is damaged: {problem}\n" }
}

// What a command gives for a lost record.
pub fn missing(id: Str) -> CommandResult { damaged("record {id} is missing") }

// The contents of a record's file, which has to be there.
pub fn file_of(id: Str) -> Text {
  read_file("giraffes/records/{id}.json") else panic("that record was added")
}

// The contents of each sample's file, or none if it's gone.
pub fn saved_files() -> List<Text?> {
  Sample.all.map(sample => read_file("giraffes/records/{sample.id}.json"))
}
