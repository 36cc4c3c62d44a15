// A lost record is reported, and isn't confused with an identifier that was never added.
import server/scenarios { read_file, remove_file, run_command, write_file }
import /src/samples { Action, Model, Sample }
import ./helpers {
  command_for_action, missing, most_file_operations, output_of, saved_files, stalling, unknown,
}
import ./setups { Contender, with_samples, with_two_rivals }

test "an unknown record is a mistake" with scenarios {
  with_samples(() => {
    expect run_command("{each("same", "different", "retract")} {each("A Z", "Z A")} --by Uapi")
      == unknown("Z")
  })
}

test "no merge goes ahead if a record that might forbid it is missing" with scenarios {
  with_samples(() => {
    _ = output_of("different A C --by Uapi")
    _ = output_of("same A B --by Uapi")
    remove_file("giraffes/records/A.json")
    expect run_command("same B C --by Uapi") == missing("A")
  })
}

test "a head count doesn't pass over a merged record whose file is gone" with scenarios {
  with_samples(() => {
    _ = output_of("same A B --by Uapi")
    remove_file("giraffes/records/A.json")
    expect run_command(each("count", "history", "history B")) == missing("A")
  })
}

test "a lost record isn't added again, or taken for an unknown one" with scenarios {
  with_two_rivals(() => {
    remove_file("giraffes/records/A.json")
    expect run_command("add A --date 2027-01-03 --place Hoanib") == missing("A")
    expect run_command("correct A --place Purros") == missing("A")
    expect run_command("same C A --by Tangeni") == missing("A")
  })
}

test "a lost record that only a link names is missing, and one that nothing names isn't"
    with scenarios {
  with_samples(() => {
    _ = output_of("same A B --by Uapi")
    for id in ["B", "F"] { remove_file("giraffes/records/{id}.json") }
    expect run_command("add B --date 2027-01-01 --place Hoanib") == missing("B")
    expect run_command("history F") == unknown("F")
    expect output_of("add F --date 2027-01-09 --place Purros") == "Added F.\n"
  })
}

// Each way to give a command this identifier, apart from `add`.
fn commands_about(id: Str, other: Str) -> List<Text> {
  var commands: List<Text> = ["correct {id} --note calf", "history {id}", "judgments {id}"]
  for pair in ["{id} {other}", "{other} {id}"] {
    commands.push("why {pair}")
    for verb in ["same", "different", "retract"] { commands.push("{verb} {pair} --by Uapi") }
  }

  commands
}

test "a lost record is missing to every command if another names it, and otherwise unknown" (
  actions: List<Action>,
  lost: Sample,
  other: Sample,
) with scenarios {
  set_time_limit(120s)
  with_samples(() => {
    var model = Model {}
    for action in actions { _ = run_command(command_for_action(edit model, action)) }
    remove_file("giraffes/records/{lost.id}.json")

    files = saved_files()
    add = "add {lost.id} --date 2027-01-0{lost.day} --place Hoanib"
    if files.any(file => file is some(text) and text.contains("\"{lost.id}\"")) {
      for command in commands_about(lost.id, other.id) + commands_about(lost.id, "Z") + [add] {
        expect run_command(command) == missing(lost.id)
      }

      expect saved_files() == files
    } else {
      for command in commands_about(lost.id, other.id) {
        expect run_command(command) == unknown(lost.id)
      }

      expect output_of(add) == "Added {lost.id}.\n"
    }
  })
}

test "an add that was cut short leaves no lost record" with scenarios {
  set_time_limit(120s)
  with_two_rivals(() => {
    _ = simulate(() => run_command(Contender.addition.command))
    if read_file("giraffes/records/G.json") is not none { return }
    expect run_command("history G") == unknown("G")
    expect output_of(Contender.namesake.command) == "Added G.\n"
  })
}

test "a record that's added and merged while a command looks for it isn't taken for lost"
    with scenarios {
  set_time_limit(120s)
  with_samples(() => {
    write_file("giraffes/locks/G", "")
    command = each("history G", "why G A", Contender.addition.command)
    (outcome, _) = stalling(command, each(1..=most_file_operations), () => {
      _ = output_of(Contender.addition.command)
      _ = output_of("same G A --by Uapi")
    })

    expect outcome.exit_code == 0 or outcome == unknown("G")
  })
}
