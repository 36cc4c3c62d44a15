// These tests run the real main on a simulated machine.
import io
import json
import system { Disk }
import tasks
import server/scenarios {
  CommandResult, HostProcess, main_host, read_file, remove_file, run_command, start_command,
  write_file,
}
import ./record { Record }
import ./samples { Action, Model, Sample, Step }
import ./scenarios/helpers {
  command_for, command_for_action, damaged, file_of, holding_lock, missing, most_file_operations,
  output_of, saved_files, stalling, unknown,
}
import ./scenarios/model { histories_of }
import ./scenarios/setups { Contender, with_a_tangle, with_samples, with_two_rivals }

// Runs the scene on a machine that has the command, and an empty disk.
pub fn with_no_registry(scene: fn()) { scenarios.run(main, autostart: false, scene) }

test "a registry has to be made first, and making it again loses nothing" with scenarios {
  with_no_registry(() => {
    expect run_command("count") == CommandResult {
      exit_code: 2,
      stderr: "giraffe: there's no registry in giraffes. To make one, run init\n",
    }

    expect output_of("-r west init") == "The registry is ready.\n"
    expect output_of("-r west count") == "0 giraffes in 0 sightings\n"
    expect output_of("-r west add A --date 2027-01-03 --place Hoanib") == "Added A.\n"
    _ = output_of("-r west init")
    expect output_of("-r west count") == "1 giraffe in 1 sighting\n"
  })
}

test "--registry names another folder" with scenarios {
  with_no_registry(() => {
    expect output_of("--registry west init") == "The registry is ready.\n"
    expect output_of("--registry west count") == "0 giraffes in 0 sightings\n"
    expect run_command("count").exit_code == 2
  })
}

test "a damaged record is reported, and isn't overwritten" with scenarios {
  with_samples(() => {
    contents = each("", "\{", file_of("B"))
    write_file("giraffes/records/A.json", contents)
    for arguments in ["count", "add A --date 2027-01-03 --place Hoanib", "correct A --note calf"] {
      outcome = run_command(arguments)
      expect outcome.exit_code == 3 and outcome.stdout == ""
      expect outcome.stderr.starts_with("giraffe: the registry is damaged: record A ")
    }

    expect read_file("giraffes/records/A.json") == contents
  })
}

test "an unknown record is a mistake" with scenarios {
  with_samples(() => {
    expect run_command("{each("same", "different", "retract")} {each("A Z", "Z A")} --by Uapi")
      == unknown("Z")
  })
}

test "no merge goes ahead if a record that might forbid it is missing" with scenarios {
  with_samples(() => {
    _ = output_of("different A C --by Uapi")
    _ = output_of("same A B --by Uapi")
    remove_file("giraffes/records/A.json")
    expect run_command("same B C --by Uapi") == missing("A")
  })
}

test "links that were edited into a loop don't hang a command" with scenarios {
  with_samples(() => {
    _ = output_of("same A B --by Uapi")
    saved = file_of("A")
    write_file("giraffes/records/A.json", saved.replace(`"to":"B"`, `"to":"A"`))
    expect run_command(each("same A C --by Uapi", "count"))
      == damaged("record A forwards to A, which isn't an earlier record")
  })
}

test "a stray copy of a record is never counted" with scenarios {
  with_samples(() => {
    saved = file_of("A")
    write_file("giraffes/records/A.json~", saved)
    write_file("giraffes/records/.A.json", saved)
    expect output_of("count") == "6 giraffes in 6 sightings\n"

    write_file("giraffes/records/A (copy).json", saved)
    expect run_command("count")
      == damaged("record A (copy) has a file whose name isn't an identifier")
  })
}

// Keeps a copy of a record's file, and puts it back by hand once the work is done.
fn restoring(id: Str, work: fn()) {
  earlier = file_of(id)
  work()
  write_file("giraffes/records/{id}.json", earlier)
}

test "an old copy of a kept record can't hide a difference from a merge" with scenarios {
  with_no_registry(() => {
    _ = output_of("init")
    ids = ["C", "D", "E"]
    for index, id in ids {
      _ = output_of("add {id} --date 2027-01-0{index + 1} --place Hoanib")
    }

    restoring("C", () => {
      _ = output_of("different {each("D E", "E D")} --by Uapi")
      _ = output_of("same C D --by Uapi")
    })

    files = ids.map(id => file_of(id))
    expect run_command("same {each("C E", "E C")} --by Uapi")
      == damaged("record D forwards to C, which doesn't list it")

    expect ids.map(id => file_of(id)) == files
  })
}

test "an old copy of a record further down the links can't hide a difference from a merge"
    with scenarios {
  with_samples(() => {
    _ = output_of("different F A --by Uapi")
    _ = output_of("same A D --by Uapi")
    restoring("B", () => { _ = output_of("same D B --by Uapi") })
    expect run_command("same B F --by Uapi")
      == damaged("record D forwards to B, which doesn't list it")
  })
}

test "an old copy of a corrected record takes back the correction, and damages no link"
    with scenarios {
  with_a_tangle(() => {
    _ = output_of("correct A --date 2026-12-03")
    histories = output_of("history")
    id = each("B", "F")
    restoring(id, () => {
      _ = output_of("correct {id} --date {each("2026-01-01", "2028-01-01")}")
    })

    expect output_of("history") == histories
  })
}

// Follows the links in the files themselves, which works even if the commands report damage.
fn end_of_links(id: Id) -> Id {
  link = json.decode_saved<Record>(file_of(id)).link else return id
  end_of_links(link.to)
}

// A judgment that a command saved, and the record whose file it was saved in.
data Saved { step: Step, holder: Text }

fn saved_by(steps: [Step]) -> List<Saved> {
  steps.filter_map(step => {
    was = file_of(step.first.id)
    match run_command(command_for(step)).stdout.words().list() {
      ["Merged:", retired, ..] => Saved { step, holder: retired }
      ["Recorded:", first, ..] => Saved { step, holder: first }
      ["Already", "known:", first, ..] if file_of(first) != was => Saved { step, holder: first }
      else => none
    }
  })
}

fn recorded_differences(steps: [Step]) -> List<Step> {
  saved_by(steps).map(saved => saved.step).filter(step => not step.is_same)
}

test "whichever file is put back, no merges override a difference that's in another" (
  earlier: List<Step>,
  restored: Sample,
  later: List<Step>,
) with scenarios {
  set_time_limit(120s)
  with_samples(() => {
    var differences = recorded_differences(earlier)

    // A difference is in the file of the record that's named first, and goes if that's overwritten.
    restoring(restored.id, () => {
      differences.append(recorded_differences(later).filter(step => step.first != restored))
    })

    for index, first in Sample.all {
      for second in Sample.all[..index] {
        _ = run_command(command_for(Step { is_same: true, first, second }))
      }
    }

    for step in differences {
      expect end_of_links(step.first.id) != end_of_links(step.second.id)
    }
  })
}

test "a head count doesn't pass over a merged record whose file is gone" with scenarios {
  with_samples(() => {
    _ = output_of("same A B --by Uapi")
    remove_file("giraffes/records/A.json")
    expect run_command(each("count", "history", "history B")) == missing("A")
  })
}

// C forwards to B because it was matched with A, whose own link to B is then lost.
fn with_a_lost_link(scene: fn()) {
  with_samples(() => {
    _ = output_of("different A F --by Uapi")
    restoring("A", () => {
      _ = output_of("same A B --by Uapi")
      _ = output_of("same A C --by Uapi")
    })

    scene()
  })
}

test "an old copy of a retired record can't leave another in the wrong animal" with scenarios {
  with_a_lost_link(() => {
    files = saved_files()
    for arguments in [
      "count",
      "history",
      "history C",
      "why A C",
      "different A C --by Uapi",
      "same C F --by Uapi",
      "correct C --place Purros",
    ] {
      expect run_command(arguments)
        == damaged("record C was merged by a judgment about A, another animal")
    }

    expect saved_files() == files
  })
}

test "a lost link is mended by making its judgment again, and not by repeating another"
    with scenarios {
  with_a_lost_link(() => {
    expect run_command("same A C --by Uapi").exit_code == 3
    expect output_of("same A B --by Uapi") == "Merged: A now forwards to B.\n"
    expect output_of("count") == "4 giraffes in 6 sightings\n"
    expect run_command("same C F --by Uapi").exit_code == 1
  })
}

test "making a judgment again mends a link that was cut out, and doesn't save it twice"
    with scenarios {
  with_samples(() => {
    _ = output_of("same A B --by Uapi")
    linked = json.decode_saved<Record>(file_of("A"))
    write_file("giraffes/records/A.json", json.encode(Record { ..linked, link: none }))
    expect run_command("count").exit_code == 3
    expect output_of("same B A --by Tangeni") == "Merged: A now forwards to B.\n"
    expect json.decode_saved<Record>(file_of("A")) == linked
  })
}

test "whichever file is put back, a count that passes agrees with the judgments that are left" (
  earlier: List<Step>,
  later: List<Step>,
  afterward: List<Step>,
) with scenarios {
  set_time_limit(120s)
  restored = each(Sample.all)
  with_samples(() => {
    var left = saved_by(earlier)
    restoring(restored.id, () => {
      left.append(saved_by(later).filter(saved => saved.holder != restored.id))
    })

    for steps in [[], afterward] {
      left.append(saved_by(steps))
      outcome = run_command("count")
      if outcome.exit_code == 3 and outcome.stderr.contains("is damaged") { continue }

      var model = Model {}
      for saved in left { expect model.accepts(saved.step) }
      expect outcome.stdout == "{model.head_count().with_noun("giraffe")} in 6 sightings\n"
      expect output_of("history") == histories_of(model)
    }
  })
}

fn delete_locks(ids: [Str]) {
  for id in ids { remove_file("giraffes/locks/{id}") }
}

test "deleting a stalled merge's lock files erases no difference" with scenarios {
  with_samples(() => {
    (merge, meanwhile) = stalling("same A B --by Uapi", each(1..=most_file_operations), () => {
      delete_locks(["A", "B"])
      run_command("different A B --by Ndapewa")
    })

    difference = meanwhile else return
    expect [merge.exit_code, difference.exit_code].sorted() == [0, 1]
    expect output_of("why A B").contains("different animals") == (difference.exit_code == 0)
  })
}

test "deleting a stalled add's lock file loses no sighting" with scenarios {
  with_samples(() => {
    operation = each(1..=most_file_operations)
    (first, meanwhile) = stalling("add G --date 2027-01-03 --place Hoanib", operation, () => {
      delete_locks(["G"])
      run_command("add G --date 2027-01-04 --place Purros")
    })

    second = meanwhile else return
    expect [first.exit_code, second.exit_code].sorted() == [0, 1]
    expect output_of("history G").contains("Purros") == (second.exit_code == 0)
  })
}

fn copy_registry(folder: Str) {
  for sample in Sample.all {
    write_file("{folder}/records/{sample.id}.json", file_of(sample.id))
    write_file("{folder}/locks/{sample.id}", "")
  }
}

fn run_each(folder: Str, commands: [Str]) -> List<CommandResult> {
  commands.map(command => run_command("-r {folder} {command}"))
}

// Each draw stalls its first command at every so many operations.
const stride = 8

type FirstStall = Int where 1 <= it <= stride

test "whichever lock files are deleted, two commands act as if one ran after the other" (
  first: Contender,
  second: Contender,
  first_stall: FirstStall,
  deleted_before: Sample?,
  spared: Sample?,
) with scenarios {
  set_time_limit(120s)
  with_a_tangle(() => {
    reads: List<Str> = ["history", "why E B"]
    for folder in ["in_order", "reversed"] { copy_registry(folder) }
    in_order = run_each("in_order", [first.command, second.command] + reads)
    var reversed = run_each("reversed", [second.command, first.command] + reads)
    reversed.swap(0, 1)

    for operation in first_stall..=most_file_operations by stride {
      folder = "stalled{operation}"
      copy_registry(folder)
      if deleted_before is some(sample) { remove_file("{folder}/locks/{sample.id}") }
      (stalled, meanwhile) = stalling("-r {folder} {first.command}", operation, () => {
        for id in Sample.all.map(sample => sample.id) + ["G"] {
          if spared?.id != id { remove_file("{folder}/locks/{id}") }
        }

        run_command("-r {folder} {second.command}")
      })

      outcomes = [stalled, meanwhile else break] + run_each(folder, reads)
      expect outcomes == in_order or outcomes == reversed
    }
  })
}

// The stalled command may have seen no record G, and be about to make its lock file.
test "a lock whose file is deleted still keeps others out, whatever else was under way"
    with scenarios {
  set_time_limit(120s)
  with_samples(() => {
    _ = stalling(Contender.addition.command, each(1..=most_file_operations), () => {
      _ = output_of(Contender.addition.command)
      holding_lock("G", () => {
        delete_locks(["G"])
        _ = tasks.sleep(1s)
        expect run_command("--wait 20ms correct G --note calf").exit_code == 4
      })
    })
  })
}

test "an add that gives up waiting for another names a lock, and never the record" with scenarios {
  with_samples(() => {
    (_, meanwhile) = stalling(Contender.addition.command, each(1..=most_file_operations), () => {
      delete_locks(["G"])
      run_command("--wait 20ms {Contender.addition.command}")
    })

    second = meanwhile else return
    if second.exit_code == 0 { return }
    lock = second.stderr.trim_prefix("giraffe: gave up waiting for another command to release ")
    expect second.exit_code == 4
    expect lock is "giraffes/locks/G\n" | "giraffes/locks/\n" | "giraffes/records/\n"
  })
}

test "records whose lock files are gone are judged as usual" with scenarios {
  with_two_rivals(() => {
    chain = output_of("why A D")
    delete_locks(["A", "B", "C", "D"])
    expect run_command("--wait 2s same A D --by Tangeni")
      == CommandResult { exit_code: 1, stdout: "Refused: {chain}" }
    expect output_of("--wait 2s same F A --by Tangeni") == "Merged: F now forwards to B.\n"
  })
}

test "a lost record isn't added again, or taken for an unknown one" with scenarios {
  with_two_rivals(() => {
    remove_file("giraffes/records/A.json")
    expect run_command("add A --date 2027-01-03 --place Hoanib") == missing("A")
    expect run_command("correct A --place Purros") == missing("A")
    expect run_command("same C A --by Tangeni") == missing("A")
  })
}

// Each way to give a command this identifier, apart from `add`.
fn commands_about(id: Str, other: Str) -> List<Text> {
  var commands: List<Text> = ["correct {id} --note calf", "history {id}", "judgments {id}"]
  for pair in ["{id} {other}", "{other} {id}"] {
    commands.push("why {pair}")
    for verb in ["same", "different", "retract"] { commands.push("{verb} {pair} --by Uapi") }
  }

  commands
}

test "a lost record is missing to every command if another names it, and otherwise unknown" (
  actions: List<Action>,
  lost: Sample,
  other: Sample,
) with scenarios {
  set_time_limit(120s)
  with_samples(() => {
    var model = Model {}
    for action in actions { _ = run_command(command_for_action(edit model, action)) }
    remove_file("giraffes/records/{lost.id}.json")

    files = saved_files()
    add = "add {lost.id} --date 2027-01-0{lost.day} --place Hoanib"
    if files.any(file => file is some(text) and text.contains("\"{lost.id}\"")) {
      for command in commands_about(lost.id, other.id) + commands_about(lost.id, "Z") + [add] {
        expect run_command(command) == missing(lost.id)
      }

      expect saved_files() == files
    } else {
      for command in commands_about(lost.id, other.id) {
        expect run_command(command) == unknown(lost.id)
      }

      expect output_of(add) == "Added {lost.id}.\n"
    }
  })
}

test "an add that was cut short leaves no lost record" with scenarios {
  set_time_limit(120s)
  with_two_rivals(() => {
    _ = simulate(() => run_command(Contender.addition.command))
    if read_file("giraffes/records/G.json") is not none { return }
    expect run_command("history G") == unknown("G")
    expect output_of(Contender.namesake.command) == "Added G.\n"
  })
}

test "a record that's added and merged while a command looks for it isn't taken for lost"
    with scenarios {
  set_time_limit(120s)
  with_samples(() => {
    write_file("giraffes/locks/G", "")
    command = each("history G", "why G A", Contender.addition.command)
    (outcome, _) = stalling(command, each(1..=most_file_operations), () => {
      _ = output_of(Contender.addition.command)
      _ = output_of("same G A --by Uapi")
    })

    expect outcome.exit_code == 0 or outcome == unknown("G")
  })
}

test "a lost record that only a link names is missing, and one that nothing names isn't"
    with scenarios {
  with_samples(() => {
    _ = output_of("same A B --by Uapi")
    for id in ["B", "F"] { remove_file("giraffes/records/{id}.json") }
    expect run_command("add B --date 2027-01-01 --place Hoanib") == missing("B")
    expect run_command("history F") == unknown("F")
    expect output_of("add F --date 2027-01-09 --place Purros") == "Added F.\n"
  })
}

// An add that was overtaken after its lock file was deleted still begins a save, which is then
// refused. This plays one that's stalled there, for as long as the work takes.
fn amid_a_doomed_save(id: Str, work: fn()) {
  main_host().run_function(() => {
    records = io.Folder.open_to_edit("giraffes/records") catch e { panic("{e}") }
    :ok(_draft) = Disk.draft(records.handle, "{id}.json", :nothing, none) else panic("no draft")
    work()
  })
}

test "a command waits as usual for an overtaken add that's still trying to save" with scenarios {
  with_samples(() => {
    var waiting = List<HostProcess>()
    amid_a_doomed_save("A", () => {
      expect run_command("--wait 20ms correct A --note bull") == CommandResult {
        exit_code: 4,
        stderr: "giraffe: gave up waiting for another command to release giraffes/locks/A\n",
      }

      waiting.push(start_command("correct A --note calf"))
      expect waiting[0].wait_for_exit(1s) is none
    })

    expect waiting[0].wait_for_exit(1s) == 0
    expect output_of("history A").contains("calf")
  })
}
