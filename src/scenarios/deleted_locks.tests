// Deleting files in locks/ never lets two commands overlap.
import io
import system { Disk }
import tasks
import server/scenarios {
  CommandResult, HostProcess, main_host, remove_file, run_command, start_command, write_file,
}
import /src/samples { Sample }
import ./helpers { file_of, holding_lock, most_file_operations, output_of, stalling }
import ./setups { Contender, with_a_tangle, with_samples, with_two_rivals }

fn delete_locks(ids: [Str]) {
  for id in ids { remove_file("giraffes/locks/{id}") }
}

test "records whose lock files are gone are judged as usual" with scenarios {
  with_two_rivals(() => {
    chain = output_of("why A D")
    delete_locks(["A", "B", "C", "D"])
    expect run_command("--wait 2s same A D --by Tangeni")
      == CommandResult { exit_code: 1, stdout: "Refused: {chain}" }
    expect output_of("--wait 2s same F A --by Tangeni") == "Merged: F now forwards to B.\n"
  })
}

test "deleting a stalled merge's lock files erases no difference" with scenarios {
  with_samples(() => {
    (merge, meanwhile) = stalling("same A B --by Uapi", each(1..=most_file_operations), () => {
      delete_locks(["A", "B"])
      run_command("different A B --by Ndapewa")
    })

    difference = meanwhile else return
    expect [merge.exit_code, difference.exit_code].sorted() == [0, 1]
    expect output_of("why A B").contains("different animals") == (difference.exit_code == 0)
  })
}

test "deleting a stalled add's lock file loses no sighting" with scenarios {
  with_samples(() => {
    operation = each(1..=most_file_operations)
    (first, meanwhile) = stalling("add G --date 2027-01-03 --place Hoanib", operation, () => {
      delete_locks(["G"])
      run_command("add G --date 2027-01-04 --place Purros")
    })

    second = meanwhile else return
    expect [first.exit_code, second.exit_code].sorted() == [0, 1]
    expect output_of("history G").contains("Purros") == (second.exit_code == 0)
  })
}

fn copy_registry(folder: Str) {
  for sample in Sample.all {
    write_file("{folder}/records/{sample.id}.json", file_of(sample.id))
    write_file("{folder}/locks/{sample.id}", "")
  }
}

fn run_each(folder: Str, commands: [Str]) -> List<CommandResult> {
  commands.map(command => run_command("-r {folder} {command}"))
}

// Each draw stalls its first command at every so many operations.
const stride = 8

type FirstStall = Int where 1 <= it <= stride

test "whichever lock files are deleted, two commands act as if one ran after the other" (
  first: Contender,
  second: Contender,
  first_stall: FirstStall,
  deleted_before: Sample?,
  spared: Sample?,
) with scenarios {
  set_time_limit(120s)
  with_a_tangle(() => {
    reads: List<Str> = ["history", "why E B"]
    for folder in ["in_order", "reversed"] { copy_registry(folder) }
    in_order = run_each("in_order", [first.command, second.command] + reads)
    var reversed = run_each("reversed", [second.command, first.command] + reads)
    reversed.swap(0, 1)

    for operation in first_stall..=most_file_operations by stride {
      folder = "stalled{operation}"
      copy_registry(folder)
      if deleted_before is some(sample) { remove_file("{folder}/locks/{sample.id}") }
      (stalled, meanwhile) = stalling("-r {folder} {first.command}", operation, () => {
        for id in Sample.all.map(sample => sample.id) + ["G"] {
          if spared?.id != id { remove_file("{folder}/locks/{id}") }
        }

        run_command("-r {folder} {second.command}")
      })

      outcomes = [stalled, meanwhile else break] + run_each(folder, reads)
      expect outcomes == in_order or outcomes == reversed
    }
  })
}

// The stalled command may have seen no record G, and be about to make its lock file.
test "a lock whose file is deleted still keeps others out, whatever else was under way"
    with scenarios {
  set_time_limit(120s)
  with_samples(() => {
    _ = stalling(Contender.addition.command, each(1..=most_file_operations), () => {
      _ = output_of(Contender.addition.command)
      holding_lock("G", () => {
        delete_locks(["G"])
        _ = tasks.sleep(1s)
        expect run_command("--wait 20ms correct G --note calf").exit_code == 4
      })
    })
  })
}

test "an add that gives up waiting for another names a lock, and never the record" with scenarios {
  with_samples(() => {
    (_, meanwhile) = stalling(Contender.addition.command, each(1..=most_file_operations), () => {
      delete_locks(["G"])
      run_command("--wait 20ms {Contender.addition.command}")
    })

    second = meanwhile else return
    if second.exit_code == 0 { return }
    lock = second.stderr.trim_prefix("giraffe: gave up waiting for another command to release ")
    expect second.exit_code == 4
    expect lock is "giraffes/locks/G\n" | "giraffes/locks/\n" | "giraffes/records/\n"
  })
}

// An add that was overtaken after its lock file was deleted still begins a save, which is then
// refused. This plays one that's stalled there, for as long as the work takes.
fn amid_a_doomed_save(id: Str, work: fn()) {
  main_host().run_function(() => {
    records = io.Folder.open_to_edit("giraffes/records") catch e { panic("{e}") }
    :ok(_draft) = Disk.draft(records.handle, "{id}.json", :nothing, none) else panic("no draft")
    work()
  })
}

test "a command waits as usual for an overtaken add that's still trying to save" with scenarios {
  with_samples(() => {
    var waiting = List<HostProcess>()
    amid_a_doomed_save("A", () => {
      expect run_command("--wait 20ms correct A --note bull") == CommandResult {
        exit_code: 4,
        stderr: "giraffe: gave up waiting for another command to release giraffes/locks/A\n",
      }

      waiting.push(start_command("correct A --note calf"))
      expect waiting[0].wait_for_exit(1s) is none
    })

    expect waiting[0].wait_for_exit(1s) == 0
    expect output_of("history A").contains("calf")
  })
}
