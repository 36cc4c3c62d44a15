// What commands do about files that were ruined, copied or put back by hand.
import json
import server/scenarios { read_file, run_command, write_file }
import /src/main { with_no_registry }
import /src/record { Id, Record }
import /src/samples { Model, Sample, Step }
import ./helpers { command_for, damaged, file_of, output_of, saved_files }
import ./model { histories_of }
import ./setups { with_a_tangle, with_samples }

test "a damaged record is reported, and isn't overwritten" with scenarios {
  with_samples(() => {
    contents = each("", "\{", file_of("B"))
    write_file("giraffes/records/A.json", contents)
    for arguments in ["count", "add A --date 2027-01-03 --place Hoanib", "correct A --note calf"] {
      outcome = run_command(arguments)
      expect outcome.exit_code == 3 and outcome.stdout == ""
      expect outcome.stderr.starts_with("giraffe: the registry is damaged: record A ")
    }

    expect read_file("giraffes/records/A.json") == contents
  })
}

test "links that were edited into a loop don't hang a command" with scenarios {
  with_samples(() => {
    _ = output_of("same A B --by Uapi")
    saved = file_of("A")
    write_file("giraffes/records/A.json", saved.replace(`"to":"B"`, `"to":"A"`))
    expect run_command(each("same A C --by Uapi", "count"))
      == damaged("record A forwards to A, which isn't an earlier record")
  })
}

test "a stray copy of a record is never counted" with scenarios {
  with_samples(() => {
    saved = file_of("A")
    write_file("giraffes/records/A.json~", saved)
    write_file("giraffes/records/.A.json", saved)
    expect output_of("count") == "6 giraffes in 6 sightings\n"

    write_file("giraffes/records/A (copy).json", saved)
    expect run_command("count")
      == damaged("record A (copy) has a file whose name isn't an identifier")
  })
}

// Keeps a copy of a record's file, and puts it back by hand once the work is done.
fn restoring(id: Str, work: fn()) {
  earlier = file_of(id)
  work()
  write_file("giraffes/records/{id}.json", earlier)
}

test "an old copy of a kept record can't hide a difference from a merge" with scenarios {
  with_no_registry(() => {
    _ = output_of("init")
    ids = ["C", "D", "E"]
    for index, id in ids {
      _ = output_of("add {id} --date 2027-01-0{index + 1} --place Hoanib")
    }

    restoring("C", () => {
      _ = output_of("different {each("D E", "E D")} --by Uapi")
      _ = output_of("same C D --by Uapi")
    })

    files = ids.map(id => file_of(id))
    expect run_command("same {each("C E", "E C")} --by Uapi")
      == damaged("record D forwards to C, which doesn't list it")

    expect ids.map(id => file_of(id)) == files
  })
}

test "an old copy of a record further down the links can't hide a difference from a merge"
    with scenarios {
  with_samples(() => {
    _ = output_of("different F A --by Uapi")
    _ = output_of("same A D --by Uapi")
    restoring("B", () => { _ = output_of("same D B --by Uapi") })
    expect run_command("same B F --by Uapi")
      == damaged("record D forwards to B, which doesn't list it")
  })
}

test "an old copy of a corrected record takes back the correction, and damages no link"
    with scenarios {
  with_a_tangle(() => {
    _ = output_of("correct A --date 2026-12-03")
    histories = output_of("history")
    id = each("B", "F")
    restoring(id, () => {
      _ = output_of("correct {id} --date {each("2026-01-01", "2028-01-01")}")
    })

    expect output_of("history") == histories
  })
}

// C forwards to B because it was matched with A, whose own link to B is then lost.
fn with_a_lost_link(scene: fn()) {
  with_samples(() => {
    _ = output_of("different A F --by Uapi")
    restoring("A", () => {
      _ = output_of("same A B --by Uapi")
      _ = output_of("same A C --by Uapi")
    })

    scene()
  })
}

test "an old copy of a retired record can't leave another in the wrong animal" with scenarios {
  with_a_lost_link(() => {
    files = saved_files()
    for arguments in [
      "count",
      "history",
      "history C",
      "why A C",
      "different A C --by Uapi",
      "same C F --by Uapi",
      "correct C --place Purros",
    ] {
      expect run_command(arguments)
        == damaged("record C was merged by a judgment about A, another animal")
    }

    expect saved_files() == files
  })
}

test "a lost link is mended by making its judgment again, and not by repeating another"
    with scenarios {
  with_a_lost_link(() => {
    expect run_command("same A C --by Uapi").exit_code == 3
    expect output_of("same A B --by Uapi") == "Merged: A now forwards to B.\n"
    expect output_of("count") == "4 giraffes in 6 sightings\n"
    expect run_command("same C F --by Uapi").exit_code == 1
  })
}

test "making a judgment again mends a link that was cut out, and doesn't save it twice"
    with scenarios {
  with_samples(() => {
    _ = output_of("same A B --by Uapi")
    linked = json.decode_saved<Record>(file_of("A"))
    write_file("giraffes/records/A.json", json.encode(Record { ..linked, link: none }))
    expect run_command("count").exit_code == 3
    expect output_of("same B A --by Tangeni") == "Merged: A now forwards to B.\n"
    expect json.decode_saved<Record>(file_of("A")) == linked
  })
}

// Follows the links in the files themselves, which works even if the commands report damage.
fn end_of_links(id: Id) -> Id {
  link = json.decode_saved<Record>(file_of(id)).link else return id
  end_of_links(link.to)
}

// A judgment that a command saved, and the record whose file it was saved in.
data Saved { step: Step, holder: Text }

fn saved_by(steps: [Step]) -> List<Saved> {
  steps.filter_map(step => {
    was = file_of(step.first.id)
    match run_command(command_for(step)).stdout.words().list() {
      ["Merged:", retired, ..] => Saved { step, holder: retired }
      ["Recorded:", first, ..] => Saved { step, holder: first }
      ["Already", "known:", first, ..] if file_of(first) != was => Saved { step, holder: first }
      else => none
    }
  })
}

fn recorded_differences(steps: [Step]) -> List<Step> {
  saved_by(steps).map(saved => saved.step).filter(step => not step.is_same)
}

test "whichever file is put back, no merges override a difference that's in another" (
  earlier: List<Step>,
  restored: Sample,
  later: List<Step>,
) with scenarios {
  set_time_limit(120s)
  with_samples(() => {
    var differences = recorded_differences(earlier)

    // A difference is in the file of the record that's named first, and goes if that's overwritten.
    restoring(restored.id, () => {
      differences.append(recorded_differences(later).filter(step => step.first != restored))
    })

    for index, first in Sample.all {
      for second in Sample.all[..index] {
        _ = run_command(command_for(Step { is_same: true, first, second }))
      }
    }

    for step in differences {
      expect end_of_links(step.first.id) != end_of_links(step.second.id)
    }
  })
}

test "whichever file is put back, a count that passes agrees with the judgments that are left" (
  earlier: List<Step>,
  later: List<Step>,
  afterward: List<Step>,
) with scenarios {
  set_time_limit(120s)
  restored = each(Sample.all)
  with_samples(() => {
    var left = saved_by(earlier)
    restoring(restored.id, () => {
      left.append(saved_by(later).filter(saved => saved.holder != restored.id))
    })

    for steps in [[], afterward] {
      left.append(saved_by(steps))
      outcome = run_command("count")
      if outcome.exit_code == 3 and outcome.stderr.contains("is damaged") { continue }

      var model = Model {}
      for saved in left { expect model.accepts(saved.step) }
      expect outcome.stdout == "{model.head_count().with_noun("giraffe")} in 6 sightings\n"
      expect output_of("history") == histories_of(model)
    }
  })
}
