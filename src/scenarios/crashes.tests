// After a kill, a power cut or a failing disk, a change is whole or absent, and a reported one
// lasts.
import server/scenarios { check_all_or_nothing, power_loss, run_command }
import /src/main { with_no_registry }
import /src/samples { Model, Sample, Step }
import ./helpers { exit_codes_at_once, file_of, output_of }
import ./model { expect_judgments, histories_of, retract_against_model }
import ./setups { state_reads, tangle, tangle_reads, with_a_tangle, with_samples, with_two_rivals }

test "a sighting that's added after a failed init survives a power cut" with scenarios {
  with_no_registry(() => {
    _ = simulate(
      replay: "error(Disk.sync_yielding, 4, failed(other)), late_power_loss(after_failed_sync, 1)",
      () => run_command("init"),
    )
    _ = output_of("add A --date 2027-01-03 --place Hoanib")
    power_loss()
    expect output_of("count") == "1 giraffe in 1 sighting\n"
  })
}

test "however init ended, and whether or not it's run again, an added sighting lasts"
    with scenarios {
  set_time_limit(120s)
  is_run_again = each(true, false)
  with_no_registry(() => {
    first_run = simulate(() => run_command("init"))
    if is_run_again { _ = output_of("init") }
    if run_command("add A --date 2027-01-03 --place Hoanib").exit_code != 0 {
      expect first_run.exit_code != 0 and not is_run_again
      return
    }

    power_loss()
    expect output_of("count") == "1 giraffe in 1 sighting\n"
  })
}

test "whatever fails, a sighting is added or it isn't" with scenarios {
  with_samples(() => check_all_or_nothing("add G --date 2027-01-03 --place Hoanib", reads: [
    "count",
  ]))
}

test "whatever fails, adding a merged record's sighting again loses no judgment" with scenarios {
  set_time_limit(120s)
  with_two_rivals(() => {
    saved = file_of("A")
    _ = simulate(() => run_command("add A --date 2027-01-03 --place Hoanib"))
    expect file_of("A") == saved
  })
}

test "whatever fails, a judgment is made whole or not at all" with scenarios {
  set_time_limit(120s)
  command = each("same C E --by Uapi", "different A E --by Uapi")
  with_two_rivals(() => check_all_or_nothing(command, reads: state_reads))
}

test "whatever fails, a confirmation is made whole or not at all" with scenarios {
  set_time_limit(120s)
  command = each("same E A --by Uapi", "different B D --by Uapi")
  with_two_rivals(() => {
    _ = output_of("same E B --by Uapi")
    check_all_or_nothing(command, reads: state_reads)
  })
}

// The crash may leave F listed in B with no link. F then goes to B's rival if it's still free.
test "an interrupted merge doesn't confuse a later, different one" with scenarios {
  set_time_limit(120s)
  with_two_rivals(() => {
    interrupted = simulate(() => run_command("same A F --by Uapi"))
    has_merged = output_of("history F").starts_with("B:")
    expect has_merged or interrupted.exit_code != 0
    expect run_command("same C F --by Ndapewa").exit_code == if has_merged { 1 } else { 0 }
    power_loss()

    var model = Model {}
    for (first, second) in [
      (Sample.a, Sample.b),
      (:c, :d),
      (if has_merged { :a } else { :c }, :f),
    ] {
      expect model.accepts(Step { is_same: true, first, second })
    }

    expect output_of("history") == histories_of(model)
    expect output_of("history A").contains("F") == has_merged
  })
}

test "an interrupted difference forbids a merge only if it was recorded" with scenarios {
  set_time_limit(120s)
  with_samples(() => {
    interrupted = simulate(() => run_command("different A C --by Uapi"))
    is_recorded = output_of("why A C") != "A and C are undecided.\n"
    expect is_recorded or interrupted.exit_code != 0
    expect run_command("same A C --by Ndapewa").exit_code == if is_recorded { 1 } else { 0 }
    expect output_of("same C B --by Ndapewa").starts_with("Merged")
  })
}

fn expect_each_sighting_once(histories: Str) {
  for sample in Sample.all { expect histories.count("  {sample.id}  Hoanib") == 1 }
}

test "whatever fails during rival merges, the rivals stay apart and each sighting shows once"
    with scenarios {
  set_time_limit(120s)
  with_two_rivals(() => {
    merges = ["same A F --by Uapi", "same F C --by Ndapewa"]
    exit_codes = simulate(() => exit_codes_at_once(merges))
    power_loss()

    expect output_of("why A C").starts_with("A and C are different animals.")
    expect exit_codes[0] != 0 or output_of("history F").starts_with("B:")
    expect exit_codes[1] != 0 or output_of("history F").starts_with("D:")
    expect_each_sighting_once(output_of("history"))
  })
}

test "whatever fails, a retraction is made whole or not at all" with scenarios {
  set_time_limit(120s)
  with_a_tangle(() => check_all_or_nothing("retract C A --by Tangeni", reads: tangle_reads))
}

test "whatever fails, a retraction that splits nothing is made whole or not at all" with scenarios {
  set_time_limit(120s)
  pair = each("C B", "D F")
  with_a_tangle(() => {
    _ = output_of("same F B --by Uapi")
    check_all_or_nothing("retract {pair} --by Tangeni", reads: tangle_reads)
  })
}

test "an interrupted retraction doesn't confuse later ones, and a reported one lasts"
    with scenarios {
  set_time_limit(120s)
  with_a_tangle(() => {
    var model = Model { standing: tangle }
    interrupted = simulate(() => run_command("retract C A --by Tangeni"))
    has_split = output_of("history F").starts_with("A:")
    expect has_split or interrupted.exit_code != 0
    if has_split { expect model.retract(:c, :a) == :retracted }
    power_loss()

    expect_judgments(model, :c)
    for (first, second) in [(Sample.b, Sample.c), (:a, :f), (:a, :c)] {
      retract_against_model(edit model, first, second)
      expect output_of("history") == histories_of(model)
    }
  })
}

test "whatever fails as three reviewers work on one animal, nothing that was reported is lost"
    with scenarios {
  set_time_limit(120s)
  with_a_tangle(() => {
    commands = ["retract A C --by Tangeni", "retract F A --by Ndapewa", "same C D --by Uapi"]
    exit_codes = simulate(() => exit_codes_at_once(commands))
    power_loss()

    is_retracted = output_of("judgments C").contains("Tangeni")
    expect is_retracted or exit_codes[0] != 0
    expect is_retracted != output_of("why A C").starts_with("A and C are the same animal.")
    expect exit_codes[1] != 0 or output_of("history F").starts_with("F: 1 sighting")
    expect exit_codes[2] != 0 or output_of("history D").starts_with("B:")
    expect output_of("why F D").starts_with("F and D are different animals.")
    expect output_of("judgments A").count(" is the same as A") == 1
    expect_each_sighting_once(output_of("history"))
  })
}

// The first makes a retired record the earliest, and the second makes the current one the latest.
test "whatever fails, a correction is made whole or not at all" with scenarios {
  set_time_limit(120s)
  command = each("correct F --date 2026-12-09 --note calf", "correct B --date 2027-02-01")
  with_a_tangle(() => check_all_or_nothing(command, reads: tangle_reads))
}

test "whatever fails as a record is corrected twice and split off, all that was reported lasts"
    with scenarios {
  set_time_limit(120s)
  with_a_tangle(() => {
    commands = ["correct A --date 2026-12-03", "correct A --note calf", "retract A C --by Tangeni"]
    exit_codes = simulate(() => exit_codes_at_once(commands))
    power_loss()

    histories = output_of("history")
    expect exit_codes[0] != 0 or histories.contains("  2026-12-03  A  Hoanib")
    expect exit_codes[1] != 0 or histories.contains("  A  Hoanib  calf")
    expect exit_codes[2] != 0 or output_of("history F").starts_with("A: 2 sightings")
    expect_each_sighting_once(histories)
  })
}
