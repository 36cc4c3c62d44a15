// These tests run the real main on a simulated machine.
import server/scenarios {
  CommandResult, check_all_or_nothing, check_concurrent, read_file, run_command, write_file,
}
import ./samples { Sample }

// Runs a command that has to succeed, and returns what it printed.
fn output_of(arguments: Str) -> Text {
  outcome = run_command(arguments)
  expect outcome.exit_code == 0 and outcome.stderr == ""
  outcome.stdout
}

// Starts with a record for each sample, and no judgments.
fn with_samples(scene: fn()) {
  scenarios.run(main, autostart: false, () => {
    _ = output_of("init")
    for sample in Sample.all {
      _ = output_of("add {sample.id} --date 2027-01-0{sample.day} --place Hoanib")
    }

    scene()
  })
}

test "a registry has to be made first, and making it again loses nothing" with scenarios {
  scenarios.run(main, autostart: false, () => {
    expect run_command("count") == CommandResult {
      exit_code: 2,
      stderr: "giraffe: there's no registry in giraffes. To make one, run init\n",
    }

    expect output_of("-r west init") == "The registry is ready.\n"
    expect output_of("-r west count") == "0 giraffes in 0 sightings\n"
    expect output_of("-r west add A --date 2027-01-03 --place Hoanib") == "Added A.\n"
    _ = output_of("-r west init")
    expect output_of("-r west count") == "1 giraffe in 1 sighting\n"
  })
}

test "a sighting is neither added twice nor overwritten" with scenarios {
  with_samples(() => {
    expect output_of("add A --date 2027-01-03 --place Hoanib") == "A was already added.\n"
    expect run_command("add A --date 2027-01-04 --place Purros") == CommandResult {
      exit_code: 1,
      stdout: "Refused: A already names another sighting, on 2027-01-03 at Hoanib.\n",
    }

    expect output_of("count") == "6 giraffes in 6 sightings\n"
  })
}

test "a bad identifier, date or place is a mistake" with scenarios {
  with_samples(() => {
    for arguments in [
      "add ../G --date 2027-01-03 --place Hoanib",
      "add G --date 2027-02-30 --place Hoanib",
      "add G --date 2027-01-03 --place ' '",
    ] {
      expect run_command(arguments).exit_code == 2
    }

    expect output_of("count") == "6 giraffes in 6 sightings\n"
  })
}

test "a damaged record is reported, and isn't overwritten" with scenarios {
  with_samples(() => {
    contents = each("", "\{", read_file("giraffes/records/B.json") else panic("B was added"))
    write_file("giraffes/records/A.json", contents)
    for arguments in ["count", "add A --date 2027-01-03 --place Hoanib"] {
      outcome = run_command(arguments)
      expect outcome.exit_code == 3 and outcome.stdout == ""
      expect outcome.stderr.starts_with("giraffe: the registry is damaged: record A ")
    }

    expect read_file("giraffes/records/A.json") == contents
  })
}

test "of two sightings that are given one identifier at once, one is refused" with scenarios {
  with_samples(
    () => check_concurrent(
      "add G --date 2027-01-03 --place Hoanib",
      "add G --date 2027-01-04 --place Purros",
      reads: ["count"],
    )
  )
}

test "whatever fails, a sighting is added or it isn't" with scenarios {
  with_samples(() => check_all_or_nothing("add G --date 2027-01-03 --place Hoanib", reads: [
    "count",
  ]))
}
