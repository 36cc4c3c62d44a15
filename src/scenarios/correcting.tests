// Correcting a sighting.
import tasks
import server/scenarios { CommandResult, run_command }
import /src/samples { Action, Day, Model, Sample, Step }
import ./helpers { command_for_action, file_of, output_of, unknown }
import ./setups { with_files_of_version_1, with_samples }

test "a sighting in an earlier release's registry is corrected, any number of times"
    with scenarios {
  with_files_of_version_1(() => {
    expect output_of("correct G52 --place 'Purros canyon' --note 'photo 0412'") == """
      Corrected G52.
        was  2026-12-19  Purros
        now  2026-12-19  Purros canyon  photo 0412

      """
    expect output_of("correct G61 --date 2026-12-27")
      == "Corrected G61.\n  was  2026-12-28  Sesfontein\n  now  2026-12-27  Sesfontein\n"
    expect output_of("correct G61 --date 2026-12-27 --place Sesfontein")
      == "Already correct: G61.\n"
    expect output_of("history G61") == """
      Twiga: 4 sightings
        2026-11-02  Twiga  Hoanib river
        2026-12-19  G52    Purros canyon  photo 0412
        2026-12-20  G60    Purros
        2026-12-27  G61    Sesfontein

      """
    expect run_command("add G61 --date 2026-12-28 --place Sesfontein") == CommandResult {
      exit_code: 1,
      stdout: "Refused: G61 already names another sighting, on 2026-12-27 at Sesfontein.\n",
    }

    expect output_of("add G61 --date 2026-12-27 --place Sesfontein") == "G61 was already added.\n"
    expect output_of("correct G52 --note ''") == """
      Corrected G52.
        was  2026-12-19  Purros canyon  photo 0412
        now  2026-12-19  Purros canyon

      """
  })
}

test "a correction that's a mistake or is already so saves nothing" with scenarios {
  with_files_of_version_1(() => {
    saved = file_of("G17")
    for options in ["", "--date 2026-02-30", "--place ' '", "--place '' --note calf"] {
      outcome = run_command("correct G17 {options}")
      expect outcome.exit_code == 2 and outcome.stdout == ""
    }

    expect run_command("correct G99 --place Purros") == unknown("G99")
    expect output_of("correct G17 --note ''") == "Already correct: G17.\n"
    expect file_of("G17") == saved
  })
}

test "a corrected date renames an animal in every answer, and changes no other file"
    with scenarios {
  with_files_of_version_1(() => {
    others = ["G17", "G52", "G60", "Twiga"]
    files = others.map(id => file_of(id))
    judgments = output_of("judgments Twiga")
    _ = output_of("correct G61 --date 2025-12-28")
    expect others.map(id => file_of(id)) == files
    expect output_of("judgments Twiga") == judgments.replace("Twiga: ", "G61: ")
    expect output_of("history Twiga").starts_with("G61: 4 sightings\n  2025-12-28  G61 ")

    _ = output_of("correct Twiga --date 2026-12-02")
    expect output_of("retract Twiga G52 --by Uapi")
      .ends_with("Split into Twiga (1 sighting) and G61 (3 sightings).\n")
    expect output_of("same G17 Twiga --by Uapi") == "Merged: Twiga now forwards to G17.\n"
    expect output_of("history") == """
      G61: 3 sightings
        2025-12-28  G61  Sesfontein
        2026-12-19  G52  Purros
        2026-12-20  G60  Purros

      G17: 2 sightings
        2026-11-20  G17    Hoanib river
        2026-12-02  Twiga  Hoanib river

      """
  })
}

// Runs a command on the usual registry, and then on the one that was typed correctly.
fn run_on_corrected_and_right(arguments: Str) -> (CommandResult, CommandResult) {
  // Judgments are ordered by time, so they mustn't tie in just one of the two.
  _ = tasks.sleep(1s)
  (run_command(arguments), run_command("-r right {arguments}"))
}

test "after corrections, every answer is that of a registry which was typed correctly" (
  days: [Day; 6],
  earlier: List<Step>,
  later: List<Action>,
) with scenarios {
  set_time_limit(120s)
  with_samples(() => {
    details = days.map(day => "--date 2027-01-0{day} --place Purros --note 'photo {day}'")
    _ = output_of("-r right init")
    for at, sample in Sample.all { _ = output_of("-r right add {sample.id} {details[at]}") }

    var model = Model {}
    for step in earlier {
      _ = run_on_corrected_and_right(command_for_action(edit model, :judge(step)))
    }

    for at, sample in Sample.all { _ = output_of("correct {sample.id} {details[at]}") }

    var commands: List<Text> = ["history"]
    for action in later { commands.push(command_for_action(edit model, action)) }
    commands += ["history", "count"]
    for at, sample in Sample.all {
      commands.push("add {sample.id} {details[at]}")
      commands += ["history {sample.id}", "judgments {sample.id}", "why A {sample.id}"]
    }

    for arguments in commands {
      (corrected, right) = run_on_corrected_and_right(arguments)
      expect corrected == right and right.stderr == ""
    }
  })
}
