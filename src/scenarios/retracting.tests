// Retracting a judgment.
import json
import server/scenarios { CommandResult, run_command }
import /src/record { Record }
import ./helpers { file_of, output_of, saved_files, today }
import ./setups { with_files_of_version_1, with_samples, with_two_rivals }

test "a confirmation and a mistake are retracted, and the true match is then accepted"
    with scenarios {
  with_files_of_version_1(() => {
    chain = """
      G61 and G52 are the same animal.
        G61 is the same as G60  Uapi     2026-12-29  right flank
        G60 is the same as G52  Tangeni  2026-12-23  torn left ear

      """
    expect run_command("retract G61 G52 --by Uapi") == CommandResult {
      exit_code: 1,
      stdout: "Refused: no judgment compares G61 and G52.\n{chain}",
    }

    expect output_of("same G61 G52 --by Ndapewa") == "Already known: {chain}"
    expect output_of("retract G52 G61 --by Ndapewa --note 'photo too dark'") == """
      Retracted: G52 is the same as G61.
      G52 and G61 are the same animal.
        G52 is the same as G60  Tangeni  2026-12-23  torn left ear
        G60 is the same as G61  Uapi     2026-12-29  right flank

      """
    expect output_of("retract Twiga G52 --by Uapi --note 'the star is mud'") == """
      Retracted: Twiga is the same as G52.
      Split into Twiga (1 sighting) and G52 (3 sightings).

      """
    expect output_of("retract G52 Twiga --by Tangeni")
      == "Already retracted: G52 and Twiga are undecided.\n"
    expect output_of("same G17 Twiga --by Tangeni") == "Merged: G17 now forwards to Twiga.\n"
    expect output_of("history") == """
      Twiga: 2 sightings
        2026-11-02  Twiga  Hoanib river
        2026-11-20  G17    Hoanib river

      G52: 3 sightings
        2026-12-19  G52  Purros
        2026-12-20  G60  Purros
        2026-12-28  G61  Sesfontein

      """
  })
}

test "a retracted judgment is listed for both its records, however often they're judged afresh"
    with scenarios {
  with_files_of_version_1(() => {
    _ = output_of("retract Twiga G52 --by Uapi --note 'the star is mud'")
    expect output_of("different Twiga G52 --by Uapi").starts_with("Recorded: ")
    _ = output_of("retract G52 Twiga --by Tangeni")
    expect output_of("judgments Twiga") == """
      Twiga: 2 judgments
        G52 is the same as Twiga     Ndapewa  2026-12-22  star on the neck
        retracted                    Uapi     {today()}  the star is mud
        Twiga is different from G52  Uapi     {today()}
        retracted                    Tangeni  {today()}

      """
    expect output_of("judgments G61").starts_with("G52: 5 judgments\n")
    expect output_of("same Twiga G52 --by Uapi") == "Merged: G52 now forwards to Twiga.\n"
    expect output_of("judgments G61").starts_with("Twiga: 6 judgments\n")
  })
}

test "a retraction is still found once its keeper has left both its records" with scenarios {
  with_samples(() => {
    for pair in ["A D", "A B"] { _ = output_of("same {pair} --by Uapi") }
    for pair in ["A B", "A D"] { _ = output_of("retract {pair} --by Uapi") }
    expect json.decode_saved<Record>(file_of("D")).retractions.size == 1
    expect output_of("retract {each("A B", "B A")} --by Uapi").starts_with("Already retracted: ")
    expect ["A", "B", "D"].map(id => output_of("judgments {id}").count("  retracted  "))
      == [2, 1, 1]
  })
}

test "a confirmed difference keeps two animals apart until it's retracted too" with scenarios {
  with_two_rivals(() => {
    _ = output_of("different D B --by Tangeni")
    expect output_of("retract C A --by Ndapewa") == """
      Retracted: C is different from A.
      C and A are different animals.
        C is the same as D     Uapi     {today()}
        D is different from B  Tangeni  {today()}
        B is the same as A     Uapi     {today()}

      """
    expect run_command("same A C --by Uapi").exit_code == 1
    expect output_of("retract D B --by Ndapewa")
      == "Retracted: D is different from B.\nD and B are undecided.\n"
    expect output_of("same A C --by Uapi") == "Merged: D now forwards to B.\n"
  })
}

test "a retraction that's repeated, refused or unsigned saves nothing" with scenarios {
  with_two_rivals(() => {
    _ = output_of("retract A B --by Uapi")
    files = saved_files()
    expect output_of("retract B A --by Uapi") == "Already retracted: B and A are undecided.\n"
    expect run_command("retract A A --by Uapi") == CommandResult {
      exit_code: 1,
      stdout: "Refused: no judgment compares A and A.\nA and A are the same animal.\n",
    }

    expect run_command("retract A D --by Uapi").exit_code == 1
    expect run_command("retract C D --by ' '").exit_code == 2
    expect saved_files() == files
  })
}
