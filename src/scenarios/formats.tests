// Files that were saved in each version of the format still open.
import server/scenarios { CommandResult, run_command, write_file }
import /src/main { with_no_registry }
import ./helpers { file_of, output_of }
import ./setups { with_samples }

// Files in version 2 of the format, spelled out so that a change to how it's read shows here.
// G52 is the same as Twiga and different from G17, and an editor has left a copy of G60.
fn with_files_of_version_2(scene: fn()) {
  with_no_registry(() => {
    for (id, fields) in [
      (
        "Twiga",
        `"id":"Twiga","sighting":{"date":"2026-11-02","place":"Hoanib river","note":""},`
          + `"absorbed":["G52"],"matches":[],"differences":{},"opposed_by":[]`,
      ),
      (
        "G17",
        `"id":"G17","sighting":{"date":"2026-11-20","place":"Hoanib river","note":""},`
          + `"absorbed":[],"matches":[],"differences":{},"opposed_by":["G52"]`,
      ),
      (
        "G52",
        `"id":"G52","sighting":{"date":"2026-12-19","place":"Purros","note":""},`
          + `"link":{"to":"Twiga"},"absorbed":[],"matches":[{"first":"G52","second":"Twiga",`
          + `"review":{"reviewer":"Ndapewa","at":"2026-12-22T08:00:00Z",`
          + `"note":"star on the neck"}}],"differences":{"G17":`
          + `{"reviewer":"Uapi","at":"2026-12-21T08:00:00Z","note":"bull and cow"}},`
          + `"opposed_by":[]`,
      ),
      (
        "G60",
        `"id":"G60","sighting":{"date":"2026-12-20","place":"Purros","note":""},`
          + `"absorbed":[],"matches":[],"differences":{},"opposed_by":[]`,
      ),
    ] {
      contents = `{"stet_version":2,` + fields + `,"retractions":[],"retracted_in":[]}`
      write_file("giraffes/records/{id}.json", contents + "\n")
      write_file("giraffes/locks/{id}", "")
    }

    write_file("giraffes/records/G60.json~", file_of("G60"))
    scene()
  })
}

test "files of version 2 are counted, explained, judged and added again" with scenarios {
  with_files_of_version_2(() => {
    expect output_of("count") == "3 giraffes in 4 sightings\n"
    expect output_of("why G17 Twiga") == """
      G17 and Twiga are different animals.
        G17 is different from G52  Uapi     2026-12-21  bull and cow
        G52 is the same as Twiga   Ndapewa  2026-12-22  star on the neck

      """
    expect run_command("different Twiga G52 --by Tangeni") == CommandResult {
      exit_code: 1,
      stdout: "Refused: Twiga and G52 are the same animal.\n"
        + "  Twiga is the same as G52  Ndapewa  2026-12-22  star on the neck\n",
    }

    expect output_of("different G60 G52 --by Tangeni")
      == "Recorded: G60 and G52 are different animals.\n"
    expect output_of("add G52 --date 2026-12-19 --place Purros") == "G52 was already added.\n"
  })
}

// The first release didn't list a difference in its second record.
fn with_an_unlisted_difference(scene: fn()) {
  with_samples(() => {
    write_file(
      "giraffes/records/A.json",
      `{"id":"A","sighting":{"date":"2027-01-03","place":"Hoanib","note":""},"absorbed":[],`
        + `"differences":{"C":{"reviewer":"Uapi","at":"2027-01-06T08:00:00Z","note":""}}}`,
    )
    _ = output_of("same A B --by Uapi")
    _ = output_of("same C D --by Uapi")
    scene()
  })
}

test "a difference that an earlier release saved still stands" with scenarios {
  with_an_unlisted_difference(() => {
    expect run_command("same {each("B D", "D B")} --by Uapi").exit_code == 1
    expect output_of("judgments {each("B", "D")}").contains("  A is different from C  Uapi")
  })
}

test "a difference that an earlier release saved can be retracted from either end" with scenarios {
  with_an_unlisted_difference(() => {
    expect output_of("retract {each("A C", "C A")} --by Uapi").starts_with("Retracted: ")
    expect output_of("retract {each("A C", "C A")} --by Uapi").starts_with("Already retracted: ")
    expect output_of("same B D --by Uapi") == "Merged: D now forwards to B.\n"
  })
}
