// The registries that tests start with.
import server/scenarios { write_file }
import /src/main { with_no_registry }
import /src/samples { Sample, Step }
import ./helpers { command_for, output_of }

// Starts with a record for each sample, and no judgments.
pub fn with_samples(scene: fn()) {
  with_no_registry(() => {
    _ = output_of("init")
    for sample in Sample.all {
      _ = output_of("add {sample.id} --date 2027-01-0{sample.day} --place Hoanib")
    }

    scene()
  })
}

// A and C are different, and each has been merged into an earlier record: A into B, and C into D.
// So E may join either animal, but not both.
pub fn with_two_rivals(scene: fn()) {
  with_samples(() => {
    _ = output_of("different A C --by Uapi")
    _ = output_of("same A B --by Uapi")
    _ = output_of("same C D --by Uapi")
    scene()
  })
}

pub const state_reads: List<Text> = ["history", "why A C", "why B D", "why A E", "why D E"]

// B, C, A and F are matched in a row, and F is different from D. Retracting the middle match takes
// every kind of move, since both parts have a link to the other and A holds the match of C and B.
pub const tangle: List<Step> = [
  Step { is_same: true, first: :a, second: :c },
  Step { is_same: true, first: :c, second: :b },
  Step { is_same: true, first: :f, second: :a },
  Step { is_same: false, first: :f, second: :d },
]

pub fn with_a_tangle(scene: fn()) {
  with_samples(() => {
    for step in tangle { _ = output_of(command_for(step)) }
    scene()
  })
}

pub const tangle_reads: List<Text> = ["history", "judgments B", "judgments F", "why B D"]

// One of each kind of command, chosen so that most pairs meet in the tangle's animal or in E.
pub table Contender | command: Str {
  merge             | "same F E --by Uapi"
  rival_merge       | "same E D --by Ndapewa"
  difference        | "different E B --by Tangeni"
  split             | "retract A C --by Tangeni"
  correction        | "correct A --note calf"
  redating          | "correct E --date 2027-02-01"
  addition          | "add G --date 2027-01-03 --place Hoanib"
  namesake          | "add G --date 2027-01-04 --place Purros"
  added_again       | "add E --date 2027-01-01 --place Hoanib"
  history           | "history F"
  head_count        | "count"
}

// Files in version 1 of the format, which kept a merge's judgment inside its link. Twiga, G52, G60
// and G61 are matched in a row, and G60 is different from G17. There are no lock files.
pub fn with_files_of_version_1(scene: fn()) {
  with_no_registry(() => {
    _ = output_of("init")
    for (id, contents) in [
      (
        "G17",
        `{"id":"G17","sighting":{"date":"2026-11-20","place":"Hoanib river","note":""},`
          + `"absorbed":[],"differences":{},"opposed_by":["G60"]}`,
      ),
      (
        "G52",
        `{"id":"G52","sighting":{"date":"2026-12-19","place":"Purros","note":""},`
          + `"link":{"to":"Twiga","first":"G52","second":"Twiga","review":`
          + `{"reviewer":"Ndapewa","at":"2026-12-22T08:00:00Z","note":"star on the neck"}},`
          + `"absorbed":[],"differences":{},"opposed_by":[]}`,
      ),
      (
        "G60",
        `{"id":"G60","sighting":{"date":"2026-12-20","place":"Purros","note":""},`
          + `"link":{"to":"Twiga","first":"G60","second":"G52","review":`
          + `{"reviewer":"Tangeni","at":"2026-12-23T08:00:00Z","note":"torn left ear"}},`
          + `"absorbed":[],"differences":{"G17":`
          + `{"reviewer":"Uapi","at":"2026-12-21T08:00:00.000Z","note":"bull and cow"}},`
          + `"opposed_by":[]}`,
      ),
      (
        "G61",
        `{"id":"G61","sighting":{"date":"2026-12-28","place":"Sesfontein","note":""},`
          + `"link":{"to":"Twiga","first":"G61","second":"G60","review":`
          + `{"reviewer":"Uapi","at":"2026-12-29T08:00:00Z","note":"right flank"}},`
          + `"absorbed":[],"differences":{},"opposed_by":[]}`,
      ),
      (
        "Twiga",
        `{"id":"Twiga","sighting":{"date":"2026-11-02","place":"Hoanib river","note":""},`
          + `"absorbed":["G52","G60","G61"],"differences":{},"opposed_by":[]}`,
      ),
    ] {
      write_file("giraffes/records/{id}.json", contents + "\n")
    }

    scene()
  })
}
