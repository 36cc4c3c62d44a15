// What `history`, `why` and `judgments` print.
import server/scenarios { run_command, write_file }
import ./helpers { file_of, output_of, today, unknown }
import ./setups { with_files_of_version_1, with_samples, with_two_rivals }

test "any of an animal's identifiers gives its history, in order of date" with scenarios {
  with_samples(() => {
    _ = output_of("add G --date 2027-01-02 --place 'Okongwe\nriver' --note 'with a calf'")
    _ = output_of("same A G --by Uapi")
    _ = output_of("same A B --by Uapi")
    expect output_of("history {each("A", "B", "G")}") == """
      B: 3 sightings
        2027-01-01  B  Hoanib
        2027-01-02  G  Okongwe\u{fffd}river  with a calf
        2027-01-03  A  Hoanib

      """
  })
}

test "why explains two records, and changes nothing" with scenarios {
  with_samples(() => {
    _ = output_of("different A C --by Uapi")
    expect output_of("why C A")
      == "C and A are different animals.\n  C is different from A  Uapi  {today()}\n"
    expect output_of("why A B") == "A and B are undecided.\n"
    expect output_of("count") == "6 giraffes in 6 sightings\n"
  })
}

test "an animal's judgments are listed oldest first, whichever file holds them" with scenarios {
  with_files_of_version_1(() => {
    expect output_of("judgments G61") == """
      Twiga: 4 judgments
        G60 is different from G17  Uapi     2026-12-21  bull and cow
        G52 is the same as Twiga   Ndapewa  2026-12-22  star on the neck
        G60 is the same as G52     Tangeni  2026-12-23  torn left ear
        G61 is the same as G60     Uapi     2026-12-29  right flank

      """
    expect output_of("judgments G17")
      == "G17: 1 judgment\n  G60 is different from G17  Uapi  2026-12-21  bull and cow\n"
  })
}

test "an animal may have no judgments, and an unknown one is a mistake" with scenarios {
  with_two_rivals(() => {
    write_file("giraffes/records/A (copy).json", file_of("A"))
    expect output_of("judgments F") == "F: 0 judgments\n"
    expect run_command("judgments Z") == unknown("Z")
  })
}
