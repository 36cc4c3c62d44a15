// Commands that run at once act as if they ran one after another, and never deadlock.
import server/scenarios { check_concurrent }
import ./helpers { exit_codes_at_once, most_file_operations, output_of, run_at_once, stalling }
import ./setups { state_reads, tangle_reads, with_a_tangle, with_samples, with_two_rivals }

test "of two sightings that are given one identifier at once, one is refused" with scenarios {
  with_samples(
    () => check_concurrent(
      "add G --date 2027-01-03 --place Hoanib",
      "add G --date 2027-01-04 --place Purros",
      reads: ["count"],
    )
  )
}

table Race              | first: Str                | second: Str {
  rival_merges          | "same A F --by Uapi"      | "same F C --by Ndapewa"
  retired_while_waiting | "same C F --by Uapi"      | "same D E --by Ndapewa"
  rivals_both_growing   | "same A F --by Uapi"      | "same C E --by Ndapewa"
  opposite_orders       | "same A E --by Uapi"      | "same E A --by Uapi"
  merge_and_difference  | "same A E --by Uapi"      | "different E B --by Ndapewa"
  difference_and_merge  | "different C F --by Uapi" | "same F D --by Ndapewa"
  difference_on_retired | "different D F --by Uapi" | "same C E --by Ndapewa"
  two_differences       | "different A E --by Uapi" | "different A F --by Ndapewa"
  history_and_merge     | "history C"               | "same D E --by Ndapewa"
  merge_and_histories   | "same D E --by Uapi"      | "history"
  histories_and_merge   | "history"                 | "same F A --by Ndapewa"
}

test "two commands at once act as if one ran after the other" with scenarios {
  set_time_limit(120s)
  race = each(Race.all)
  with_two_rivals(
    () => check_concurrent(race.first, race.second, reads: state_reads + ["why A F", "why C F"])
  )
}

// Each pair of these merges is fine, and only the three together would join A and C.
test "of three merges at once that would join two rivals, exactly one is refused" with scenarios {
  with_two_rivals(() => {
    merges = ["same A E --by Uapi", "same E F --by Ndapewa", "same F C --by Tangeni"]
    exit_codes = simulate(only: [], () => exit_codes_at_once(merges))
    expect exit_codes.sorted() == [0, 0, 1]
    expect output_of("count") == "2 giraffes in 6 sightings\n"
    expect output_of("why A C").starts_with("A and C are different animals.")
  })
}

test "merges in a ring neither deadlock nor make a loop" with scenarios {
  with_samples(() => {
    merges = ["same A B --by Uapi", "same B C --by Ndapewa", "same C A --by Tangeni"]
    outcomes = simulate(only: [], () => run_at_once(merges))
    expect outcomes.all(outcome => outcome.exit_code == 0 and outcome.stderr == "")
    expect outcomes.count(outcome => outcome.stdout.starts_with("Merged")) == 2
    for id in ["A", "B", "C"] {
      expect output_of("history {id}").starts_with("B: 3 sightings\n")
    }
  })
}

table TangleRace        | first: Str                 | second: Str {
  same_retraction       | "retract A C --by Tangeni" | "retract C A --by Ndapewa"
  two_splits            | "retract A C --by Tangeni" | "retract F A --by Ndapewa"
  split_and_rival       | "retract A C --by Tangeni" | "same C D --by Ndapewa"
  merge_and_split       | "same F E --by Ndapewa"    | "retract A C --by Tangeni"
  confirmation_or_merge | "same F B --by Ndapewa"    | "retract A C --by Tangeni"
  merge_and_difference  | "same B D --by Ndapewa"    | "retract F D --by Tangeni"
  history_and_split     | "history F"                | "retract A C --by Tangeni"
  judgments_and_split   | "judgments D"              | "retract A C --by Tangeni"
  split_and_judgments   | "retract A C --by Tangeni" | "judgments C"
}

test "a retraction and another command at once act as if one ran after the other" with scenarios {
  set_time_limit(120s)
  race = each(TangleRace.all)
  with_a_tangle(() => check_concurrent(race.first, race.second, reads: tangle_reads))
}

// The command may follow A's old link and its new one, and so lock both animals.
test "a history shows one animal, even if its record moves to another meanwhile" with scenarios {
  with_samples(() => {
    _ = output_of("same A B --by Uapi")
    earlier = output_of("history A")
    (history, _) = stalling("history A", each(1..=most_file_operations), () => {
      _ = output_of("retract A B --by Uapi")
      _ = output_of("same A E --by Uapi")
    })

    expect history.stdout == earlier or history.stdout == output_of("history A")
  })
}

table CorrectionRace   | first: Str                               | second: Str {
  two_details          | "correct F --date 2026-12-09"            | "correct F --place Purros"
  same_correction      | "correct A --note calf"                  | "correct A --note calf"
  two_earliest         | "correct F --date 2026-12-09"            | "correct C --date 2026-12-08"
  correction_and_merge | "correct E --date 2026-12-09"            | "same F E --by Ndapewa"
  merge_and_correction | "same F E --by Ndapewa"                  | "correct E --date 2026-12-09"
  correction_and_split | "correct F --date 2026-12-09"            | "retract A C --by Tangeni"
  split_and_correction | "retract A C --by Tangeni"               | "correct A --date 2027-02-01"
  rival_and_correction | "different A E --by Uapi"                | "correct E --note calf"
  add_and_correction   | "add A --date 2027-01-03 --place Hoanib" | "correct A --note calf"
  history_and_redating | "history"                                | "correct B --date 2027-02-01"
}

test "a correction and another command at once act as if one ran after the other" with scenarios {
  set_time_limit(120s)
  race = each(CorrectionRace.all)
  with_a_tangle(() => check_concurrent(race.first, race.second, reads: ["history", "judgments F"]))
}
