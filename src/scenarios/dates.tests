// A judgment or a retraction is dated when it gets its turn.
import tasks
import server/scenarios { move_clock, start_command }
import ./helpers { holding_lock, output_of, stalling, today }
import ./setups { with_samples, with_two_rivals }

// The reviewers of an animal's judgments and retractions, in the order that they're listed.
fn reviewers_of(id: Str) -> List<Text> {
  output_of("judgments {id}").words().filter_map(word => {
    if word is "Uapi" | "Ndapewa" | "Tangeni" { copy word } else { none }
  })
}

test "a confirmation is dated after the merge that it relied on" with scenarios {
  with_samples(() => {
    _ = output_of("same A B --by Uapi")

    // By its tenth file operation it has begun the judgment, but holds no lock.
    (confirmation, merge) = stalling("same A C --by Tangeni", 10, () => {
      _ = tasks.sleep(1ms)
      output_of("same B C --by Ndapewa")
    })

    expect merge == "Merged: C now forwards to B.\n"
    expect confirmation.stdout.starts_with("Already known: ")
    expect reviewers_of("A") == ["Uapi", "Ndapewa", "Tangeni"]
  })
}

test "a judgment or a retraction that waits for its turn is dated after the wait" with scenarios {
  with_two_rivals(() => {
    command = each("same A E", "different A E", "different B D", "retract A B", "retract A C")
    typed_on = today()
    waiting = holding_lock("B", () => {
      process = start_command("{command} --by Tangeni")
      expect process.wait_for_exit(1s) is none
      move_clock(24h)
      process
    })

    expect waiting.wait_for_exit(1s) == 0
    listed = output_of("judgments A")
    expect listed.contains("Tangeni  {today()}")
    expect listed.count(typed_on) == 2
  })
}
