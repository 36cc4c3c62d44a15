// Declaring two records the same animal, or different ones.
import server/scenarios { CommandResult, run_command }
import ./helpers { output_of, saved_files, today }
import ./setups { with_samples, with_two_rivals }

test "an indirect merge is refused, with the chain of judgments" with scenarios {
  with_samples(() => {
    expect output_of("different A C --by Uapi --note 'seen together'")
      == "Recorded: A and C are different animals.\n"
    expect output_of("same A B --by Ndapewa") == "Merged: A now forwards to B.\n"
    expect output_of("same D C --by Tangeni") == "Merged: C now forwards to D.\n"
    chain = """
      B and D are different animals.
        B is the same as A     Ndapewa  {today()}
        A is different from C  Uapi     {today()}  seen together
        C is the same as D     Tangeni  {today()}

      """
    expect run_command("same B D --by Uapi")
      == CommandResult { exit_code: 1, stdout: "Refused: {chain}" }
    expect output_of("different B D --by Uapi") == "Already known: {chain}"
    expect output_of("count") == "4 giraffes in 6 sightings\n"
  })
}

test "retired identifiers still work, and one animal can't be declared two" with scenarios {
  with_samples(() => {
    _ = output_of("same F C --by Uapi")
    expect output_of("same F D --by Uapi") == "Merged: C now forwards to D.\n"
    expect output_of("same E F --by Uapi") == "Merged: D now forwards to E.\n"
    chain = "E and F are the same animal.\n  E is the same as F  Uapi  {today()}\n"
    expect output_of("same E F --by Uapi") == "Already known: {chain}"
    expect run_command("different E F --by Uapi")
      == CommandResult { exit_code: 1, stdout: "Refused: {chain}" }
    expect run_command("different A A --by Uapi")
      == CommandResult { exit_code: 1, stdout: "Refused: A and A are the same animal.\n" }
  })
}

test "a confirmation shows the chain from before it, and then shortens that chain" with scenarios {
  with_samples(() => {
    (verdict, verb) = each(("same", "is the same as"), ("different", "is different from"))
    _ = output_of("same A B --by Uapi")
    _ = output_of("{verdict} B C --by Uapi")
    chain = output_of("why C A")
    expect chain.lines().size == 3
    expect output_of("{verdict} C A --by Tangeni") == "Already known: {chain}"
    expect output_of("why A C").lines()[1..] == ["  A {verb} C  Tangeni  {today()}"]
  })
}

test "a judgment that's repeated, refused or about one record saves nothing" with scenarios {
  with_two_rivals(() => {
    files = saved_files()
    for (arguments, exit_code) in [
      ("same A B", 0),
      ("same B A", 0),
      ("different A C", 0),
      ("different C A", 0),
      ("same A A", 0),
      ("different A A", 1),
      ("same B D", 1),
      ("different B A", 1),
    ] {
      expect run_command("{arguments} --by Tangeni").exit_code == exit_code
    }

    expect saved_files() == files
  })
}
