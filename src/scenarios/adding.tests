// Adding a sighting.
import server/scenarios { CommandResult, run_command }
import ./helpers { output_of }
import ./setups { with_samples }

test "a sighting is neither added twice nor overwritten" with scenarios {
  with_samples(() => {
    expect output_of("add A --date 2027-01-03 --place Hoanib") == "A was already added.\n"
    expect run_command("add A --date 2027-01-04 --place Purros") == CommandResult {
      exit_code: 1,
      stdout: "Refused: A already names another sighting, on 2027-01-03 at Hoanib.\n",
    }

    expect output_of("count") == "6 giraffes in 6 sightings\n"
  })
}

test "a bad identifier, date or place is a mistake" with scenarios {
  with_samples(() => {
    for arguments in [
      "add ../G --date 2027-01-03 --place Hoanib",
      "add G --date 2027-02-30 --place Hoanib",
      "add G --date 2027-01-03 --place ' '",
    ] {
      expect run_command(arguments).exit_code == 2
    }

    expect output_of("count") == "6 giraffes in 6 sightings\n"
  })
}
