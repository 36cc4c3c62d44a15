// These tests run the real main on a simulated machine, and so do those in src/scenarios/, which
// has a file for each command or rule. Making and finding a registry are tested here.
import server/scenarios { CommandResult, run_command }
import ./scenarios/helpers { output_of }

// Runs the scene on a machine that has the command, and an empty disk.
pub fn with_no_registry(scene: fn()) { scenarios.run(main, autostart: false, scene) }

test "a registry has to be made first, and making it again loses nothing" with scenarios {
  with_no_registry(() => {
    expect run_command("count") == CommandResult {
      exit_code: 2,
      stderr: "giraffe: there's no registry in giraffes. To make one, run init\n",
    }

    expect output_of("-r west init") == "The registry is ready.\n"
    expect output_of("-r west count") == "0 giraffes in 0 sightings\n"
    expect output_of("-r west add A --date 2027-01-03 --place Hoanib") == "Added A.\n"
    _ = output_of("-r west init")
    expect output_of("-r west count") == "1 giraffe in 1 sighting\n"
  })
}

test "--registry names another folder" with scenarios {
  with_no_registry(() => {
    expect output_of("--registry west init") == "The registry is ready.\n"
    expect output_of("--registry west count") == "0 giraffes in 0 sightings\n"
    expect run_command("count").exit_code == 2
  })
}
