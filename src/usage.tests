// Runs main on a simulated machine, with command lines that don't start the program. These can't be
// in main.tests, since a scenario brings its own fakes.
import server/scenarios { run_command }
import ./main

test "a bad command line exits with 2, and prints one line on standard error" with scenarios {
  arguments = each("", "net other", "--nope")
  scenarios.run(main.main, autostart: false, () => {
    ended = run_command(arguments)
    expect ended.exit_code == 2 and ended.stdout.is_empty() and ended.stderr.lines().size == 1
  })
}

test "--help prints the usage, and exits with 0" with scenarios {
  scenarios.run(main.main, autostart: false, () => {
    ended = run_command("--help")
    expect ended.exit_code == 0 and ended.stdout.lines().first() == "usage: raise FOLDER"
  })
}
