// Keeps README.md's examples the same as what the program prints.
import server/scenarios { run_command, write_file }
import ../main { expected_replay, expected_ringing }
import ./example { expected_review, with_example }

const readme: [u8] = embed "../../README.md"

test "README.md quotes what the program prints" {
  quoted = readme.utf8_lossy()
  for line in expected_review.utf8_lossy().lines() { expect quoted.contains(line) }
  for line in expected_replay.utf8_lossy().lines().last_items(3) { expect quoted.contains(line) }
  for line in expected_ringing.utf8_lossy().lines().last_items(2) { expect quoted.contains(line) }
}

test "README.md's round goes from ringing to review as it says" with scenarios {
  quoted = readme.utf8_lossy().replace("\n    ", "\n")
  with_example(() => {
    asked =
      run_command("review example --on 2027-01-04 --ring").stdout.lines().last_items(3).join("\n")
    expect asked.starts_with("Ring for a reading: 1") and quoted.contains(asked)

    answer = "household,date,gallons\nH6,2027-01-04,31.2\n"
    write_file("example/readings.csv", answer)
    ran = run_command("review example --on 2027-01-04")
    expect ran.exit_code == 0 and quoted.contains(answer) and quoted.contains(ran.stdout)
  })
}

test "README.md's shorter list is as it says" with scenarios {
  quoted = readme.utf8_lossy().replace("\n    ", "\n")
  with_example(() => {
    command = "review example --on 2027-01-04 --top 3"
    ran = run_command(command)
    expect ran.exit_code == 0 and quoted.contains(command) and quoted.contains(ran.stdout)

    heading = "Review list, most urgent first: 2 of 4\n"
    expect run_command("review example --on 2027-01-04 --top 1").stdout.contains(heading)
    expect quoted.contains(heading)
  })
}
