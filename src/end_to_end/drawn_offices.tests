// Every rule at once, on offices that are drawn at random.
import server/scenarios { run_command, write_file }
import ../offices
import ../sheet { Sheet }
import ./example { with_example }

test "a whole office's review agrees with the plain models" with scenarios {
  set_time_limit(120s)
  with_example(() => {
    office = offices.draw(each(0..20), has_readings: each(false, true))
    for sheet in Sheet.all {
      write_file("example/{sheet.file_name()}", office.sheets.text_of(sheet) else continue)
    }

    command = "review example --on {office.round.date} --next {office.round.next}"
    ran = run_command(command)
    expect ran.exit_code == 0 and ran.stderr == ""
    expect offices.without_layout(ran.stdout) == office.review()
    expect offices.without_layout(run_command("{command} --ring").stdout)
      == office.review() + office.calls()
    for top in 1..=40 by 3 {
      expect offices.without_layout(run_command("{command} --ring --top {top}").stdout)
        == office.review(top) + office.calls()
    }
  })
}
