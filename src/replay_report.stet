// The text that `oil replay` prints.
import unicode { Align }
import ./replay { Outcome }
import ./review { Version }
import ./review_report

pub fn text(outcomes: [Outcome], is_ringing: Bool) -> Text {
  var report = "{rounds(outcomes)}\n{left_waiting(outcomes)}\n{summary(outcomes)}"
  if is_ringing { report += calls_made(outcomes) }
  report
}

fn calls_made(outcomes: [Outcome]) -> Text {
  "The office made {outcomes.sum(outcome => outcome.calls).with_noun("call", "calls")}.\n"
}

fn rounds(outcomes: [Outcome]) -> Text {
  var rows: List<List<Text>> = [
    [
      "Round", "Degree days", "Old lists", "New lists", "Reviewed", "Need oil", "Old misses",
      "New misses",
    ],
  ]
  for outcome in outcomes {
    rows.push([
      "{outcome.round.date}",
      "{outcome.degree_days}",
      "{outcome.listed_by_older}",
      "{outcome.listed_by_newer}",
      "{outcome.reviewed}",
      "{outcome.needs.size}",
      "{outcome.left_waiting_by(:older)}",
      "{outcome.left_waiting_by(:newer)}",
    ])
  }

  unicode.format_table(rows, List.filled_by(rows[0].size, column => if column == 0 {
    Align.left
  } else {
    Align.right
  }))
}

fn left_waiting(outcomes: [Outcome]) -> Text {
  var rows: List<List<Text>> = [
    ["Round", "Household", "Dry on", "Left waiting", "Reviewed", "Notes"],
  ]
  for outcome in outcomes {
    for need in outcome.needs {
      if not Version.all.any(version => need.is_left_waiting_by(version)) { continue }
      rows.push([
        "{outcome.round.date}",
        need.home.household.label(),
        "{need.dry_on}",
        review_report.passed_over_by(need.home),
        if need.home.needs_review() { "yes" } else { "NO" },
        review_report.notes(need.home),
      ])
    }
  }

  if rows.size == 1 { return "Neither version left anyone waiting.\n" }
  "Left off a delivery list, though the tank would have run dry before the next round\n"
    + unicode.format_table(rows, [])
}

fn summary(outcomes: [Outcome]) -> Text {
  needs = outcomes.sum(outcome => outcome.needs.size)
  older_misses = outcomes.sum(outcome => outcome.left_waiting_by(:older))
  newer_misses = outcomes.sum(outcome => outcome.left_waiting_by(:newer))
  older_stops = outcomes.sum(outcome => outcome.listed_by_older)
  newer_stops = outcomes.sum(outcome => outcome.listed_by_newer)
  "A household needed oil before the next round {needs.with_noun("time", "times")}.\n"
    + "The old version missed {older_misses.with_commas()}, with {older_stops.with_commas()} on its lists in all.\n"
    + "The new version missed {newer_misses.with_commas()}, with {newer_stops.with_commas()} on its lists in all.\n"
}
