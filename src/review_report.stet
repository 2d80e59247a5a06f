// The text that `oil review` prints.
import unicode { Align }
import ./account { Account }
import ./review { Comparison, Version }
import ./ringing { Call }
import ./round { Forecast, Round }

const review_title = "Review list, most urgent first"
const alignments: [Align] = [:left, :right, :right, :left, :left, :right, :right]

// `calls` is none unless the office asked whom to ring.
pub fn text(
  accounts: [Account],
  comparisons: [Comparison],
  round: Round,
  top: Size?,
  calls: List<Call>?,
) -> Text {
  claim if calls is none { result == lists(accounts, comparisons, round, top) }
  claim if calls is some(asked) {
    result == lists(accounts, comparisons, round, top) + ring_section(asked)
  }

  var report = lists(accounts, comparisons, round, top)
  if calls is some(asked) { report += ring_section(asked) }
  report
}

fn lists(accounts: [Account], comparisons: [Comparison], round: Round, top: Size?) -> Text {
  claim result.contains(review_section(review.review_list(comparisons, round), top))

  older = comparisons.count(home => home.older.is_listed)
  newer = comparisons.count(home => home.newer.is_listed)
  both = comparisons.filter(home => home.older.is_listed and home.newer.is_listed)
  var report = "Round of {round.date}, with the next on {round.next}\n"
  report += "Of {comparisons.size.with_noun("household", "households")}, "
  report += "the old version lists {older}, the new {newer}, and both {both.size}.\n"
  report += review_section(review.review_list(comparisons, round), top)
  report += homes_section(
    "On both delivery lists, and expected to last",
    both.filter(home => not home.needs_review()),
  )

  unopened = accounts.filter(account => account.household.opened > round.date)
  if not unopened.is_empty() {
    var rows = List<List<Text>>()
    for account in unopened {
      rows.push([account.household.label(), "opens {account.household.opened}"])
    }

    report += "\nNot yet open\n" + unicode.format_table(rows, [])
  }

  report
}

// `rows` has the headings, and then a row for each household that's shown. `out_of` is how many
// there would be if none had been dropped.
fn section(title: Str, rows: [List<Text>], aligned: [Align], out_of: Size) -> Text {
  claim out_of == 0 or result.ends_with(unicode.format_table(rows, aligned))

  if out_of == 0 { return "\n{title}: none\n" }
  shown = rows.size - 1
  heading = if shown < out_of { "\n{title}: {shown} of {out_of}\n" } else { "\n{title}: {shown}\n" }
  heading + unicode.format_table(rows, aligned)
}

fn homes_section(title: Str, homes: [Comparison]) -> Text {
  claim homes.is_empty() or result.ends_with(unicode.format_table(table_rows(homes), alignments))

  section(title, table_rows(homes), alignments, out_of: homes.size)
}

fn review_section(whole: [Comparison], top: Size?) -> Text {
  claim if top is none { result == homes_section(review_title, whole) }
  claim if top is some(asked) and review.shortened(whole, asked) returns kept {
    if kept.size < whole.size {
      result
        == "\n{review_title}: {kept.size} of {whole.size}\n"
          + unicode.format_table(table_rows(kept), alignments)
    } else {
      result == homes_section(review_title, whole)
    }
  }

  wanted = top else return homes_section(review_title, whole)
  section(review_title, table_rows(review.shortened(whole, wanted)), alignments, out_of: whole.size)
}

fn ring_section(calls: [Call]) -> Text {
  var rows: List<List<Text>> = [["Household", "New gal", "Last known"]]
  for call in calls {
    rows.push([call.household.label(), "{call.gallons.to_int(:down)}", "{call.last_known}"])
  }

  section("Ring for a reading", rows, [:left, :right], out_of: calls.size)
}

fn table_rows(homes: [Comparison]) -> List<List<Text>> {
  // Below the headings, each household has a row that begins with its name.
  claim result.size == homes.size + 1
  claim every at, home in homes { result[at + 1].first() == home.household.label() }

  var rows: List<List<Text>> = [
    [
      "Household", "Old gal", "K", "Dry on", "List", "New gal", "K", "Dry on", "List",
      "Left waiting", "Notes",
    ],
  ]
  for home in homes {
    var row: List<Text> = [home.household.label()]
    row += cells(home.older) + cells(home.newer)
    row.push(if home.has_dry_date() { passed_over_by(home) } else { "" })
    row.push(notes(home))
    rows.push(row)
  }

  rows
}

fn cells(forecast: Forecast) -> List<Text> {
  [
    "{forecast.gallons.to_int(:down)}",
    "{forecast.k_factor}",
    if forecast.dry_on is some(date) { "{date}" } else { "-" },
    if forecast.is_listed { "yes" } else { "no" },
  ]
}

pub fn passed_over_by(home: Comparison) -> Text {
  match Version.all.filter(version => not home.forecast(version).is_listed) {
    [] => ""
    [version] => "by {version.label.upper_ascii()}"
    else => "by BOTH"
  }
}

pub fn notes(home: Comparison) -> Text {
  var labels = home.circumstances.map(circumstance => circumstance.label)
  if home.has_unexplained_oil { labels.push("unexplained oil") }
  labels.join(", ")
}
