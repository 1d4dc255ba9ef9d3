// Lays out a schedule for people to read.
import unicode
import ./batch { Batch }
import ./calendar { Seats, Week }
import ./schedule { Schedule }

pub fn text(capacities: [Seats], batches: [Batch], schedule: Schedule) -> Text {
  // The juror comes last in each row, so that one long name doesn't widen all the others.
  var placed = List<List<Text>>(), unplaced = List<List<Text>>()
  for batch in batches {
    batch.jurors.each((row, juror) => {
      (asked, name) = (week_number(batch.asked.at(row)), batch.jurors.name(juror))
      if schedule.placements[placed.size + unplaced.size] is some(week) {
        placed.push([asked, week_number(week), name])
      } else {
        unplaced.push([asked, name])
      }
    })
  }

  var weeks = List<List<Text>>()
  for week, capacity in capacities {
    spare = schedule.spare[week]
    weeks.push([week_number(week), "{capacity}", "{capacity - spare}", "{spare}"])
  }

  [
    section("Placed jurors", ["Asked", "Given", "Juror"], [:right, :right], placed),
    section("Unplaced jurors", ["Asked", "Juror"], [:right], unplaced),
    section(
      "Weeks",
      ["Week", "Capacity", "Filled", "Spare"],
      [:right, :right, :right, :right],
      weeks,
    ),
  ].join("\n")
}

fn week_number(week: Week) -> Text { "{week + 1}" }

fn section(
  title: Str,
  take headings: List<Text>,
  alignments: [unicode.Align],
  take rows: List<List<Text>>,
) -> Text {
  title_line = "{title}: {rows.size}\n"
  if rows.is_empty() { return title_line }
  rows.insert(0, headings)
  title_line + unicode.format_table(rows, alignments)
}
