import ./made_up
import ./plain

// Updates a list in a calendar of two weeks with a seat each, of which the first is over.
fn updated(text: [u8]) -> (RunningList, Schedule) { update(text, :tree, [1, 1], 1, 0) }

fn first_mistake(text: [u8]) -> Invalid? {
  _ = updated(text) catch mistake { return mistake }
  none
}

test "the two extra columns are found in any case, and every cell is kept less its spaces" {
  (list, weeks) = updated("Outcome, Note ,GIVEN,juror,week\nx,\" a,b \", 01 ,Ana,1\n\n,, ,Bo,+1\n")
  expect list.headings == ["Outcome", "Note", "GIVEN", "juror", "week"]
  expect list.given_column == 2 and list.outcome_column == 0
  expect list.rows == [["x", "a,b", "01", "Ana", "1"], ["", "", "", "Bo", "+1"]]
  expect weeks.placements == [0, 1]
}

test "a list with no given column has no bookings" {
  expect updated("juror,week,note\nAna,1,1\n").0.entries() == [Entry { asked: 0, booked: none }]
}

test "outcome needs given, even with no rows, and a heading that's nearly given is reported first" {
  expect first_mistake("\njuror,OUTCOME,week\n")
    == Invalid { line: 2, problem: :outcome_without_given }
  expect first_mistake("juror,outcome,week,given.\n")
    == Invalid { line: 1, problem: :misspelled_given(4) }
}

test "a heading is nearly given only if it has just those letters, and given is missing" {
  expect first_mistake("juror,week,note,{each("Given:", "gi ven", "(GIVEN 2)", "givené")},given!\n")
    == Invalid { line: 1, problem: :misspelled_given(4) }
  expect first_mistake(
    "juror,week,{each("Given name", "forgiven", "give", "gíven", "given:,given")}\n"
  ) is none
}

test "each extra column may appear only once" {
  expect first_mistake("\njuror,week,{each("given,Given", "outcome, OUTCOME")}\n")
    == Invalid { line: 2, problem: :not_csv(:duplicate_column) }
}

test "a booking is written as a week is" {
  expect updated("juror,week,given\nAna,1,{each("2", "+2", "002", "\" 2\"")}\n").0.entries()
    == [Entry { asked: 0, booked: 1 }]

  cell = each("0", "-1", "-9223372036854775808", "1.5", "soon", "\u{a0}", "9223372036854775808")
  expect first_mistake("juror,week,given\nAna,1,{cell}\n")
    == Invalid { line: 2, problem: :bad_booking }
}

test "of any two mistakes, the one on the earlier line is reported" {
  mistakes: List<(List<u8>, Problem)> = [
    (concat(["Ana,1,"]), :repeated_juror(2)),
    (concat([",1,"]), :blank_juror),
    (concat(["Bo,x,"]), :bad_week),
    (concat(["Cy,1,x"]), :bad_booking),
    (concat(["Dee,1,1"]), :already_served),
    (concat(["Eli,1"]), :not_csv(:wrong_cell_count)),
    (concat(["\"Fay,1,\nGus\",1,"]), :joined_rows),
    (concat(["Jos", [0xe9], ",1,1"]), :not_utf8),
  ]

  for (first, problem) in mistakes {
    for (second, _) in mistakes {
      expect first_mistake(concat(["juror,week,given\nAna,1,1\n\n", first, "\n", second, "\n"]))
        == Invalid { line: 4, problem }
    }
  }
}

test "in one row, the juror's mistake comes first, and then the week's" {
  expect first_mistake("juror,week,given\nAna,1,1\nAna,{each("1,1", "1,x", "x,1")}\n")
    == Invalid { line: 3, problem: :repeated_juror(2) }
  expect first_mistake("juror,week,given\nAna,1,1\nBo,x,{each("1", "x")}\n")
    == Invalid { line: 3, problem: :bad_week }
}

test "a mistake in the extra columns comes before a later line of the header that isn't UTF-8" {
  (start, problem) = each(
    ("\"G\nive", Problem.misspelled_given(1)),
    ("outcome,\"a\n", Problem.outcome_without_given),
    ("given,given,\"a\n", Problem.not_csv(:duplicate_column)),
  )

  expect first_mistake(concat([start, [0xe9], "n\",week,juror\n"])) == Invalid { line: 1, problem }
}

test "a garbled list is refused at its first mistake" (seed: u32) {
  garbled = made_up.garble(made_up.list_file(seed), seed)
  expect first_mistake(garbled.bytes).map(mistake => "{mistake}")
    == garbled.first_mistake(text => { _ = plain.update([1, 1], text, 2) })
}
