import ./plain { Requests }

fn requests_in(text: Str) -> Requests {
  var requests = Requests {}
  for batch in read_requests(text) {
    batch.jurors.each((row, juror) => {
      requests.jurors.push(batch.jurors.name(juror))
      requests.weeks.push(batch.asked.at(row))
    })
  }

  requests
}

test "capacities are read in the order of the weeks" {
  expect read_capacities("week,capacity\n1,40\n2,0\n3,9223372036854775807\n")
    == [40, 0, Int.max_value()]
  expect read_capacities("week,capacity\n") == []
}

test "requests keep their order, and their weeks count from 0" {
  expect requests_in("juror,week\nJ-2,7\nJ-1,1\n")
    == Requests { jurors: ["J-2", "J-1"], weeks: [6, 0] }
}

test "a spreadsheet's export is read as it is" {
  text = "\u{feff}Reason, Week ,Juror\r\nexams, 2 ,\"Diaz, Ana\"\r\n\r\n"
  expect requests_in(text) == Requests { jurors: ["Diaz, Ana"], weeks: [1] }
}

test "the calendar can't skip or repeat a week" {
  week = each("1", "3", "0", "two", "")
  expect read_capacities("week,capacity\n1,5\n{week},5\n") fails Invalid {
    line: 3,
    problem: :unexpected_week(2),
  }
}

test "a capacity is a whole number that isn't negative" {
  capacity = each("-1", "1.5", "", "many", "9223372036854775808")
  expect read_capacities("week,capacity\n1,{capacity}\n") fails Invalid {
    line: 2,
    problem: :bad_capacity,
  }
}

test "a request is for week 1 or later" {
  week = each("0", "-9223372036854775808", "1.5", "", "9223372036854775808")
  expect requests_in("juror,week\nAna,{week}\n") fails Invalid { line: 2, problem: :bad_week }
}

test "each request needs a juror of its own" {
  expect requests_in("juror,week\n ,1\n") fails Invalid { line: 2, problem: :blank_juror }
  expect requests_in("juror,week\nAna,1\n\nBo,1\n Ana,2\n") fails Invalid {
    line: 5,
    problem: :repeated_juror(2),
  }
}

test "a repeat is reported before a later mistake, or a bad week on its own line" {
  expect requests_in("juror,week\nAna,1\n{each("Ana,1\n\"", "Ana,x")}\n") fails Invalid {
    line: 3,
    problem: :repeated_juror(2),
  }

  expect requests_in("juror,week\nAna,x\nAna,1\n") fails Invalid { line: 2, problem: :bad_week }
}

test "a file needs its header, and has to be CSV" {
  expect requests_in("") fails Invalid { line: 1, problem: :missing_column("juror") }
  expect read_capacities("juror,week\n") fails Invalid {
    line: 1,
    problem: :missing_column("capacity"),
  }

  expect requests_in("juror,week\nDiaz, Ana,1\n") fails Invalid {
    line: 2,
    problem: :not_csv(:wrong_cell_count),
  }

  expect requests_in("juror,week,Week\n") fails Invalid {
    line: 1,
    problem: :not_csv(:duplicate_column),
  }
}
