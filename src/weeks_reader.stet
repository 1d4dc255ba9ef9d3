// Reads the file of weeks and their capacities.
import ./calendar { Seats, parse_week }
import ./cells { Cells }
import ./input { Header }
import ./problems { Problem }
import ./source { Lines }

data WeekColumns { week: Size, capacity: Size }

pub fn read_capacities(text: [u8]) -> List<Seats> {
  (head, body) = input.split_header(text)
  (header, columns) = Header.parse(head, find_columns)
  if read_ordinary_capacities(header, columns, Lines.of(body)) is some(capacities) {
    return capacities
  }

  var capacities = List<Seats>()
  header.each_row(body, columns.week, (_, cells) => {
    if parse_week(cells[columns.week].trim()) != capacities.size {
      fail Problem.unexpected_week(capacities.size + 1)
    }

    number = cells[columns.capacity].trim().to_int() else fail Problem.bad_capacity
    capacities.push(Seats.of(number) else fail Problem.bad_capacity)
  })

  capacities
}

fn find_columns(header: Header) -> WeekColumns {
  WeekColumns { week: header.column("week"), capacity: header.column("capacity") }
}

// Returns none if the rows aren't ordinary, have a mistake or aren't UTF-8.
fn read_ordinary_capacities(header: Header, columns: WeekColumns, lines: Lines) -> List<Seats>? {
  if lines.text().utf8() is none { return none }
  cells = try Cells.find(lines, header.headings.size)
  for row, week in cells.numbers(lines.bytes, columns.week) {
    if week != row + 1 { return none }
  }

  capacities = cells.numbers(lines.bytes, columns.capacity)
  if capacities.all(seats => seats >= 0) { capacities.map(seats => Seats(seats)) } else { none }
}
