// Reads the file of weeks and their capacities.
import ./calendar { Seats }
import ./cells { Cells }
import ./input { Header }
import ./problems { Problem }
import ./source { Lines }

pub fn read_capacities(text: [u8]) -> List<Seats> {
  (header, rows) = input.split_header(text, "week", "capacity", _ => {})
  if read_ordinary_capacities(header, Lines.of(rows)) is some(capacities) { return capacities }

  var capacities = List<Seats>()
  header.each_row(rows, (_, week, capacity, _) => {
    expected = capacities.size + 1
    if week.to_int() != expected { fail Problem.unexpected_week(expected) }
    number = capacity.to_int() else fail Problem.bad_capacity
    capacities.push(Seats.of(number) else fail Problem.bad_capacity)
  })

  capacities
}

// Returns none if the rows aren't ordinary, have a mistake or aren't UTF-8.
fn read_ordinary_capacities(header: Header, lines: Lines) -> List<Seats>? {
  if lines.text().utf8() is none { return none }
  cells = try Cells.find(lines, header.headings.size)
  for row, week in cells.numbers(lines.bytes, header.first) {
    if week != row + 1 { return none }
  }

  capacities = cells.numbers(lines.bytes, header.second)
  if capacities.all(seats => seats >= 0) { capacities.map(seats => Seats(seats)) } else { none }
}
