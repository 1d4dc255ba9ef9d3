// A run of requests from the file, small enough for one core to work on in its cache.
import ./calendar { Week }
import ./jurors { Jurors }
import ./packed { Packed }

pub data Batch {
  jurors: Jurors,
  asked: Packed,  // For each row, the week that was asked for.
  first_line: Int,
  extra_lines: Packed,  // For each row, the lines since `first_line` on which no row starts.
} where jurors.size() == asked.size and extra_lines.size == asked.size

// Each row's juror, and the line that it's on.
pub spec fn Batch.listing(self) -> [(List<u8>, Int)] {
  claim result.size == @jurors.names.size
  claim every row, juror in result {
    juror.0 == @jurors.names[row]
      and juror.1 == @first_line + row + (@extra_lines.numbers.get(row) else 0)
  }

  range_list(0, @jurors.names.size).map(
    row => (
      @jurors.names.get(row) else [],
      @first_line + row + (@extra_lines.numbers.get(row) else 0),
    )
  )
}

pub fn Batch.of(names: [Text], weeks: [Week], lines: [Int]) -> Batch {
  claim result.asked.numbers == weeks
  claim every row, juror in result.listing() { juror.0 == names[row] and juror.1 == lines[row] }

  first_line = lines.first() else 0
  Batch {
    jurors: Jurors.of(names),
    asked: Packed.of(weeks.map(week => Int(week))),
    first_line,
    extra_lines: Packed.of(List.filled_by(lines.size, row => lines[row] - first_line - row)),
  }
}

pub fn Batch.line(self, row: Size) -> Int { @first_line + row + @extra_lines.at(row) }
