// Reads the file of requests a piece at a time on all cores, and places each piece's jurors in
// turn.
//
// A piece is some whole lines, and is parsed as if a row starts there. That's wrong if a quoted
// cell runs on from the piece before, which shows as an odd number of quotes so far. Such pieces
// are joined and parsed again.
import cores
import io
import ./batch { Batch }
import ./calendar { Seats, Week, parse_week }
import ./cells { Cells }
import ./input { Header }
import ./jurors { Jurors }
import ./packed { Packed }
import ./printable
import ./problems { Invalid, Problem }
import ./repeats
import ./roster_builder { RosterBuilder }
import ./schedule { Method }
import ./source { Lines, Source, count_lines }
import ./unchanged

// A piece and the work on it fit in one core's cache.
const piece_size = 512 * 1024

// From this size, huge pages save enough time to be worth the few megabytes that they waste.
const huge_file_size = 32 * 1024 * 1024

pub data RequestColumns { juror: Size, week: Size }

// A file whose header has been read.
data RequestsFile { source: Source, header: Header, columns: RequestColumns }

data BadJuror {}

// Its line numbers are those that it would have if it came straight after the header.
data Piece {
  from: Size,
  until: Size,
  batch: Batch,
  mistake: Invalid?,  // If there's one, `batch` has only the rows up to it.
  line_count: Int,
  has_odd_quotes: Bool,
}

data Progress {
  builder: RosterBuilder,
  mistake: Invalid? = none,
  line_count: Int = 0,  // The lines between the header and the next piece.
  is_in_quotes: Bool = false,
  unfinished_from: Size? = none,  // Where the pieces start that are waiting to be joined.
}

pub fn place_file(path: Path, method: Method, capacities: [Seats]) -> RosterBuilder {
  claim if succeeds { result.roster.capacities == capacities }
  claim if succeeds { repeats.are_distinct(repeats.listing(result.roster.batches)) }

  finish(
    unchanged.read(path, size => read_pieces(open(path, size), piece_size, method, capacities))
  )
}

// A pipe can't be read in pieces, and a small file needn't be.
fn open(path: Path, file_size: Size?) -> Source {
  if file_size is some(size) and size > piece_size {
    if size >= huge_file_size { cores.use_huge_pages() }
    return :file(io.open(path), size)
  }

  :bytes(io.read(path))
}

fn read_pieces(
  take source: Source,
  least_size: Size,
  method: Method,
  capacities: [Seats],
) -> Progress {
  builder = RosterBuilder.new(method, capacities)
  (header, columns) = Header.parse(source.header(), find_columns)

  // The header may be parsed again with each piece, so it mustn't be the larger part of the work.
  (start, size) = (header.text.size, max(least_size, header.text.size))
  (end, file) = (source.size(), RequestsFile { source, header, columns })
  cores.fold(
    List.filled_by((end - start).ceil_div(size), number => start + number * size),
    :in_order,
    Progress { builder },
    from => file.read_piece(from, min(from + size, end)),
    (edit progress, take piece) => progress.add(file, piece),
  )
}

pub fn find_columns(header: Header) -> RequestColumns {
  RequestColumns { juror: header.column("juror"), week: header.column("week") }
}

fn Progress.add(edit self, file: RequestsFile, take guess: Piece) {
  if @mistake is not none { return }

  @is_in_quotes = @is_in_quotes != guess.has_odd_quotes
  if @is_in_quotes and guess.until < file.source.size() {
    @unfinished_from = @unfinished_from else guess.from
    return
  }

  var piece = guess
  if @unfinished_from.take() is some(from) { piece = file.read_piece(from, piece.until) }
  @mistake = piece.mistake.map(invalid => Invalid { ..invalid, line: invalid.line + @line_count })
  piece.batch.first_line += @line_count
  @line_count += piece.line_count
  @builder.add(take piece.batch)
}

// Fails with the file's first mistake. No row after `progress.mistake` was kept, so a repeat is
// earlier.
fn finish(take progress: Progress) -> RosterBuilder {
  if repeats.find_first(progress.builder.roster.batches) is some(repeat) { fail repeat.mistake() }
  if progress.mistake is some(invalid) { fail invalid }
  take progress.builder
}

fn RequestsFile.read_piece(self, from: Size, until: Size) -> Piece {
  lines = @source.lines(from, until)
  if parse_ordinary_rows(@header, @columns, lines) is some(batch) {
    return Piece {
      from,
      until,
      line_count: batch.asked.size,
      batch,
      mistake: none,
      has_odd_quotes: false,
    }
  }

  text = lines.text()
  (batch, mistake) = parse_any_rows(@header, @columns, text, _ => {})
  Piece {
    from,
    until,
    batch,
    mistake,
    line_count: count_lines(text),
    has_odd_quotes: text.count(byte => byte == '"') % 2 == 1,
  }
}

// Returns none if the rows aren't ordinary, have a mistake or aren't UTF-8.
simd fn parse_ordinary_rows(header: Header, columns: RequestColumns, lines: Lines) -> Batch? {
  cells = try Cells.find(lines, header.headings.size)
  text = lines.bytes[..]
  var weeks = cells.numbers(text, columns.week)
  if (try weeks.min()) < 1 { return none }
  for edit week in weeks { week -= 1 }
  asked = Packed.of(weeks)

  jurors = Jurors.from_spans(text, cells.row_count, row => {
    (start, end) = cells.span(text, row, columns.juror)
    if start < end and text[start] is '!'..='~' and text[end - 1] > ' ' { return (start, end) }
    trim_juror(text, start, end)
  }) catch BadJuror(_) {
    return none
  }

  // The numbers are ASCII, so with no other column only the jurors' tails are left to check.
  is_utf8 = if header.headings.size == 2 {
    jurors.is_utf8()
  } else {
    lines.text().utf8() is not none
  }

  if not is_utf8 { return none }

  Batch {
    jurors,
    asked,
    first_line: header.line_count + 1,
    extra_lines: Packed.zeros(cells.row_count),
  }
}

// Fails for a blank juror, and for one that starts inside a character, which could hide one that
// ends inside it.
fn trim_juror(text: [u8], start: Int, end: Int) -> (Int, Int) {
  rest = text[start..end].trim_start()
  if printable.is_blank(rest) or rest[0] is 0x80..=0xbf { fail BadJuror {} }
  (end - rest.size, end - rest.size + rest.trim_end().size)
}

// Returns the rows up to any mistake. `visit` gets the cells of each that has a juror and a week.
pub fn parse_any_rows(
  header: Header,
  columns: RequestColumns,
  text: [u8],
  visit: fn([Text]) fails Problem,
) -> (Batch, Invalid?) {
  var names = List<Text>(), weeks = List<Week>(), lines = List<Int>(), mistake: Invalid? = none
  header.each_row(text, columns.week, (line, cells) => {
    juror = cells[columns.juror].trim()
    if printable.is_blank(juror) { fail Problem.blank_juror }

    // A row with a bad week is kept, since a repeated juror is the mistake to report first.
    week = parse_week(cells[columns.week].trim())
    names.push(juror)
    weeks.push(week else 0)
    lines.push(line)
    if week is none { fail Problem.bad_week }
    visit(cells)
  }) catch invalid {
    mistake = invalid
  }

  (Batch.of(names, weeks, lines), mistake)
}
