// Reads a list a piece at a time, and keeps only what the report needs.
//
// The list is read in rounds, each as long as all before it. A round's rows are first tested
// against the survivors of the earlier rounds, so that few of them get as far as the running set.
import io
import unicode
import ./catalog { Catalog, Header, Incomplete, Listing, Mistake }
import ./findings { Findings, Search }
import ./shortlist { Shortlist }

// In bytes. These affect only speed and memory, and tests make them small.
pub data Sizes { buffer: Size = 32 << 10, first_round: Size = 16 << 10, piece: Size = 1 << 20 }

// What has been learned from the rows before `position`.
type Progress {
  position: Size,
  line: Size,
  shortlist: Shortlist = Shortlist(),
  asked: List<Listing> = [],
  incomplete: List<Incomplete> = [],
}

// Reads standard input if there's no path.
pub fn read(path: Path?, why: Str?, sizes: Sizes = Sizes {}) -> Catalog {
  var reader = io.reader_or_stdin(path)
  read_rounds(edit reader, why, sizes) catch Mistake(mistake) {
    // A list that isn't UTF-8 is refused for that reason, whatever else is wrong with it.
    fail if is_utf8_to_end(edit reader) { mistake } else { Mistake.not_utf8 }
  }
}

fn read_rounds(edit reader: io.Reader, why: Str?, sizes: Sizes) -> Catalog {
  (header, line) = read_header(edit reader, sizes)
  name_key = why.map(name => unicode.name_key(name))
  var progress = Progress { position: reader.position(), line }
  while reader.fill(1) > 0 {
    search = Search { columns: header.columns, name_key, known: copy progress.shortlist.survivors }
    round_end = progress.position + max(progress.position, sizes.first_round)
    while progress.position < round_end and reader.fill(1) > 0 {
      piece_end = min(progress.position + sizes.piece, round_end)
      found = read_piece(edit reader, piece_end, progress.line, search, sizes)
      progress.add(found, reader.position())
    }
  }

  Progress { shortlist, asked, incomplete, .. } = take progress
  Catalog { header: header.row, finalists: shortlist.finalists(), asked, incomplete }
}

// Returns the header, and the number of the line after it.
fn read_header(edit reader: io.Reader, sizes: Sizes) -> (Header, Size) {
  mark = catalog.byte_order_mark
  if reader.fill(mark.size) > 0 and reader.buffered().starts_with(mark) { reader.skip(mark.size) }

  var header: Header? = none, line: Size = 1
  while header is none {
    if reader.fill(1) == 0 { fail Mistake.no_header }
    consume(edit reader, sizes, (bytes, is_last) => {
      row = findings.first_row(bytes, is_last) else return 0
      header = catalog.read_header(row, line)
      line += row.count("\n")
      row.size
    })
  }

  (header else panic("the loop ends with a header"), line)
}

// Reads the rows that start before `end`.
fn read_piece(
  edit reader: io.Reader,
  end: Size,
  line: Size,
  search: Search,
  sizes: Sizes,
) -> Findings {
  var found = Findings { line }
  while reader.position() < end and reader.fill(1) > 0 {
    limit = end - reader.position()
    consume(edit reader, sizes, (bytes, is_last) => found.add_rows(search, bytes, limit, is_last))
  }

  found
}

// Shows `use` more and more of the input, and whether that's all of it, until it uses some bytes.
fn consume(edit reader: io.Reader, sizes: Sizes, use: fn([u8], Bool) -> Size fails Mistake) {
  var wanted = sizes.buffer
  loop {
    available = reader.fill(wanted)
    used = use(reader.buffered(), available < wanted)
    if used > 0 { return reader.skip(used) }
    wanted = 2 * available
  }
}

fn is_utf8_to_end(edit reader: io.Reader) -> Bool {
  var is_valid = true
  while reader.fill(4) >= 4 {  // Enough for any character.
    whole = reader.buffered().trim_partial_char()
    is_valid = is_valid and whole.utf8() is not none
    reader.skip(whole.size)
  }

  is_valid and reader.buffered().utf8() is not none
}

fn Progress.add(edit self, take found: Findings, end: Size) {
  for listing in take found.candidates { @shortlist.offer(listing) }
  @asked.append(take found.asked)
  @incomplete.append(take found.incomplete)
  (@position, @line) = (end, found.line)
}
