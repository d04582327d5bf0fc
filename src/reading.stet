// Reads a list a piece at a time, and keeps only what the report needs.
//
// The list is read in rounds, each as long as all before it. A round's rows are first tested
// against the survivors of the earlier rounds, so that few of them get as far as the running set.
// The pieces of a large file's rounds are shared among the cores.
import cores
import io
import ./asked { AskedNames }
import ./catalog { Catalog, Incomplete, Listing }
import ./columns { Header }
import ./csv_text
import ./findings { Findings, Scratch, Search }
import ./input { Input, Snapshot, short_row }
import ./mistakes { Mistake }
import ./name_set { NameSet }
import ./shortlist { Shortlist, content }

// In bytes. These affect only speed and memory, and tests make them small.
pub data Sizes {
  buffer: Size = 64 << 10,
  first_round: Size = 16 << 10,
  piece: Size = 1 << 20,
  one_core: Size = 128 << 10,  // about how much of a file is read before other cores join in
}

// So that the cores finish a round at about the same time.
const min_pieces_per_round = 16

// What has been learned from the rows before `position`.
type Progress {
  position: Size,
  line: Size,
  shortlist: Shortlist = Shortlist(),
  asked: List<Listing> = [],
  incomplete: List<Incomplete> = [],
}

// The rows that start from `start` to just before `limit`, the last of which ends at `end`. Their
// lines are counted from 0.
type Piece { start: Size, limit: Size, end: Size, found: Findings? }

// Reads standard input if there's no path.
pub fn read(
  path: Path?,
  asked_names: AskedNames,
  sold_out: NameSet,
  sizes: Sizes = Sizes {},
) -> Catalog {
  claim if succeeds { shortlist.is_sifted(result.finalists) }
  claim if succeeds { sold_out.has_none_of(result.finalists) }

  reader = io.reader_or_stdin(path)
  snapshot = if (reader.size() else 0) > 0 { open(path) } else { none }
  var source = match snapshot {
    some(file) => input.of_file(file, 0, sizes.buffer)
    none => input.of_stream(reader, sizes.buffer)
  }

  (header, line) = read_header(edit source) catch Mistake(mistake) { refuse(mistake, edit source) }
  var progress = Progress { position: source.position, line }
  loop {
    invariant sold_out.has_none_of(progress.shortlist.offered)

    search = Search(header.columns, asked_names, sold_out, copy progress.shortlist.survivors)
    start = progress.position
    limit = start + max(start, sizes.first_round)
    if snapshot is some(file) and start >= sizes.one_core {
      progress = share_round(progress, file, min(limit, file.size), search, sizes)
    } else {
      progress.read_alone(edit source, limit, search, sizes)
    }

    if progress.position < limit { break }
  }

  Progress { shortlist: running, asked, incomplete, .. } = take progress
  Catalog { header: header.row, finalists: running.finalists(), asked, incomplete }
}

fn open(path: Path?) -> Snapshot? {
  Snapshot(if path is some(name) { io.open(name) } else { try io.open_stdin() })
}

// A list that isn't UTF-8 is refused for that reason, whatever else is wrong with it.
fn refuse(take mistake: Mistake, edit source: Input) -> never {
  fail if source.is_utf8_to_end() { mistake } else { Mistake.not_utf8 }
}

// Returns the header, and the number of the line after it.
fn read_header(edit source: Input) -> (Header, Size) {
  source.skip_prefix(csv_text.byte_order_mark)
  var header: Header? = none, line: Size = 1
  while header is none and source.consume(short_row, (bytes, is_last) => {
    skipped = csv_text.empty_lines(bytes)
    line += skipped
    row = csv_text.first_row(bytes[skipped..], is_last) else return skipped
    header = columns.read_header(row, line)
    line += row.count("\n")
    skipped + row.size
  }) {}

  (header else fail Mistake.no_header, line)
}

// Reads the rows that start before `limit`.
fn read_rows(edit source: Input, limit: Size, line: Size, search: Search) -> Findings {
  claim if succeeds { search.sold_out.has_none_of(result.candidates) }

  var found = Findings { line }, scratch = Scratch()
  while source.position < limit {
    left = limit - source.position
    has_more = source.consume(
      left + short_row,
      (bytes, is_last) => found.add_rows(edit scratch, search, bytes, left, is_last),
    )
    if not has_more { break }
  }

  found
}

fn Progress.read_alone(edit self, edit source: Input, limit: Size, search: Search, sizes: Sizes) {
  claim if search.sold_out.has_none_of((old @shortlist).offered) {
    search.sold_out.has_none_of(@shortlist.offered)
  }

  while @position < limit {
    piece_limit = min(@position + sizes.piece, limit)
    found = read_rows(edit source, piece_limit, @line, search) catch Mistake(mistake) {
      refuse(mistake, edit source)
    }

    @add(found, source.position, lines_before: 0)
    if @position < piece_limit { return }
  }
}

fn share_round(
  take earlier: Progress,
  file: Snapshot,
  limit: Size,
  search: Search,
  sizes: Sizes,
) -> Progress {
  claim if succeeds and search.sold_out.has_none_of(earlier.shortlist.offered) {
    search.sold_out.has_none_of(result.shortlist.offered)
  }

  first = earlier.position
  step = ((limit - first) / min_pieces_per_round).clamp(1, sizes.piece)
  cores.fold(
    List.filled_by((limit - first).ceil_div(step), n => first + n * step),
    :in_order,
    earlier,
    at => guess_piece(file, at, min(at + step, limit), search, sizes),
    (edit progress, take piece) => {
      if piece.start == progress.position and take piece.found is some(found) {
        progress.add(found, piece.end, lines_before: progress.line)
      } else {
        var source = input.of_file(file, progress.position, sizes.buffer)
        progress.read_alone(edit source, piece.limit, search, sizes)
      }
    },
  )
}

// Guesses that the first row starts after a line ending. That may be inside quotes, which usually
// shows as a mistake, and then it tries the next. The piece has to be read again unless the one
// before it ends where it starts, so that's also how a real mistake is found, with its true line.
fn guess_piece(file: Snapshot, at: Size, limit: Size, search: Search, sizes: Sizes) -> Piece {
  claim if succeeds and result.found is some(found) {
    search.sold_out.has_none_of(found.candidates)
  }

  var start = at - 1
  for _ in 0..max_guesses {
    var source = input.of_file(file, start, sizes.buffer)
    source.skip_line(limit)
    start = source.position
    var found = read_rows(edit source, limit, 0, search) catch Mistake(_) { continue }
    shortlist.drop_beaten(edit found.candidates)  // This leaves less for the one running set to do.
    return Piece { start, limit, end: source.position, found }
  }

  Piece { start, limit, end: start, found: none }
}

const max_guesses = 8

fn Progress.add(edit self, take found: Findings, end: Size, lines_before: Size) {
  claim @shortlist.offered.map(content)
    == ((old @shortlist).offered + found.candidates).map(content)
  claim @incomplete.size == (old @incomplete).size + found.incomplete.size

  for edit listing in found.candidates { listing.line += lines_before }
  for edit listing in found.asked { listing.line += lines_before }
  for edit listing in found.incomplete { listing.line += lines_before }

  for listing in take found.candidates { @shortlist.offer(listing) }
  @asked.append(take found.asked)
  @incomplete.append(take found.incomplete)
  (@position, @line) = (end, lines_before + found.line)
}
