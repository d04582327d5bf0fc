// Buffers a stream, or a file from any position. Unlike an io.Reader, it reads a file straight into
// a buffer that's reused as it is, which matters once reading is half of the work.
import io
import ./mistakes { Mistake }

// A file as it was when it was opened. It can't be read once it has changed, so that no answer
// mixes two versions of a list.
pub type Snapshot { file: io.File, opened: io.Stat, pub readonly size: Size }

pub fn Snapshot.new(take file: io.File) -> Snapshot {
  opened = file.stat()
  Snapshot { file, opened, size: opened.size }
}

fn Snapshot.read_at(self, at: Size, edit into: [u8]) {
  size = @file.read_at(at, edit into)
  if size < into.size or @file.stat() != @opened { fail @file.error(:changed) }
}

type Source = file(read Snapshot) | stream(io.Reader)

// `buffer[start..end]` has the bytes from `position` on.
pub type Input {
  source: Source,
  step: Size,
  pub readonly position: Size = 0,
  buffer: List<u8> = [],
  start: Size = 0,
  end: Size = 0,
  has_ended: Bool = false,
}

// `step` is the most that's read at once, unless a row needs more.
pub fn of_file(file: Snapshot, position: Size, step: Size) -> Input {
  Input { source: :file(file), step, position }
}

pub fn of_stream(take reader: io.Reader, step: Size) -> Input {
  Input { source: :stream(reader), step }
}

// Shows `use` more and more bytes, and whether they're the last, until it says that it has used
// some. It's expected to need about `hint` of them. Returns false if none are left.
pub fn Input.consume(edit self, hint: Size, use: fn([u8], Bool) -> Size fails Mistake) -> Bool {
  loop {
    if @start < @end {
      used = use(@buffer[@start..@end], @has_ended)
      @start += used
      @position += used
      if used > 0 { return true }
    }

    if @has_ended { return false }
    @load(max(min(hint, @step), 2 * (@end - @start)))
  }
}

// Fills the buffer to `size` bytes, or to the end of the input.
fn Input.load(edit self, size: Size) {
  kept = @end - @start
  @buffer.copy_items(@start, 0, kept)
  @buffer.grow_to(size, 0)
  (@start, @end) = (0, kept)
  match edit @source {
    :file(file) => {
      wanted = min(size, file.size - @position)
      file.read_at(@position + kept, edit @buffer[kept..wanted])
      @end = wanted
    }
    :stream(reader) => while @end < size and reader.fill(1) > 0 {
      arrived = reader.buffered().first_items(size - @end)
      @buffer[@end..@end + arrived.size].copy_from(arrived)
      @end += arrived.size
      reader.skip(arrived.size)
    }
  }

  @has_ended = @end < size
}

// Skips `prefix` if it comes next.
pub fn Input.skip_prefix(edit self, prefix: [u8]) {
  if @end - @start < prefix.size and not @has_ended { @load(prefix.size) }
  if @buffer[@start..@end].starts_with(prefix) {
    @start += prefix.size
    @position += prefix.size
  }
}

// Skips past the next line ending, but gives up at `limit`.
pub fn Input.skip_line(edit self, limit: Size) {
  var is_done = false
  while not is_done and @position < limit and @consume(short_row, (bytes, _) => {
    is_done = bytes.has('\n')
    if is_done { bytes.find_or_end('\n') + 1 } else { bytes.size }
  }) {}
}

// Most rows are no longer than this.
pub const short_row = 512

// Reads all the rest of the input.
pub fn Input.is_utf8_to_end(edit self) -> Bool {
  var is_valid = true
  while @consume(@step, (bytes, is_last) => {
    whole = if is_last { bytes } else { bytes.trim_partial_char() }
    is_valid = is_valid and whole.utf8() is not none
    whole.size
  }) {}

  is_valid
}
