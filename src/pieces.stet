// Cuts CSV that arrives in chunks of any size into pieces of whole rows. A line break ends a row if
// an even number of quotes come before it, which is right up to the first mistake in the file.

pub type Cutter {
  pending: List<u8> = [],
  is_in_quotes: Bool = false,
  // The separator is guessed from the first 20 rows, so the first piece has well over that many.
  rows_wanted: Int = 64,
}

pub fn Cutter.new() -> Cutter { Cutter {} }

// Passes on the rows that the chunk completes, if any.
pub fn Cutter.add<E>(edit self, chunk: [u8], handle: fn([u8]) fails E) {
  start = @pending.size
  @pending.extend(chunk)
  end = @last_row_end(start) else return
  handle(@pending[..end])
  @pending.remove_range(0, end)
}

// Returns the last piece, which may be empty or end anywhere.
pub fn Cutter.rest(self) -> [u8] { @pending }

fn Cutter.last_row_end(edit self, start: Size) -> Int? {
  if @rows_wanted == 0 and not @is_in_quotes and not @pending[start..].has('"') {
    return start + (try @pending[start..].find_last('\n')) + 1
  }

  var end: Int? = none
  for at in start..@pending.size {
    if @pending[at] == '"' { @is_in_quotes = not @is_in_quotes }
    if @pending[at] != '\n' or @is_in_quotes { continue }
    if @rows_wanted == 0 {
      end = at + 1
    } else if not ends_with_blank_line(@pending[..at]) {
      @rows_wanted -= 1
    }
  }

  end
}

fn ends_with_blank_line(text: [u8]) -> Bool { text.ends_with("\n") or text.ends_with("\n\r") }
