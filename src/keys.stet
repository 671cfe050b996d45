// What the cases have in the columns that one `--by` names.
import ./case_log { Position }

// A case's value for each name, in UTF-8.
pub type Key = List<List<u8>>

// `ids` has each case's position in `distinct`, or none if one of its values is empty.
pub data Keys { names: List<Text>, distinct: List<Key>, ids: List<Position?> }

pub fn names_in(by: Str) -> List<Text> { by.split('+').map(name => "{name}") }

// As in `month:2026-10 type:inquiry`.
pub fn Keys.label(self, id: Size) -> Text {
  key = @distinct[id]
  List<Text>.filled_by(key.size, i => "{@names[i]}:{key[i].utf8_lossy()}").join(" ")
}

pub type ColumnError = missing(Text) | repeated(Text)

ColumnError is Shown {
  fn text(self) -> Text {
    match self {
      :missing(name) => "there's no column \"{name}\" for --by"
      :repeated(name) => "there's more than one column \"{name}\" for --by"
    }
  }
}

// `key` is the latest row's, and is kept so that most rows allocate nothing.
pub type KeyReader {
  names: List<Text>,
  sources: List<Source> = [],
  key: Key = [],
  known: Map<Key, Position> = Map(),
  ids: List<Position?> = [],
}

data Source { column: Size, is_month: Bool }

const month_size = "2026-10".size

pub fn KeyReader.new(by: Str) -> KeyReader { KeyReader { names: names_in(by) } }

// The header's names have no spaces around them. This comes before any row is added.
pub fn KeyReader.find_columns(edit self, header: [Str]) {
  @sources = @names.map(name => {
    is_month = name == "month"
    Source { column: find_column(header, if is_month { "date" } else { name }), is_month }
  })

  @key = List.filled(@names.size, [])
}

fn find_column(header: [Str], name: Str) -> Size {
  if name.is_empty() { fail ColumnError.missing(name) }
  if header.count(other => other == name) > 1 { fail ColumnError.repeated(name) }
  header.find(name) else fail ColumnError.missing(name)
}

// Adds a row whose date is valid. `cell` returns one of its cells, with no spaces around it.
pub inline fn KeyReader.add(edit self, cell: fn(Size) -> [u8]) {
  for i, source in @sources {
    value = cell(source.column)
    @key[i].clear()
    @key[i].extend(if source.is_month { value[..month_size] } else { value })
  }

  @add_key()
}

fn KeyReader.add_key(edit self) {
  if @key.any(value => value.is_empty()) {
    @ids.push(none)
  } else {
    @ids.push(@known.get_or_insert(@key, u32(@known.size)))
  }
}

pub fn KeyReader.finish(take self) -> Keys {
  KeyReader { names, known, ids, .. } = take self
  Keys { names, distinct: known.keys(), ids }
}
