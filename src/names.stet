// Many short names, such as a year's case numbers, kept in one buffer.
import leb128

// Each name comes after its size. Only the start of every so many is noted, and the rest are found
// from there.
pub type NameList { bytes: List<u8> = [], starts: List<Size> = [], pub readonly size: Size = 0 }

const names_per_start = 16

pub fn NameList.new() -> NameList { NameList {} }

pub inline fn NameList.push(edit self, name: [u8]) {
  if @size % names_per_start == 0 { @starts.push(@bytes.size) }
  if name.size < 128 { @bytes.push(u8(name.size)) } else { leb128.put(edit @bytes, u64(name.size)) }
  @bytes.extend(name)
  @size += 1
}

pub fn NameList.at(self, position: Size) -> [u8] {
  require position < @size

  var at: Int = @starts[position / names_per_start]
  for _ in 0..position % names_per_start { _ = @read(edit at) }
  @read(edit at)
}

inline fn NameList.read(self, edit at: Int) -> [u8] {
  size = Int(leb128.read(@bytes, edit at) else panic("a name comes after its size"))
  at += size
  @bytes[at - size..at]
}

// A name with its hash, so that one hash serves for several lookups.
pub type Key { pub readonly name: [u8], hash: u64 }

pub inline fn Key.of(name: [u8]) -> Key {
  var hash = u64(name.size), rest = name
  while rest.size > 8 {
    hash = mix(hash ^ rest.load_le64(0))
    rest = rest[8..]
  }

  Key { name, hash: mix(hash ^ rest.load_le64_padded()) *% multiplier }
}

const multiplier: u64 = 0x9e37_79b9_7f4a_7c15

inline fn mix(word: u64) -> u64 { (word *% multiplier) ^ word.mul_high(multiplier) }

// A list that also finds a name's position, by a hash table that's at most half full. A slot is 0
// if it's free. Otherwise the bits of `position_mask` hold a position plus one, and the others hold
// some of that name's hash, so that few names have to be compared.
pub type NameIndex { pub readonly names: NameList, slots: List<u32>, position_mask: u32 }

pub fn NameIndex.new() -> NameIndex {
  var index = NameIndex { names: NameList {}, slots: [], position_mask: 0 }
  index.reserve(8)
  index
}

// Makes room for this many names in all.
pub fn NameIndex.reserve(edit self, total: Size) {
  if 2 * total <= @slots.size { return }
  @slots = List.filled(2 * total, 0)
  @position_mask = u32.wrap((1 << total.bit_width()) - 1)

  var at = 0
  for position in 0..@names.size { @place(Key.of(@names.read(edit at)).hash, position) }
}

pub inline fn NameIndex.find(self, key: Key) -> u32? {
  var at = @home(key.hash)
  while @slots[at] != 0 {
    if (@slots[at] ^ u32.wrap(key.hash >> 8)) & ~@position_mask == 0 {
      position = (@slots[at] & @position_mask) - 1
      if @names.at(position) == key.name { return position }
    }

    at = @after(at)
  }

  none
}

pub inline fn NameIndex.prefetch(self, key: Key) { @slots.prefetch(@home(key.hash)) }

// Adds a name that isn't there yet.
pub inline fn NameIndex.push(edit self, key: Key) {
  if 2 * @names.size == @slots.size { @reserve(2 * @names.size) }
  @place(key.hash, @names.size)
  @names.push(key.name)
}

pub fn NameIndex.into_list(take self) -> NameList { take @names }

inline fn NameIndex.place(edit self, hash: u64, position: Size) {
  var at = @home(hash)
  while @slots[at] != 0 { at = @after(at) }
  @slots[at] = (u32.wrap(hash >> 8) & ~@position_mask) | u32(position + 1)
}

inline fn NameIndex.home(self, hash: u64) -> Int { Int(hash.mul_high(u64(@slots.size))) }

inline fn NameIndex.after(self, at: Int) -> Int {
  if at + 1 == @slots.size { 0 } else { at + 1 }
}
