// Finds entries that were recorded as different numbers and now have the same one.
//
// The live lines are divided into buckets by their serials. Each batch keeps a few bits for each of
// its entries, bucket by bucket. A bucket can then be searched by itself, on any core, with a table
// that's small enough for the cache, and the buckets' clashes are in order.
part proofs/clashes

import cursor/low_bits as stream
import ./directory { Directory }
import ./number { Number }

const most_bucket_bits = 9

// A field has to fit in a word wherever it starts in a byte.
type BitCount = Int where 0 <= it <= 56

// A line can be changed once a day, and there are fewer than 2^22 dates.
type AgeBits = Int where 0 <= it <= 22

// A line's bucket is its serial without the low `serial_bits`. Entries are in the same group if
// they have the same route and the same bucket, so one sort serves for both.
pub type Buckets {
  pub readonly count: Size,
  pub readonly group_count: Size,
  serial_bits: BitCount,
  age_bits: AgeBits,
  first_groups: List<Int>,
}

pub fn Buckets.new(directory: Directory) -> Buckets {
  claim result.has_room_for(directory.highest_age)

  serial_bits = max(directory.live_lines.bit_width() - most_bucket_bits, 0)
  count = directory.live_lines.ceil_div(1 << serial_bits)
  Buckets {
    count,
    group_count: directory.live_routes + count,
    serial_bits,
    age_bits: directory.highest_age.bit_width(),
    first_groups: List.filled_by(count, at => directory.route_of(at << serial_bits) + at),
  }
}

pub fn Buckets.has_room_for(self, age: Int) -> Bool { age < 1 << @age_bits }

// A later serial is never in an earlier route or bucket, so their sum changes whenever either does.
pub inline fn Buckets.group_of(self, route: u32, serial: Size) -> Int {
  Int(route) + (serial >> @serial_bits)
}

pub inline fn Buckets.route_of(self, group: u32, serial: Size) -> Int {
  Int(group) - (serial >> @serial_bits)
}

// An entry that was written. `line` counts from the start of its batch, and `age` is its reading's.
pub data Sighting { serial: Size, line: u32, age: u32 }

// One batch's sightings, of which bucket b has those from starts[b] to starts[b + 1]. They're kept
// until the end, so each is packed: the low bits of its serial, and then a tag of its age and line.
pub type Sightings {
  pub readonly list: Text,
  first_line: Int,
  serial_bits: BitCount,
  age_bits: AgeBits,
  tag_bits: BitCount,
  packed: List<u8> = [],
  starts: List<u16>,
}
  claim @age_bits <= @tag_bits

// Takes the position at which each group's sightings will end.
pub fn Sightings.new(
  list: Str,
  first_line: Int,
  line_count: Size,
  buckets: Buckets,
  group_ends: [u32],
) -> Sightings {
  claim every sighting: Sighting {
    if buckets.has_room_for(sighting.age) and sighting.line < line_count { result.fits(sighting) }
  }

  starts = List.filled_by(buckets.count + 1, bucket => {
    first_group = buckets.first_groups.get(bucket) else group_ends.size
    if first_group == 0 { u16(0) } else { u16(group_ends[first_group - 1]) }
  })

  (serial_bits, age_bits) = (buckets.serial_bits, buckets.age_bits)
  tag_bits = age_bits + line_count.bit_width()
  Sightings { list, first_line, serial_bits, age_bits, tag_bits, starts }
}

pub spec fn Sightings.fits(self, sighting: Sighting) -> Bool {
  sighting.age < 1 << @age_bits and sighting.line < 1 << (@tag_bits - @age_bits)
}

// Whether the fields at a position are those of `sighting`.
pub spec fn Sightings.has_at(self, position: Int, sighting: Sighting) -> Bool {
  is_packed(
    @packed,
    position * (@serial_bits + @tag_bits),
    @serial_bits,
    @age_bits,
    @tag_bits,
    sighting,
  )
}

spec fn is_packed(
  packed: [u8],
  start: Int,
  serial_bits: BitCount,
  age_bits: AgeBits,
  tag_bits: BitCount,
  sighting: Sighting,
) -> Bool {
  stream.number_at(packed, start, serial_bits) == sighting.serial % (1 << serial_bits)
    and stream.number_at(packed, start + serial_bits, tag_bits)
      == (Int(sighting.line) << age_bits) + sighting.age
}

// Asks for each sighting in turn. They have to come by group, and by line within a group.
pub inline fn Sightings.fill(edit self, count: Size, sighting_at: fn(Int) -> Sighting) {
  proved require every at in 0..count {
    if sighting_at(at) returns sighting { @fits(sighting) }
  }

  claim every at in 0..count {
    if sighting_at(at) returns sighting { @has_at(at, sighting) }
  }

  (serial_bits, age_bits, tag_bits) = (@serial_bits, @age_bits, @tag_bits)
  width = serial_bits + tag_bits
  var packed = List.filled(count * width / 8 + 8, u8(0)), cursor = Cursor {}
  for at in 0..count {
    invariant cursor.position == at * width and cursor.is_in(packed)
    invariant every k in 0..at {
      if sighting_at(k) returns done {
        is_packed(packed, k * width, serial_bits, age_bits, tag_bits, done)
      }
    }

    sighting = sighting_at(at)
    serial = u64(sighting.serial) & low_bits(serial_bits)
    tag = (u64(sighting.line) << age_bits) | sighting.age
    prove serial == sighting.serial % (1 << serial_bits)
    prove tag == (Int(sighting.line) << age_bits) + sighting.age and tag < 1 << tag_bits
    prove every k in 0..at { (k + 1) * width <= at * width }
    if width <= 56 {
      prove serial | (tag << serial_bits) == serial + (tag << serial_bits)
      prove serial + (tag << serial_bits) < 1 << width
      cursor.put(edit packed, serial | (tag << serial_bits), width)
      proof splits_in_two(packed, at * width, serial, serial_bits, tag, tag_bits)
    } else {
      cursor.put(edit packed, serial, serial_bits)
      cursor.put(edit packed, tag, tag_bits)
    }
  }

  @packed = packed
}

// `last` has the bits that have been put in the byte that `position` is in.
data Cursor { position: Size = 0, last: u64 = 0 }

spec fn Cursor.is_in(self, packed: [u8]) -> Bool {
  used = @position % 8
  @last >> used == 0 and stream.word_matches(@last, packed, @position - used, 0, used)
}

// Whether every field that ends by the bit `end` is as it was.
spec fn keeps_fields(before: [u8], after: [u8], end: Int) -> Bool {
  every start: Size {
    every size: BitCount {
      if start + size <= end {
        stream.number_at(after, start, size) == stream.number_at(before, start, size)
      }
    }
  }
}

inline fn Cursor.put(edit self, edit packed: [u8], value: u64, bits: BitCount) {
  require value < 1 << 56
  proved require @is_in(packed) and value < 1 << bits
  claim @position == old @position + bits and @is_in(packed)
  claim stream.number_at(packed, old @position, bits) == value
  claim keeps_fields(old packed, packed, old @position)

  used = @position & 7
  word = @last | (value << used)
  packed.store_le64(@position >> 3, word)
  proof store_appends(old packed, packed, self, value, bits)
  @last = word >> ((used + bits) & 56)
  @position += bits
}

inline fn field(packed: [u8], position: Int, bits: BitCount) -> u64 {
  claim result == stream.number_at(packed, position, bits)

  word = packed.load_le64(position >> 3) >> (position & 7)
  proof stream.shifted_load_matches(packed, position)
  proof stream.field_is_number(word, packed, position, 0, bits)
  word & low_bits(bits)
}

inline fn low_bits(count: BitCount) -> u64 { (u64(1) << count) - 1 }

// Where an entry is, and the full number that it stood for when it was recorded.
pub data Origin { batch: Size, line: Int, was: Number }

// `other` is the first entry with the same current number that was recorded as a different one.
pub data Clash { number: Number, own: Origin, other: Origin }

// The lists that a core uses again for each bucket.
pub type Scratch {
  parts: List<Part> = [],
  slots: List<u32> = [],
  marks: List<u64> = [],
  picked: List<Size> = [],
  places: List<(Size, Size)> = [],
  suspects: List<Suspect> = [],
}

pub fn Scratch.new() -> Scratch { Scratch {} }

// The positions of a batch's sightings that are in the bucket.
data Part { start: u16, end: u16 }

// An entry that may have the same line as another.
data Suspect { serial: Int, age: Int, batch: Size, line: Int }

// Visits each of a bucket's entries that's in a clash, by current number and then in the lists'
// order.
pub inline fn search(
  batches: [Sightings],
  bucket: Int,
  directory: Directory,
  edit scratch: Scratch,
  visit: fn(Clash),
) {
  scratch.find_suspects(batches, bucket)
  scratch.suspects.sort_by_int(suspect => suspect.serial)
  var rest = scratch.suspects[..], route = 0
  while rest.first() is some(leader) {
    count = rest.find_where(suspect => suspect.serial != leader.serial) else rest.size
    same_line = rest[..count]
    rest = rest[count..]
    if same_line.all(suspect => suspect.age == leader.age) { continue }

    // A line can get its old number back, so different ages needn't mean different numbers.
    route = directory.route_of(leader.serial, from: route)
    first = leader.origin(route, directory)
    rival = same_line.first_where(suspect => suspect.origin(route, directory).was != first.was)
      else continue

    number = directory.number_of(route, leader.serial, 0)
    for suspect in same_line {
      own = suspect.origin(route, directory)
      other = if own.was == first.was { rival.origin(route, directory) } else { first }
      visit(Clash { number, own, other })
    }
  }
}

fn Suspect.origin(self, route: Int, directory: Directory) -> Origin {
  Origin { batch: @batch, line: @line, was: directory.number_of(route, @serial, @age) }
}

// With this many slots for each entry, few share one by chance.
const slots_per_entry = 32

// Gives each entry a slot by its serial, and lists those that share one, in the lists' order.
simd fn Scratch.find_suspects(edit self, batches: [Sightings], bucket: Int) {
  @suspects.clear()
  @parts.clear()
  for batch in batches {
    @parts.push(Part { start: batch.starts[bucket], end: batch.starts[bucket + 1] })
  }

  parts = @parts[..]
  count = parts.sum(part => part.size())
  if count < 2 { return }

  // If there aren't too many serials, each has its own slot. Otherwise they're hashed.
  serial_bits = batches[0].serial_bits
  slot_bits = min(serial_bits, (count * slots_per_entry).bit_width()).clamp(6, 32)
  factor = if slot_bits >= serial_bits { u64(1) << (64 - slot_bits) } else { golden_ratio }
  @slots.grow_to(count, 0)
  @picked.grow_to(count, 0)
  @marks.grow_to(1 << (slot_bits - 6), 0)
  edit slots = @slots[..count]
  edit picked = @picked[..count]
  edit marks = @marks[..1 << (slot_bits - 6)]

  var next = 0
  for position, batch in batches {
    // Each batch's part of the bucket is somewhere else in memory.
    if parts.get(position + 16) is some(later) { batches[position + 16].prefetch(later) }
    (packed, width) = (batch.packed[..], serial_bits + batch.tag_bits)
    for at in Int(parts[position].start)..Int(parts[position].end) {
      slots[next] = u32((field(packed, at * width, serial_bits) *% factor) >> (64 - slot_bits))
      next += 1
    }
  }

  // These loops store each position, and only keep it by counting it, which takes no branch.
  marks.fill(0)
  var repeats = 0
  for at, slot in slots {
    picked[repeats] = at
    repeats += mark_of(marks, slot)
    mark(edit marks, slot)
  }

  marks.fill(0)
  for at in picked[..repeats] { mark(edit marks, slots[at]) }
  var sharing = 0
  for at, slot in slots {
    picked[sharing] = at
    sharing += mark_of(marks, slot)
  }

  @places.clear()
  var batch = 0, before = 0
  for at in picked[..sharing] {
    while at >= before + parts[batch].size() {
      before += parts[batch].size()
      batch += 1
    }

    @places.push((batch, parts[batch].start + (at - before)))
  }

  for at, (index, position) in @places {
    if @places.get(at + 16) is some((later, ahead)) { batches[later].prefetch_one(ahead) }
    @suspects.push(batches[index].suspect(index, bucket, position))
  }
}

// Multiplying by 2^64 over the golden ratio spreads a run of numbers evenly over the top bits.
const golden_ratio: u64 = 0x9e37_79b9_7f4a_7c15

inline fn mark(edit marks: [u64], slot: u32) { marks[Int(slot >> 6)] |= u64(1) << (slot & 63) }

inline fn mark_of(marks: [u64], slot: u32) -> Int {
  Int((marks[Int(slot >> 6)] >> (slot & 63)) & 1)
}

inline fn Part.size(self) -> Int { Int(@end) - @start }

inline fn Sightings.prefetch(self, part: Part) {
  start = Int(part.start) * (@serial_bits + @tag_bits) / 8
  for at in 0..192 by 64 { @packed.prefetch(start + at) }
}

inline fn Sightings.prefetch_one(self, position: Size) {
  @packed.prefetch(position * (@serial_bits + @tag_bits) / 8)
}

fn Sightings.suspect(self, batch: Size, bucket: Int, position: Int) -> Suspect {
  start = position * (@serial_bits + @tag_bits)
  tag = field(@packed, start + @serial_bits, @tag_bits)
  Suspect {
    serial: (bucket << @serial_bits) + Int(field(@packed, start, @serial_bits)),
    age: Int(tag & low_bits(@age_bits)),
    batch,
    line: @first_line + Int(tag >> @age_bits),
  }
}

// The search reads back just what was packed.
pub proof fn reads_back(sightings: Sightings, batch: Size, position: Size, put: Sighting) {
  require sightings.fits(put), sightings.has_at(position, put)
  claim if sightings.suspect(batch, put.serial >> sightings.serial_bits, position) returns found {
    found.serial == put.serial
      and found.age == put.age
      and found.line == sightings.first_line + put.line
  }
}
