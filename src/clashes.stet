// Finds entries that were recorded as different numbers and now have the same one.
//
// Each batch sorts its entries into buckets by a hash of the current number. A bucket can then be
// searched by itself, on any core, with a table that's small enough for the cache.
import parallel
import ./directory { Route }
import ./number { Number }

const bucket_bits = 8
const bucket_count = 1 << bucket_bits

// An entry that was written, by its current number and its line within its batch. One is kept for
// every entry until the end, so it's small.
pub data Sighting { number: Number, route: u32, line: u32 }

// One batch's sightings. Bucket b is from starts[b] to starts[b + 1].
pub type Sightings {
  pub readonly list: Text,
  first_line: Int,
  items: List<Sighting>,
  starts: [u32; bucket_count + 1],
}

pub fn Sightings.new(list: Str, first_line: Int, found: [Sighting]) -> Sightings {
  var starts = [u32(0); bucket_count + 1]
  for sighting in found { starts[bucket_of(sighting.number) + 1] += 1 }
  for bucket in 0..bucket_count { starts[bucket + 1] += starts[bucket] }

  var items = copy found, next = copy starts
  for sighting in found {
    edit at = next[bucket_of(sighting.number)]
    items[Int(at)] = sighting
    at += 1
  }

  Sightings { list, first_line, items, starts }
}

// Where an entry is, and the full number that it stood for when it was recorded.
pub data Origin { batch: Size, line: Int, was: Number }

// `other` is the first entry with the same current number that was recorded as a different one.
pub data Clash { number: Number, own: Origin, other: Origin }

// Returns every entry that's in a clash, by current number and then in the lists' order.
pub fn find(batches: [Sightings], routes: [Route]) -> List<Clash> {
  var clashes =
    parallel.filled_by(bucket_count, bucket => search(batches, bucket, routes)).flatten()
  parallel.sort_by_int(edit clashes, clash => clash.number)
  clashes
}

// An entry, with the position of the first one that has its number. That first one also has the
// position of the first that differs from it.
data Member { number: Number, origin: Origin, first: Size, rival: Size? = none }

fn search(batches: [Sightings], bucket: Int, routes: [Route]) -> List<Clash> {
  count = batches.sum(batch => batch.bucket(bucket).size)
  slot_bits = count.bit_width() + 1

  // A slot has a member's position plus 1, or 0 if it's free.
  var slots = List.filled(1 << slot_bits, 0), members = List<Member>()
  members.reserve(count)
  for position, batch in batches {
    // Each batch's part of the bucket is somewhere else in memory.
    if batches.get(position + 4) is some(later) {
      for at in 0..later.bucket(bucket).size by 4 { later.bucket(bucket).prefetch(at) }
    }

    for sighting in batch.bucket(bucket) {
      var slot = Int((hash(sighting.number) <<% bucket_bits) >> (64 - slot_bits))
      while slots[slot] != 0 and members[slots[slot] - 1].number != sighting.number {
        slot = (slot + 1) & (slots.size - 1)
      }

      if slots[slot] == 0 { slots[slot] = members.size + 1 }
      first = slots[slot] - 1
      was = sighting.number - routes[Int(sighting.route)].shift
      origin = Origin { batch: position, line: batch.first_line + sighting.line, was }
      members.push(Member { number: sighting.number, origin, first })
      if members[first].origin.was != was and members[first].rival is none {
        members[first].rival = members.size - 1
      }
    }
  }

  members.filter_map(member => {
    first = members[member.first]
    rival = members[try first.rival]
    other = if member.origin.was == first.origin.was { rival.origin } else { first.origin }
    Clash { number: member.number, own: member.origin, other }
  })
}

fn Sightings.bucket(self, bucket: Int) -> [Sighting] {
  @items[Int(@starts[bucket])..Int(@starts[bucket + 1])]
}

fn bucket_of(number: Number) -> Int { Int(hash(number) >> (64 - bucket_bits)) }

// Multiplying by 2^64 over the golden ratio spreads a run of numbers evenly over the top bits.
fn hash(number: Number) -> u64 { u64(number) *% 0x9e37_79b9_7f4a_7c15 }
