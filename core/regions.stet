// Regions as plain values, and the rules for cutting, moving and joining them.

pub const last_address: u64 = 0xffff_ffff_ffff_ffff

pub type Access = load | store | fetch

pub data Permissions { can_load: Bool = false, can_store: Bool = false, can_fetch: Bool = false }

pub fn Permissions.allow(self, access: Access) -> Bool {
  claim if access is :load { result == @can_load }
  claim if access is :store { result == @can_store }
  claim if access is :fetch { result == @can_fetch }

  match access {
    :load => @can_load
    :store => @can_store
    :fetch => @can_fetch
  }
}

// Where one byte comes from. The source of a region or a page is that of its first byte.
pub type Source =
  | zeros
  // The caller's own number for a file, and an offset in that file.
  | file(u32, u64)
  // Zeros that grow down on a fault. The number is how many bytes of stack may lie below this one.
  | stack(u64)

// Whether there is a byte `distance` further on, which there isn't if its offset would overflow.
pub fn Source.reaches(self, distance: u64) -> Bool {
  claim result != (self is :file(_, start) | :stack(start) and start + distance >= 1 << 64)

  match self {
    :zeros => true
    :file(_, offset) | :stack(offset) => distance <= last_address - offset
  }
}

pub fn Source.advanced(self, distance: u64) -> Source {
  require @reaches(distance)

  match self {
    :zeros => :zeros
    :file(file, offset) => :file(file, offset + distance)
    :stack(room) => :stack(room + distance)
  }
}

// It includes the address `last`, so that it can reach the top of the address space.
pub data Region { first: u64, last: u64, permissions: Permissions, source: Source }
  where first <= last and source.reaches(last - first)

pub fn Region.has(self, address: u64) -> Bool { @first <= address <= @last }

// The source byte that an address of this region shows.
pub fn Region.source_at(self, address: u64) -> Source {
  require @has(address)

  claim is_further(@source, address - @first, result)

  @source.advanced(address - @first)
}

// The part of the region from `first` to `last`.
pub fn Region.part(self, first: u64, last: u64) -> Region {
  require @first <= first <= last <= @last

  claim result.first == first and result.last == last and agrees(result, self)
  claim every address: u64 {
    if result.has(address) { result.byte_at(address) == @byte_at(address) }
  }

  Region { first, last, permissions: @permissions, source: @source_at(first) }
}

pub fn Region.moved_to(self, first: u64) -> Region {
  require @last - @first <= last_address - first

  claim result.first == first and result.last - first == @last - @first
  claim result.permissions == @permissions
  claim every address: u64 {
    if @has(address) {
      result.source_at(first + (address - @first)) == @source_at(address)
    }
  }

  claim every address: u64 {
    if result.has(address) {
      result.byte_at(address) == @byte_at(address - first + @first)
    }
  }

  Region { ..self, first, last: first + (@last - @first) }
}

// The addresses after this region up to `last`, showing the next bytes of its source. Returns none
// if the source runs out of offsets.
pub fn Region.continued_to(self, last: u64) -> Region? {
  require last > @last

  claim (result is not none) == @source.reaches(last - @first)
  claim if result is some(added) { added.last == last and should_join(self, added) }

  if not @source.reaches(last - @first) { return none }
  Region { ..self, last }.part(@last + 1, last)
}

// The one region that this and the next one make, if they join.
pub fn Region.joined_to(self, next: Region) -> Region? {
  claim (result is not none) == should_join(self, next)
  claim if result is some(whole) {
    whole.first == @first
      and whole.last == next.last
      and agrees(self, whole)
      and agrees(next, whole)
  }

  claim every address: u64 {
    if result is some(whole) {
      whole.byte_at(address) == (@byte_at(address) else next.byte_at(address))
    }
  }

  if @last >= next.first or next.first - @last != 1 { return none }
  if @permissions != next.permissions { return none }
  distance = next.first - @first
  if not @source.reaches(distance) or @source.advanced(distance) != next.source { return none }
  Region { ..self, last: next.last }
}

// The claims are written in these terms. Their arithmetic is exact, so nothing here can wrap.

// What one address shows.
pub spec data Byte { permissions: Permissions, source: Source }

pub spec fn Region.byte_at(self, address: Int) -> Byte? {
  opaque

  claim (result is not none) == (@first <= address <= @last)
  claim if result is some(byte) { byte.permissions == @permissions }

  if not @first <= address <= @last { return none }
  Byte { permissions: @permissions, source: @source_at(u64(address)) }
}

// Whether `later` is the byte that lies `distance` after `earlier` in the same source.
pub spec fn is_further(earlier: Source, distance: Int, later: Source) -> Bool {
  match (earlier, later) {
    (:zeros, :zeros) => true
    (:file(a, from), :file(b, to)) => a == b and to == from + distance
    (:stack(from), :stack(to)) => to == from + distance
    else => false
  }
}

pub spec fn should_join(lower: Region, upper: Region) -> Bool {
  lower.last + 1 == upper.first
    and lower.permissions == upper.permissions
    and is_further(lower.source_at(lower.last), 1, upper.source)
}

// Whether each address of `part` has the same permissions and shows the same byte in `whole`.
pub spec fn agrees(part: Region, whole: Region) -> Bool {
  part.permissions == whole.permissions and every address: u64 {
    if part.has(address) {
      whole.has(address) and whole.source_at(address) == part.source_at(address)
    }
  }
}
