// Multiples of a power of two, which may be a page size or a search's alignment.

pub type Alignment = u64 where it.is_power_of_two()

pub fn align_down(number: u64, alignment: Alignment) -> u64 {
  claim result % alignment == 0 and result <= number < result + alignment

  number & ~(alignment - 1)
}

pub spec fn is_multiple(number: Int, step: u64) -> Bool {
  opaque
  step > 0 and number % step == 0
}
