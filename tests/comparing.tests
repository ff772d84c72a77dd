// What the tests that make random calls use to compare a map with a model.

import regionmap { Error, Region, RegionMap }

pub fn error_of(call: fn() fails Error) -> Error? {
  call() catch error { return error }
  none
}

// How a call that chooses an address ended.
pub type Choice = chose(u64) | failed(Error)

pub fn choice_of(call: fn() -> u64 fails Error) -> Choice {
  start = call() catch error { return :failed(error) }
  :chose(start)
}

// Checks that a map has just these regions, and that it finds the right ones from an address.
pub fn expect_regions(map: RegionMap, regions: [Region], address: u64) {
  expect map.regions().list() == regions and map.region_count() == regions.size

  from_there = regions.filter(region => region.last >= address)
  expect map.regions(address).list() == from_there
  expect map.region_at(address) == from_there.filter(region => region.first <= address).first()
}
