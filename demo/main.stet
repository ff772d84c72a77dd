// The fault handler of a tiny emulator. It lays out a process, makes some accesses, and shows what
// each one meant.

import regionmap { Access, Page, Permissions, RegionMap, read_execute, read_only, read_write }

const page_size: u64 = 0x1000

// The simulated files. The map knows each one only by its position here.
data File { name: Text, contents: Text }

const files: List<File> = [
  File { name: "program", contents: "code".repeat(0x400) + "text".repeat(0x400) + "data" },
]

// A real emulator would copy the whole page into the guest's memory.
fn supply(page: Page) -> Text {
  :file(number, offset) = page.source else return "zeros"
  file = files[number]

  // The map doesn't know how long a file is, so this refusal is the emulator's own.
  if offset >= file.contents.size { return "refused: past the end of {file.name}" }
  "{file.name} at 0x{offset.hex(1)}, which begins \"{file.contents[Int(offset)..].first_bytes(4)}\""
}

fn touch(edit map: RegionMap, address: u64, access: Access) {
  outcome: Text = match map.fault(address, access) {
    :supply(page) => supply(page)
    :extend_stack(added) => "zeros, and the stack now starts at {added.first.hex(8)}"
    :refuse(:unmapped) => "refused: nothing is mapped there"
    :refuse(:denied(permissions)) => "refused: the page is {letters(permissions)}"
    :refuse(:guard_gap) => "refused: the stack would enter a guard gap"
    :refuse(:stack_overflow) => "refused: the stack is at its limit"
  }

  Console.print("  {access.name.pad_end(5)} {address.hex(8)}  {outcome}")
}

fn letters(permissions: Permissions) -> Text {
  r = if permissions.can_load { "r" } else { "-" }
  w = if permissions.can_store { "w" } else { "-" }
  x = if permissions.can_fetch { "x" } else { "-" }
  "{r}{w}{x}"
}

fn show(title: Str, map: RegionMap) {
  Console.print(title)
  for region in map.regions() {
    source: Text = match region.source {
      :zeros => "zeros"
      :file(number, offset) => "{files[number].name} at 0x{offset.hex(1)}"
      :stack(room) => "stack, with room for 0x{room.hex(1)} more"
    }

    bounds = "{region.first.hex(8)}-{region.last.hex(8)}"
    Console.print("  {bounds} {letters(region.permissions)} {source}")
  }
}

fn main() {
  var map = RegionMap.new(page_size, guard_gap: 0x1_0000)
  map.place(0x40_0000, 4 * page_size, read_only, :file(0, 0))
  map.protect(0x40_0000, page_size, read_execute)
  map.protect(0x40_2000, 2 * page_size, read_write)
  map.place(0x60_0000, page_size, read_write, :zeros)
  map.place(0x7f_f000, page_size, read_write, :stack(0x10_0000))
  show("A program, a heap and a stack:", map)

  Console.print("Faults:")
  touch(edit map, 0x40_0010, :fetch)
  touch(edit map, 0x40_1010, :store)
  touch(edit map, 0x40_3000, :load)
  touch(edit map, 0x60_0100, :store)
  touch(edit map, 0, :load)
  touch(edit map, 0x7f_cff8, :store)
  touch(edit map, 0x6f_eff8, :store)

  map.resize(0x60_0000, page_size, 0x10_0000)
  map.move(0x40_2000, page_size, to: 0x50_0000)
  show("After the heap has grown and the data has moved:", map)

  Console.print("Faults:")
  touch(edit map, 0x50_0000, :load)
  touch(edit map, 0x70_fff8, :store)
  touch(edit map, 0x71_0000, :store)
}
