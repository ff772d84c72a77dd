const readable = Permissions { can_load: true }

// A readable region that includes both addresses.
fn between(first: u64, last: u64, source: Source) -> Region {
  Region { first, last, permissions: readable, source }
}

test "a part of a file starts further into the file" {
  expect between(100, 199, :file(7, 1000)).part(130, 139) == between(130, 139, :file(7, 1030))
}

test "a moved region keeps its offset" {
  expect between(100, 199, :file(7, 1000)).moved_to(0) == between(0, 99, :file(7, 1000))
}

test "a file joins only the next byte of the same file, at the next address" {
  lower = between(100, 199, :file(7, 1000))
  expect lower.joined_to(between(200, 299, :file(7, 1100))) == between(100, 299, :file(7, 1000))
  expect lower.joined_to(between(200, 299, :file(7, each(1099, 1101)))) is none
  expect lower.joined_to(between(200, 299, :file(8, 1100))) is none
  expect lower.joined_to(between(201, 299, :file(7, 1101))) is none
  expect lower.joined_to(between(200, 299, :zeros)) is none
}

test "zeros join zeros with the same permissions, and never a stack" {
  lower = between(0, 9, :zeros)
  upper = between(10, 19, :zeros)
  expect lower.joined_to(upper) == between(0, 19, :zeros)
  expect lower.joined_to(Region { ..upper, permissions: Permissions {} }) is none
  expect lower.joined_to(between(10, 19, :stack(10))) is none
}

test "neither addresses nor offsets wrap around to join" {
  expect between(0, 9, :file(1, last_address - 9)).joined_to(between(10, 19, :file(1, 0))) is none
  expect between(last_address - 9, last_address, :zeros).joined_to(between(0, 9, :zeros)) is none
}
