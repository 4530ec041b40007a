test "windows stay inside their span, reach both its ends, and don't overlap" (
  start: u8,
  length: u16,
) {
  end = Int(start) + length
  slots = slot_starts(start, end, 256)
  expect slots.size == length / 256
  for at in 1..slots.size { expect slots[at] - slots[at - 1] >= 256 }
  if slots.size >= 2 {
    expect (slots[0], slots[slots.size - 1] + 256) == (Int(start), end)
  }
}
