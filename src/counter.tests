test is_before {
  1, 2                     => true
  2, 1                     => false
  7, 7                     => false
  0xffff_ffff_ffff_ffff, 0 => true
  0, 0xffff_ffff_ffff_ffff => false
  0, 0x7fff_ffff_ffff_ffff => true
  0, 0x8000_0000_0000_0000 => false
  0x8000_0000_0000_0000, 0 => false
  0x8000_0000_0000_0001, 0 => true
}

test "a value is before those in the half range after it" (start: u64, gap: Int) {
  later = u64.wrap(i128(start) + gap)
  expect is_before(start, later) == (gap > 0)
}
