import ./samples

// For the alignment of the first `count` peaks to the first `count` lines.
fn luck(positions: [F64], energies: [F64], count: Size) -> F64 {
  var alignment = Alignment()
  for i in 0..count { expect alignment.extend(Pair { peak: i, line: i }) }
  lucky_alignments(samples.plain(positions, energies), alignment)
}

test "one inner peak lands within 1 of its line, on a rise of 1,000, one time in 500" {
  expect luck([0.0, 602.0, 2000.0], [0.0, 300.0, 1000.0], 3).is_near(0.002, 1e-9)
}

test "longer lists give luck more trials" {
  // There are 4 ways to choose the peaks, and 10 to choose the lines.
  expect luck([0.0, 602.0, 2000.0, 2100.0], [0.0, 300.0, 1000.0, 1100.0, 1200.0], 3)
    .is_near(0.08, 1e-9)
}

test "two inner peaks can land either way around" {
  expect luck([0.0, 310.0, 695.0, 1000.0], [0.0, 300.0, 700.0, 1000.0], 4).is_near(0.0008, 1e-9)
}
