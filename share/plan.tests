test "a start and paces from before there were waves are read as one wave" (saved: TimingV1) {
  TimingV1 { date, start, fastest, slowest } = saved
  everyone = Wave { id: 0, name: "Everyone", start, fastest, slowest, minutes_to_cross: 0 }
  var row = List<u8>()
  bytes.write_row(saved, edit row)
  expect bytes.read_row<Timing>(row) == Timing { date, waves: [everyone], set_up: 0, clearing: 0 }
}
