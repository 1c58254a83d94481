test "a refusal says what's lacking, and how much of it to add" {
  lacking: List<Shortage> = [
    Shortage { resource: :operators, needed: 17, available: 12 },
    Shortage { resource: :machines(:iron), needed: 2, available: 1 },
  ]
  expect additions(lacking) == "5 operators and 1 iron"
  expect fault_sentence(:short_of(lacking))
    == "It needs 17 operators, and the factory has 12. It needs 2 irons, and the factory has 1."
}

test fault_sentence {
  :bad_station_size  => "A station takes from 1 to 4 operations."
  :miscounted(:trim) => "“Trim threads” has to be done exactly once."
}
