import ./examples { hanle, march }

test "the day changes at the observatory's midnight" {
  midnight = march(1).start_of_day() + 18h + 30m
  expect hanle().today(midnight - 1s) == march(1) and hanle().today(midnight) == march(2)
  expect Mountain { ..hanle(), time_zone: :nepal }.today(midnight - 15m) == march(2)
}

test "no two stops share a name or an id" {
  leh = Stop { id: 1, name: "Leh", altitude: 3_500 }
  expect are_distinct([leh, Stop { id: 2, name: "Shey", altitude: 3_500 }])
  expect not are_distinct([leh, Stop { id: 2, name: "LEH ", altitude: 3_400 }])
  expect not are_distinct([leh, Stop { id: 1, name: "Shey", altitude: 3_400 }])
}
