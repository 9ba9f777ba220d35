import ./examples { hanle, march }

test "the day changes at the observatory's midnight" {
  midnight = march(1).start_of_day() + 18h + 30m
  expect hanle().today(midnight - 1s) == march(1) and hanle().today(midnight) == march(2)
  expect Mountain { ..hanle(), time_zone: :nepal }.today(midnight - 15m) == march(2)
}

test "each time zone is as far ahead as its label says" {
  for zone in TimeZone.all {
    (hours, minutes) = (zone.minutes_ahead / 60, zone.minutes_ahead % 60)
    expect zone.label.ends_with(if minutes == 0 { "+{hours})" } else { "+{hours}:{minutes})" })
  }
}

test "no two stops share a name or an id" {
  leh = Stop { id: 1, name: "Leh", altitude: 3_500 }
  expect are_distinct([leh, Stop { id: 2, name: "Shey", altitude: 3_500 }])
  expect not are_distinct([leh, Stop { id: 2, name: "LEH ", altitude: 3_400 }])
  expect not are_distinct([leh, Stop { id: 1, name: "Shey", altitude: 3_400 }])
}
