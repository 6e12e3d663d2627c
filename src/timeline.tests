import ./helpers { span }

test "every minute is driving, waiting or watching" {
  stops = [
    Stop { site: 0, drive: 0, watch: span("00:00", "01:00") },
    Stop { site: 1, drive: 20, watch: span("06:00", "08:00") },
    Stop { site: 2, drive: 15, watch: span("08:15", "19:00") },
  ]

  expect of(stops, 0, 1200) == [
    Entry { activity: :watch(0), span: span("00:00", "01:00") },
    Entry { activity: :drive(1), span: span("01:00", "01:20") },
    Entry { activity: :wait, span: span("01:20", "06:00") },
    Entry { activity: :watch(1), span: span("06:00", "08:00") },
    Entry { activity: :drive(2), span: span("08:00", "08:15") },
    Entry { activity: :watch(2), span: span("08:15", "19:00") },
    Entry { activity: :wait, span: span("19:00", "20:00") },
  ]
}

expect of([], 0, 1200) == [Entry { activity: :wait, span: span("00:00", "20:00") }]
expect of([], 570, 1200) == [Entry { activity: :wait, span: span("09:30", "20:00") }]

test "a replan begins with the drive, and then any wait" {
  expect of([Stop { site: 1, drive: 25, watch: span("10:00", "20:00") }], 570, 1200) == [
    Entry { activity: :drive(0), span: span("09:30", "09:55") },
    Entry { activity: :wait, span: span("09:55", "10:00") },
    Entry { activity: :watch(0), span: span("10:00", "20:00") },
  ]
}
