import ./helpers { date }

fn past(day: Str, start: Str, minutes: Minutes, usual_tide: tides.Stage? = none) -> Conditions {
  suns = sun.parse("date,sunrise,dusk\n2027-05-15,06:00,20:00\n2026-04-25,06:30,19:30\n")
  tide_table = tides.parse(
    "date,time,tide\n2026-04-25,09:00,high\n2025-04-25,13:00,high\n2025-04-26,01:20,low\n"
  )
  site = Site { name: "a", hours: [], usual_tide }
  outing = Outing { site: site.key(), date: date(day), start: helpers.at(start), minutes }
  during(outing, site, suns, tide_table)
}

test "a checklist's hour is measured from its own sunrise" {
  expect past("2026-04-25", "07:00", 60) == past("2026-05-15", "06:30", 60)
}

test "only a checklist that's all in the dark is a night list" {
  expect past("2026-05-15", "04:15", 60).light == :night
  expect past("2026-05-15", "23:30", 120).light == :night
  expect past("2026-05-15", "02:16", 180).light == :twilight
  expect past("2026-05-15", "19:59", 120).light == :twilight
  expect past("2026-05-15", "23:00", 480).light == :twilight
}

test "a checklist is at twilight if over half of it is in the dark, by its own day's sun" {
  expect past("2026-05-15", "04:45", 59).light == :twilight
  expect past("2026-05-15", "04:45", 60).light == :day
  expect past("2026-05-15", "19:30", 60).light == :day
  expect past("2026-05-15", "19:30", 61).light == :twilight
  expect past("2026-04-25", "19:30", 61).light == :night
}

test "a past tide is looked up, or else taken to be the usual one" {
  expect past("2026-04-25", "08:30", 60, :low).tide_phase == 0.5
  expect past("2026-04-26", "08:30", 60, :rising).tide_phase == 0.25
  expect past("2026-04-25", "08:30", 60).tide_phase is none
}

test "a past tide goes by the dates on either side too" {
  expect past("2025-04-25", "18:40", 60, :low).tide_phase == 0.75
  expect past("2025-04-25", "23:20", 240, :high).tide_phase == 0.0
  expect past("2025-04-26", "00:13", 60, :high).tide_phase == 0.975
}

test "likeness falls with the hour, and wraps round midnight" {
  morning = past("2026-05-15", "07:00", 30)
  expect morning.likeness(morning, 0.0) == 1.0
  expect 0.60 < morning.likeness(past("2026-05-15", "08:15", 30), 0.0) < 0.61
  expect morning.likeness(past("2026-05-15", "17:00", 30), 0.1) == 0.1
  expect morning.likeness(past("2026-05-15", "04:30", 30), 0.1) == 0.0
  expect past("2026-05-15", "23:00", 30).likeness(past("2026-05-15", "00:00", 30), 0.0) > 0.9
}
