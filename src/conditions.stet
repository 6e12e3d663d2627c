// The light and the tide, which decide how much a past checklist says about a time on the big day.
import ./checklists { Outing }
import ./clock { Minutes, minutes_per_day }
import ./day { Day }
import ./sites { Site }
import ./sun { Sun, SunTable }
import ./tides { TideTable }

// A past outing is at twilight if it had some daylight, but was mostly in the dark.
pub type Light = night | twilight | day

// The conditions over a stretch of time.
pub data Conditions {
  light: Light,
  after_sunrise: Int,  // This is when it starts, in minutes, and is negative before sunrise.
  minutes: Minutes,
  tide_phase: F64?,  // This is at its middle, and is none where the tide doesn't matter.
} where minutes > 0

// The dawn chorus starts about this many minutes before sunrise.
const first_light_lead = 45

// A checklist counts for about 60% at this distance in time or tide, and for 14% at twice this.
const day_spread_minutes = 75.0
const night_spread_minutes = 240.0
const tide_spread_cycles = 0.12

// The conditions at a site for some minutes of the big day, going by the middle one.
pub fn at(
  site: Site,
  start: Minutes,
  minutes: Minutes,
  today: Day,
  tide_table: TideTable,
) -> Conditions {
  middle = start + minutes / 2
  Conditions {
    light: if middle < today.sun.sunrise - first_light_lead { :night } else { :day },
    after_sunrise: start - today.sun.sunrise,
    minutes,
    tide_phase: site.usual_tide.map(
      _ => tide_table.phase(today.date, middle) else panic("a tidal site needs the day's tides")
    ),
  }
}

// The conditions of a past outing. If its tide isn't listed, it was the usual one.
pub fn during(outing: Outing, site: Site, suns: SunTable, tide_table: TideTable) -> Conditions {
  that_day = suns.near(outing.date) else panic("the table has the big day at least")
  Conditions {
    light: light_during(outing, that_day),
    after_sunrise: outing.start - that_day.sunrise,
    minutes: outing.minutes,
    tide_phase: site.usual_tide.map(
      usual => tide_table.phase(outing.date, outing.start + outing.minutes / 2) else usual.phase
    ),
  }
}

fn light_during(outing: Outing, that_day: Sun) -> Light {
  first_light = that_day.sunrise - first_light_lead
  var daylight = 0
  for minute in outing.start..outing.start + outing.minutes {
    if (minute - first_light).floor_mod(minutes_per_day) < that_day.dusk - first_light {
      daylight += 1
    }
  }

  if daylight == 0 { :night } else if 2 * daylight < outing.minutes { :twilight } else { :day }
}

// Whether a past outing says anything about this part of the big day. Night and day say nothing
// about each other. There's no telling which of a twilight list's birds came in the dark, so it
// only speaks for the time that it covered.
pub fn Conditions.speaks_for(self, now: Conditions) -> Bool {
  claim if @light == :twilight {
    result == any minute in now.after_sunrise..now.after_sunrise + now.minutes { @covers(minute) }
  }

  if @light != :twilight { return @light == now.light }
  lead = (now.after_sunrise - @after_sunrise).floor_mod(minutes_per_day)

  // Either `now` begins within the outing, or the outing begins within `now`, at this minute.
  prove @covers(now.after_sunrise + minutes_per_day - lead)
  lead < @minutes or lead + now.minutes > minutes_per_day
}

// The stretch includes this many minutes after sunrise, going round past midnight.
spec fn Conditions.covers(self, minute: Int) -> Bool {
  (minute - @after_sunrise).floor_mod(minutes_per_day) < @minutes
}

fn Conditions.middle(self) -> Int { @after_sunrise + @minutes / 2 }

// How much a past outing counts for now, from 1 for the same conditions down to 0. `any_hour` is
// the least that a difference in the hour alone can bring it down to, if it speaks for now at all.
pub fn Conditions.likeness(self, past: Conditions, any_hour: F64) -> F64 {
  if not past.speaks_for(self) { return 0.0 }
  apart = (@middle() - past.middle()).abs()
  by_hour = match past.light {
    :night => bell(F64(min(apart, (minutes_per_day - apart).abs())) / night_spread_minutes)
    :twilight => 1.0
    :day => bell(F64(apart) / day_spread_minutes)
  }

  by_tide = if @tide_phase is some(mine) and past.tide_phase is some(theirs) {
    bell(tides.phases_apart(mine, theirs) / tide_spread_cycles)
  } else {
    1.0
  }

  max(by_hour, any_hour) * by_tide
}

fn bell(distance: F64) -> F64 { (-0.5 * distance * distance).exp() }
