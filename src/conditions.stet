// The light and the tide, which decide how much a past checklist says about a time on the big day.
import ./checklists { Outing }
import ./clock { Minutes, minutes_per_day }
import ./sites { Site }
import ./sun { Sun, SunTable }
import ./tides { TideTable }

pub data Conditions {
  is_dark: Bool,
  after_sunrise: Int,  // This is in minutes, and is negative before sunrise.
  tide_phase: F64?,    // This is none where the tide doesn't matter.
}

// The dawn chorus starts about this many minutes before sunrise.
const first_light_lead = 45

// A checklist counts for about 60% at this distance in time or tide, and for 14% at twice this.
const day_spread_minutes = 75.0
const night_spread_minutes = 240.0
const tide_spread_cycles = 0.12

// The conditions at a site at one time of the big day.
pub fn at(site: Site, time: Minutes, today: Sun, tide_phase: F64?) -> Conditions {
  Conditions {
    is_dark: time < today.sunrise - first_light_lead,
    after_sunrise: time - today.sunrise,
    tide_phase: site.usual_tide.map(
      _ => tide_phase else panic("a tidal site needs the day's tides")
    ),
  }
}

// The conditions in the middle of a past outing. If its tide isn't listed, it was the usual one.
pub fn during(outing: Outing, site: Site, suns: SunTable, tide_table: TideTable) -> Conditions {
  that_day = suns.near(outing.date) else panic("the table has the big day at least")
  first_light = that_day.sunrise - first_light_lead
  end = outing.start + outing.minutes
  middle = outing.start + outing.minutes / 2
  Conditions {
    // Any daylight makes it a day list, or a dawn chorus would be promised at midnight.
    is_dark: end <= first_light
      or (outing.start >= that_day.dusk and end <= first_light + minutes_per_day),
    after_sunrise: middle - that_day.sunrise,
    tide_phase: site.usual_tide.map(
      usual => tide_table.phase(outing.date, middle) else usual.phase
    ),
  }
}

// From 1 for the same conditions down to 0. Night and day say nothing about each other.
// `any_hour` is the least that a difference in the hour alone can bring it down to.
pub fn Conditions.likeness(self, other: Conditions, any_hour: F64) -> F64 {
  if @is_dark != other.is_dark { return 0.0 }
  apart = (@after_sunrise - other.after_sunrise).abs()
  by_hour = if @is_dark {
    bell(F64(min(apart, (minutes_per_day - apart).abs())) / night_spread_minutes)
  } else {
    bell(F64(apart) / day_spread_minutes)
  }

  by_tide = if @tide_phase is some(mine) and other.tide_phase is some(theirs) {
    bell(tides.phases_apart(mine, theirs) / tide_spread_cycles)
  } else {
    1.0
  }

  max(by_hour, any_hour) * by_tide
}

fn bell(distance: F64) -> F64 { (-0.5 * distance * distance).exp() }
