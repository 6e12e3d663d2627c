// Divides the map for the search: into regions that no road joins, and each of those into
// districts.
import ./clock { Minutes, Span, minutes_per_day }
import ./day { Day }
import ./forecast { Forecast }

// Sites that have something to offer, and are joined by roads. A route stays within one region.
pub type Region { pub readonly offers: List<Offer> } where not offers.is_empty()

pub data Offer { site: Size, during: Span }

pub fn Region.has(self, site: Size) -> Bool { @offers.any(offer => offer.site == site) }

// These have only the sites that a replan can drive to, and that have a drive to any finish.
pub fn regions_of(today: Day, forecast: Forecast) -> List<Region> {
  var left = List<Offer>(), regions = List<Region>()
  for site, outlook in forecast.outlooks {
    if today.first_drive_to(site) is none or today.last_drive_from(site) is none { continue }
    if outlook.worthwhile is some(during) { left.push(Offer { site, during }) }
  }

  while left.pop() is some(seed) {
    var offers: List<Offer> = [seed], explored = 0
    while explored < offers.size {
      here = offers[explored].site
      offers.append(left.filter(offer => today.roads.minutes(here, offer.site) is not none))
      left.retain(offer => today.roads.minutes(here, offer.site) is none)
      explored += 1
    }

    regions.push(Region { offers })
  }

  regions
}

// A route can drift by drives of up to this long, but a longer one costs too much of the day at
// once.
const nearby_minutes = 120

// The sites that are `nearby` one of a region's sites, and the `whole` of that region.
pub data District { nearby: Region, whole: Region }

// The districts around `count` of the region's sites, each as far as can be from those before it.
// The first are the nearest to the birder, in a replan, and to any finish.
pub fn Region.districts(self, today: Day, count: Size) -> List<District> {
  var centers = List<Size>()
  for anchor in [today.start_site(), today.finish?.site] {
    site = anchor else continue
    nearest = @offers.min_by(offer => minutes_apart(today, site, offer.site))
    centers.push((nearest else panic("a region has sites")).site)
  }

  while centers.size < count {
    farthest = @offers.max_by(offer => {
      centers.map(center => minutes_apart(today, center, offer.site)).min() else 0
    })

    centers.push((farthest else panic("a region has sites")).site)
  }

  centers.map(center => {
    offers = @offers.filter(offer => minutes_apart(today, center, offer.site) <= nearby_minutes)
    District { nearby: Region { offers }, whole: self }
  })
}

// Sites with no drive between them count as a whole day apart.
pub fn minutes_apart(today: Day, from: Size, to: Size) -> Minutes {
  today.roads.minutes(from, to) else minutes_per_day
}
