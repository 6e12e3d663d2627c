"""A slow, plain version of the estimates that README.md and NOTES.md describe, for audit.py."""
import collections
import datetime
import math

# By date, `suns` has sunrise and dusk, and `turns` has each tide's time and phase.
Almanac = collections.namedtuple("Almanac", "big_day suns turns")
Outing = collections.namedtuple("Outing", "date start minutes")
Moment = collections.namedtuple("Moment", "is_dark after_sunrise tide twilight_quarters")
PHASES = {"low": 0, "rising": 0.25, "high": 0.5, "falling": 0.75}


def sun_on(almanac, date):
    def days_apart(listed):
        days = abs((datetime.date.fromisoformat("2001" + listed[4:])
                    - datetime.date.fromisoformat("2001" + date[4:])).days)
        return min(days, 365 - days)

    return almanac.suns.get(date) or almanac.suns[min(sorted(almanac.suns), key=days_apart)]


def days_later(date, days):
    return str(datetime.date.fromisoformat(date) + datetime.timedelta(days))


def tide_at(almanac, date, time):
    yesterday, tomorrow = (almanac.turns.get(days_later(date, days)) for days in (-1, 1))
    if time >= 1440 and tomorrow:
        return tide_at(almanac, days_later(date, 1), time - 1440)
    turns = almanac.turns[date]
    (first, first_phase), (last, last_phase) = turns[0], turns[-1]
    before = yesterday[-1][0] - 1440 if yesterday and yesterday[-1][1] != first_phase else min(first - 372.5, 0)
    after = tomorrow[0][0] + 1440 if tomorrow and tomorrow[0][1] != last_phase else max(last + 372.5, 1440)
    turns = [(before, 0.5 - first_phase)] + turns
    for (start, phase), (end, _) in zip(turns, turns[1:]):
        if start <= time < end:
            return phase + 0.5 * (time - start) / (end - start)
    return (last_phase + 0.5 * (time - last) / (after - last)) % 1


def past_moment(almanac, usual_tide, outing):
    sunrise, dusk = sun_on(almanac, outing.date)
    minutes = range(outing.start, outing.start + outing.minutes)
    daylight = sum(sunrise - 45 <= minute % 1440 < dusk for minute in minutes)
    quarters = None
    if 0 < daylight < outing.minutes / 2:
        quarters = {(minute - sunrise + almanac.suns[almanac.big_day][0]) % 1440 // 15 for minute in minutes}
    middle, turns = outing.start + outing.minutes // 2, almanac.turns.get(outing.date)
    tide = None if not usual_tide else tide_at(almanac, outing.date, middle) if turns else PHASES[usual_tide]
    return Moment(daylight == 0, middle - sunrise, tide, quarters)


def bell(distance, spread):
    return math.exp(-(distance / spread) ** 2 / 2)


def odds_per_minute(almanac, usual_tide, evidence, time):
    after_sunrise = time - almanac.suns[almanac.big_day][0]

    def counts_now(moment):
        if moment.twilight_quarters:
            return time // 15 in moment.twilight_quarters
        return moment.is_dark == (after_sunrise < -45)

    tide = tide_at(almanac, almanac.big_day, time)
    alike = [each for each in evidence if counts_now(each[0])]
    weighed = []
    for moment, minutes, birds in alike:
        apart = abs(after_sunrise - moment.after_sunrise)
        by_hour = bell(min(apart, abs(1440 - apart)), 240) if moment.is_dark else bell(apart, 75)
        if moment.twilight_quarters:
            by_hour = 1
        by_tide = 1
        if usual_tide:
            gap = abs(tide - moment.tide)
            by_tide = bell(min(gap, 1 - gap), 0.12)
        weighed.append((by_hour, by_tide, minutes, birds))

    all_minutes = sum(minutes for _, minutes, _ in alike)

    def odds_of(bird):
        missed_for = sum(by_hour * by_tide * minutes for by_hour, by_tide, minutes, birds in weighed if bird not in birds)
        return sum(max(by_hour, 0.15 * minutes / all_minutes) * by_tide / (missed_for + minutes / 2)
                   for by_hour, by_tide, minutes, birds in weighed if bird in birds)

    return {bird: odds_of(bird) for bird in set().union(*(birds for _, _, birds in alike))}


def odds_of_visit(almanac, usual_tide, checklists, start, end):
    evidence = [(past_moment(almanac, usual_tide, outing), outing.minutes, birds)
                for outing, birds in checklists.items()]
    odds = collections.Counter()
    for quarter, minutes in collections.Counter(minute // 15 for minute in range(start, end)).items():
        for bird, rate in odds_per_minute(almanac, usual_tide, evidence, quarter * 15 + 7).items():
            odds[bird] += rate * minutes
    return odds


def chances(visits, failed=(), found=()):
    """Each bird's chance of being found at all on these visits, each a site and its odds.

    `failed` has today's earlier visits, which missed every bird but those that are `found`.
    """
    fresh, spent = collections.defaultdict(collections.Counter), collections.defaultdict(collections.Counter)
    for site, odds in visits:
        fresh[site].update(odds)
    for site, odds in failed:
        spent[site].update(odds)
    missed = collections.defaultdict(lambda: 1, {bird: 0 for bird in found})
    for site, odds in fresh.items():
        for bird in odds:
            missed[bird] *= 1 - odds[bird] / (1 + spent[site][bird] + odds[bird])
    return collections.Counter({bird: 1 - chance for bird, chance in missed.items()})
