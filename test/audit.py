#!/usr/bin/env python3
"""Makes up counties, plans and replans a day in each with $PROGRAM, and checks what's printed against the files."""
import collections
import itertools
import math
import os
import random
import re
import subprocess

import model

DATE = "2027-05-15"
NESTING = {"no": False, "Mar 1 to May 14": False, "May 16 to Feb 1": False,
           "yes": True, "May 15 to Aug 1": True, "Nov 1 to May 15": True}
Site = collections.namedtuple("Site", "hours is_nesting birds tide checklists")
County = collections.namedtuple("County", "sites drives almanac dusk")

# A line of the itinerary. Its `kind` is Wait, Drive or Stop, and `details` are the lines below it.
Line = collections.namedtuple("Line", "start end minutes kind site via details")
LINE = re.compile(r"^(\d\d:\d\d)-(\d\d:\d\d) +(\d+) min  (.*)\n((?: .*\n)*)", re.M)
ACTIVITY = re.compile(r"Wait|Stop \d+: (?P<at>.+)|Drive to (?P<to>.+?)(?: via (?P<via>.+))?")

# Where a plan starts from. Each visit is a site, a start and an end.
Start = collections.namedtuple("Start", "time site visits found")
MIDNIGHT = Start(0, None, [], [])
Outcome = collections.namedtuple("Outcome", "species_added sites_visited cpu_seconds")

# The program rounds a chance down by up to two millionths at each stop.
ROUNDING_PER_STOP = 2e-6


def clock(minutes):
    return f"{minutes // 60:02}:{minutes % 60:02}"


def minutes_of(text):
    return int(text[:2]) * 60 + int(text[3:])


def bird_name(number):
    return "Bird " + str(number).translate(str.maketrans("0123456789", "abcdefghij"))


def make_turns(rng):
    """One date's turns. A third of dates have one tide a day, and the rest have two."""
    first, start, gap = rng.randrange(2), rng.randint(0, 370), rng.randint(350, 390)
    scale = 2 if gap % 3 == 0 else 1
    return [(at, (first + i) % 2 / 2) for i, at in enumerate(range(scale * start, 1440, scale * gap))]


def make_county(folder, rng, site_count, checklist_count, species_count):
    """Writes the files, with a row for each sighting as eBird has, and returns what they say."""
    os.makedirs(folder)

    def write(name, rows):
        with open(f"{folder}/{name}.csv", "w") as file:
            file.writelines(row + "\n" for row in rows)

    sunrise, dusk = rng.randint(240, 480), rng.randint(1000, 1440)
    almanac = model.Almanac(DATE, {DATE: (sunrise, dusk)}, {DATE: make_turns(rng)})
    almanac.turns.update({model.days_later(DATE, days): make_turns(rng) for days in (-1, 1) if rng.random() < 0.5})
    for year in range(1990, 2027, 4):
        almanac.suns[f"{year}-05-{rng.randint(1, 31):02}"] = (sunrise + rng.randint(-20, 20), dusk - rng.randint(0, 20))
        almanac.turns.update({f"{year}-05-{day:02}": make_turns(rng) for day in range(1, 32)})
    write("sun", ["date,sunrise,dusk"] + [
        f"{date},{clock(rises)},{clock(sets)}" for date, (rises, sets) in almanac.suns.items()])
    write("tides", ["date,time,tide"] + [
        f"{date},{clock(at)},{'high' if phase else 'low'}" for date, turns in almanac.turns.items() for at, phase in turns])

    sites, points, residents, rows = {}, {}, {}, ["site,hours,nesting,tide"]
    for name in (f"Site {i}" for i in range(site_count)):
        bounds = rng.choice([[0, 1440], [sunrise, dusk], sorted(rng.sample(range(1441), 4))])
        hours = list(zip(bounds[::2], bounds[1::2]))
        nesting = rng.choice(list(NESTING) + ["no"] * 10)
        tide = rng.choice([""] * 6 + list(model.PHASES))
        sites[name] = Site(hours, NESTING[nesting], set(), tide, collections.defaultdict(set))
        points[name] = (rng.uniform(0, 90), rng.uniform(0, 90))
        habitat = rng.randrange(species_count)
        residents[name] = {round(rng.gauss(habitat, species_count / 8)) % species_count: rng.random() ** 2
                           for _ in range(species_count // 4)}
        spans = "; ".join(f"{clock(opens)}-{clock(closes)}" for opens, closes in hours)
        if bounds == [sunrise, dusk]:
            spans = "sunrise-dusk"
        rows.append(f"{name},{spans},{nesting},{tide}")
    write("sites", rows)

    drives = {}
    for name in sites:
        for other in sorted(sites, key=lambda other: math.dist(points[name], points[other]))[1:5]:
            drives[name, other] = round(math.dist(points[name], points[other])) + rng.randint(0, 5)
    write("drives", ["from,to,minutes"] + [f"{a},{b},{minutes}" for (a, b), minutes in drives.items()])

    rows, names = ["Location,Date,Time,Duration (Min),Common Name"], list(sites)
    for _ in range(checklist_count):
        name, start, length = rng.choice(names), rng.randrange(1440), rng.randint(5, 90)
        date = f"{rng.randint(1990, 2026)}-05-{rng.randint(1, 31):02}"
        outing = f"{name},{date},{clock(start)},{length}"
        is_night = not sunrise - 45 < start < dusk
        found = [bird_name(bird) for bird, chance in residents[name].items()
                 if (bird % 15 == 0) == is_night and rng.random() < 1 - (1 - chance) ** (length / 45)]
        sites[name].birds.update(found)
        sites[name].checklists[model.Outing(date, start, length)].update(found)
        rows += [f"{outing},{bird}" for bird in found or [""]]
    write("checklists", rows)
    return County(sites, drives, almanac, dusk)


def make_morning(folder, rng, sites, now, here):
    """Writes today.csv, with visits to any sites, and returns what it says."""
    bounds = sorted(rng.sample(range(now + 1), min(now + 1, 12)))
    visits = [(rng.choice([here, rng.choice(list(sites))]), start, end) for start, end in zip(bounds, bounds[1:])]
    rows = [(f"{name},{clock(start)},{end - start}", bird)
            for name, start, end in visits
            for bird in [""] + [bird for bird in sorted(sites[name].birds) if rng.random() < 0.15]]
    rows += [(",,", bird_name(rng.randrange(400))) for _ in range(3)]
    rng.shuffle(rows)
    with open(f"{folder}/today.csv", "w") as file:
        file.write("site,time,minutes,species\n" + "".join(f"{visit},{bird}\n" for visit, bird in rows))
    return Start(now, here, visits, list(dict.fromkeys(bird for _, bird in rows if bird)))


def read_itinerary(printed):
    lines = []
    for start, end, minutes, what, details in LINE.findall(printed):
        activity = ACTIVITY.fullmatch(what)
        assert activity, what
        site, via = activity["at"] or activity["to"], activity["via"].split(", ") if activity["via"] else []
        lines.append(Line(minutes_of(start), minutes_of(end), int(minutes), what.split()[0], site, via, details))
    return lines


def audit_route(printed, lines, county, origin):
    """The lines fill the day, each drive takes its time, and each stop is allowed."""
    now, here, last_visit, spent = origin.time, origin.site, None, collections.Counter()
    for line in lines:
        assert line.start == now and line.end == line.start + line.minutes and line.minutes > 0, line
        now = line.end
        spent[line.kind] += line.minutes
        if line.kind == "Drive":
            path = [here] + line.via + [line.site]
            assert not any(county.sites[name].is_nesting for name in path), line
            assert line.minutes == sum(listed_time(county, a, b) for a, b in zip(path, path[1:])), line
            here = line.site
        elif line.kind == "Stop":
            # A drive of no minutes has no line.
            assert here in (None, line.site) or listed_time(county, here, line.site) == 0, line
            assert last_visit != (line.site, line.start), f"{line} is one visit split in two"
            here, last_visit, site = line.site, (line.site, line.end), county.sites[line.site]
            assert not site.is_nesting, line
            assert any(opens <= line.start and line.end <= closes for opens, closes in site.hours), line

    assert now == county.dusk
    assert f"{spent['Stop']} watching + {spent['Drive']} driving + {spent['Wait']} waiting = {now - origin.time}," in printed


def audit_totals(printed, stops, county, origin):
    """The stops' gains add up, and no bird counts for more than one. Returns the expected species."""
    tenths, percents, offered = 10 * len(origin.found), collections.defaultdict(list), set(origin.found)
    for stop in stops:
        gain, so_far = re.search(r"\+([\d.]+) species, ([\d.]+) so far", stop.details).groups()
        tenths += int(gain.replace(".", ""))
        assert tenths == int(so_far.replace(".", "")), stop
        birds = county.sites[stop.site].birds
        offered |= birds
        for bird, percent in re.findall(r"(Bird [a-j]+) >?(\d+)%", stop.details):
            assert bird in birds and bird not in origin.found, (stop, bird)
            percents[bird].append(int(percent))

    assert f"Expected: {tenths // 10}.{tenths % 10} species" in printed
    assert tenths <= 10 * len(offered)
    for bird, shares in percents.items():
        assert sum(share - 0.5 for share in shares) <= 100, bird  # Each is rounded.
    return tenths / 10


def audit_found(printed, county, origin):
    assert f"Now: {clock(origin.time)} at {origin.site}, with {len(origin.found)} species found\nExpected" in printed
    section = re.search(r"^New today .*\n((?:  .*\n)+)", printed, re.M)
    new = [bird for bird in origin.found if not any(bird in site.birds for site in county.sites.values())]
    assert re.findall(r"Bird [a-j]+", section[1] if section else "") == new


def audit_finish(printed, lines, county, origin, finish):
    *earlier, last = lines
    assert (last.kind, last.site) == ("Stop", finish) and last.start + 5 <= last.end == county.dusk, last

    # The only wait is for the site to open.
    arrival = max([origin.time] + [line.end for line in earlier if line.kind != "Wait"])
    assert last.start == max(arrival, opening_for_dusk(county.sites[finish], county.dusk)), last
    assert not re.search(rf"\b{finish}\b", printed.partition("Left out")[2])


def opening_for_dusk(site, dusk):
    return next((opens for opens, closes in site.hours if opens <= dusk - 5 and dusk <= closes), None)


def listed_time(county, here, there):
    return county.drives.get((here, there), county.drives.get((there, here)))


def drive_time(county, here, there):
    """The listed time, or else the quickest chain of them that passes no nesting closure."""
    both_ways = {(b, a): minutes for (a, b), minutes in county.drives.items()} | county.drives
    quickest = {name: 0 if name == here else math.inf for name in county.sites}
    for _ in county.sites:
        for (a, b), minutes in both_ways.items():
            if not county.sites[b].is_nesting:
                quickest[b] = min(quickest[b], quickest[a] + minutes)
    return both_ways.get((here, there), quickest[there])


def can_finish(county, origin, finish):
    drive = drive_time(county, origin.site, finish) if origin.site else 0
    site = county.sites[finish]
    is_open = not site.is_nesting and opening_for_dusk(site, county.dusk) is not None
    return is_open and origin.time + drive + 5 <= county.dusk


def audit_chances(printed, stops, county, origin):
    """Works out every printed chance again, for the printed stops."""
    def with_odds(name, start, end):
        site = county.sites[name]
        return name, model.odds_of_visit(county.almanac, site.tide, site.checklists, start, end)

    visits = [with_odds(stop.site, stop.start, stop.end) for stop in stops]
    failed = [with_odds(*visit) for visit in origin.visits]

    def chances(route):
        return model.chances(route, failed, origin.found)

    whole_day, slack = chances(visits), ROUNDING_PER_STOP * len(stops)
    for i, stop in enumerate(stops):
        before, after = chances(visits[:i]), chances(visits[:i + 1])
        so_far = float(re.search(r"([\d.]+) so far", stop.details)[1])
        assert abs(so_far - sum(after.values())) <= 0.05 + slack * len(after), stop

        gains = {bird: after[bird] - before[bird] for bird in after}
        targets = listed_birds(stop.details, gains, slack)
        least = 0.1 if len(targets) >= 3 else 0.01
        assert all(gains[bird] >= 0.1 - slack for bird in targets[3:]), stop
        for bird in gains.keys() - targets:
            assert gains[bird] < least + slack and all(gains[bird] <= gains[each] + slack for each in targets), bird

        heading = f"Stop {i + 1}: {stop.site}, {clock(stop.start)}-{clock(stop.end)}"
        section = re.search(rf"^  {heading}\n((?:    .*\n)+)", printed, re.M)
        hanging = listed_birds(section[1] if section else "", whole_day, slack)
        skipping = chances(visits[:i] + visits[i + 1:])
        for bird, chance in whole_day.items():
            margin = min(chance / 5 - skipping[bird], chance - 0.01)
            assert margin > -slack if bird in hanging else margin < slack, (stop, bird)
        assert set(re.findall(r"\*(Bird [a-j]+)", stop.details)) == set(hanging) & set(targets), stop


def listed_birds(text, chances, slack):
    """Returns the birds in a printed list, which has to be best first, with these chances."""
    listed = re.findall(r"(Bird [a-j]+) (>99|\d+)%", text)
    for bird, percent in listed:
        assert abs(chances[bird] - int(percent.replace(">99", "100")) / 100) <= 0.005 + slack, (bird, percent)
        assert chances[bird] >= 0.01 - slack, bird
    birds = [bird for bird, _ in listed]
    assert len(set(birds)) == len(birds), text
    assert all(chances[first] >= chances[second] - slack for first, second in zip(birds, birds[1:])), text
    return birds


def command(folder, origin, effort, finish):
    replan = ["--now", clock(origin.time), "--at", origin.site] if origin.site else []
    ending = ["--finish", finish] if finish else []
    return [os.environ["PROGRAM"], folder, "--date", DATE, "--effort", str(effort)] + replan + ending


def check_plan(folder, county, origin, effort, finish=None):
    began = os.times().children_user
    printed = subprocess.check_output(command(folder, origin, effort, finish), text=True)
    seconds = os.times().children_user - began
    lines = read_itinerary(printed)
    stops = [line for line in lines if line.kind == "Stop"]
    audit_route(printed, lines, county, origin)
    expected = audit_totals(printed, stops, county, origin)
    audit_chances(printed, stops, county, origin)
    if origin.site:
        audit_found(printed, county, origin)
    if finish:
        audit_finish(printed, lines, county, origin, finish)
    print(f"{folder} from {clock(origin.time)} to {finish or 'any site'}: {expected} species in {seconds:.1f} s of CPU")
    return Outcome(expected - len(origin.found), [stop.site for stop in stops], seconds)


def check_small(seed, effort):
    """Returns the species that the whole day's plan adds, and those of a replan from any time and open site."""
    folder, rng = f"small-{seed}-{effort}", random.Random(seed)
    county = make_county(folder, rng, 1 + seed % 12, 80, 40)
    open_sites = [name for name, site in county.sites.items() if not site.is_nesting]
    if not open_sites:
        return check_plan(folder, county, MIDNIGHT, effort).species_added, 0
    morning = make_morning(folder, rng, county.sites, rng.randrange(county.dusk), rng.choice(open_sites))
    return [check_plan(folder, county, origin, effort).species_added for origin in (MIDNIGHT, morning)]


def check_finishes(seed):
    """Asks for each site as the finish, of a whole day and a replan. Returns whether each was planned."""
    folder, rng = f"finishes-{seed}", random.Random(seed)
    county = make_county(folder, rng, 2 + seed % 6, 10, 40)
    origins, planned = [MIDNIGHT], []
    if open_sites := [name for name, site in county.sites.items() if not site.is_nesting]:
        now = county.dusk - rng.randint(1, rng.choice([60, 900]))
        origins.append(make_morning(folder, rng, county.sites, now, rng.choice(open_sites)))
    for origin, finish in itertools.product(origins, county.sites):
        planned.append(can_finish(county, origin, finish))
        if planned[-1]:
            check_plan(folder, county, origin, 1, finish)
        else:
            refused = subprocess.run(command(folder, origin, 1, finish), capture_output=True, text=True)
            assert (refused.returncode, refused.stdout) == (2, "") and "--finish" in refused.stderr, refused
    return planned


def check_lifetime():
    folder, rng = "lifetime", random.Random(0)
    county = make_county(folder, rng, 150, 20_000, 300)
    whole_day = check_plan(folder, county, MIDNIGHT, 10)
    assert whole_day.species_added > 200

    morning = make_morning(folder, rng, county.sites, minutes_of("09:30"), whole_day.sites_visited[0])
    replan = check_plan(folder, county, morning, 10)
    assert len(morning.found) + replan.species_added > 200
    assert replan.cpu_seconds <= whole_day.cpu_seconds

    # Ending where the best route spends its evening should cost next to nothing.
    finish = next(name for name in reversed(whole_day.sites_visited) if can_finish(county, MIDNIGHT, name))
    assert check_plan(folder, county, MIDNIGHT, 10, finish).species_added >= 0.98 * whole_day.species_added


if __name__ == "__main__":
    for effort in 1, 10:
        totals = [check_small(seed, effort) for seed in range(24)]
        assert sum(whole_day for whole_day, _ in totals) > 24 * 5
        assert sum(replan for _, replan in totals) > 24
    planned = [each for seed in range(24) for each in check_finishes(seed)]
    assert planned.count(True) > 50 and planned.count(False) > 50
    check_lifetime()
