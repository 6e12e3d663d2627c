#!/usr/bin/env python3
"""Makes up counties, plans a day in each with $PROGRAM, and checks what's printed against the files."""
import collections
import math
import os
import random
import re
import subprocess
import time

DATE = "2027-05-15"
NESTING = {"no": False, "Mar 1 to May 14": False, "May 16 to Feb 1": False,
           "yes": True, "May 15 to Aug 1": True, "Nov 1 to May 15": True}
Site = collections.namedtuple("Site", "hours is_nesting birds")


def clock(minutes):
    return f"{minutes // 60:02}:{minutes % 60:02}"


def minutes_of(text):
    return int(text[:2]) * 60 + int(text[3:])


def make_county(folder, rng, site_count, checklist_count, species_count):
    """Writes the files, with a row for each sighting as eBird has, and returns what they say."""
    os.makedirs(folder)

    def write(name, rows):
        with open(f"{folder}/{name}.csv", "w") as file:
            file.writelines(row + "\n" for row in rows)

    sunrise, dusk = rng.randint(240, 480), rng.randint(1000, 1440)
    write("sun", ["date,sunrise,dusk", f"{DATE},{clock(sunrise)},{clock(dusk)}"])
    write("tides", ["date,time,tide"] + [
        f"{DATE},{clock(at)},{['low', 'high'][i % 2]}"
        for i, at in enumerate(range(rng.randint(0, 370), 1440, 372))])

    sites, points, residents, rows = {}, {}, {}, ["site,hours,nesting,tide"]
    for name in (f"Site {i}" for i in range(site_count)):
        bounds = rng.choice([[0, 1440], [sunrise, dusk], sorted(rng.sample(range(1441), 4))])
        hours = list(zip(bounds[::2], bounds[1::2]))
        nesting = rng.choice(list(NESTING) + ["no"] * 10)
        sites[name] = Site(hours, NESTING[nesting], set())
        points[name] = (rng.uniform(0, 90), rng.uniform(0, 90))
        habitat = rng.randrange(species_count)
        residents[name] = {round(rng.gauss(habitat, species_count / 8)) % species_count: rng.random() ** 2
                           for _ in range(species_count // 4)}
        spans = "; ".join(f"{clock(opens)}-{clock(closes)}" for opens, closes in hours)
        rows.append(f"{name},{spans},{nesting},{rng.choice(['', '', '', 'low', 'high'])}")
    write("sites", rows)

    drives = {}
    for name in sites:
        for other in sorted(sites, key=lambda other: math.dist(points[name], points[other]))[1:5]:
            drives[name, other] = round(math.dist(points[name], points[other])) + rng.randint(0, 5)
    write("drives", ["from,to,minutes"] + [f"{a},{b},{minutes}" for (a, b), minutes in drives.items()])

    rows, names = ["Location,Date,Time,Duration (Min),Common Name"], list(sites)
    for _ in range(checklist_count):
        name, start, length = rng.choice(names), rng.randrange(1440), rng.randint(5, 90)
        outing = f"{name},{rng.randint(1990, 2026)}-05-{rng.randint(1, 31):02},{clock(start)},{length}"
        is_night = not sunrise - 45 < start < dusk
        found = [f"Bird {bird}" for bird, chance in residents[name].items()
                 if (bird % 15 == 0) == is_night and rng.random() < 1 - (1 - chance) ** (length / 45)]
        sites[name].birds.update(found)
        rows += [f"{outing},{bird}" for bird in found or [""]]
    write("checklists", rows)
    return sites, drives, dusk


def audit(printed, sites, drives, dusk):
    lines = re.findall(r"^(\d\d:\d\d)-(\d\d:\d\d) +(\d+) min  (.*)\n((?: .*\n)*)", printed, re.M)
    now, here, last_visit, tenths = 0, None, None, 0
    spent, percents, offered = collections.Counter(), collections.defaultdict(list), set()
    for start, end, minutes, what, details in lines:
        start, end, minutes = minutes_of(start), minutes_of(end), int(minutes)
        assert start == now and end == start + minutes and minutes > 0, what
        now = end
        spent[what.split()[0]] += minutes
        if what.startswith("Drive"):
            to, _, via = what.removeprefix("Drive to ").partition(" via ")
            path = [here] + (via.split(", ") if via else []) + [to]
            assert not any(sites[name].is_nesting for name in path), what
            assert minutes == sum(drives.get((a, b), drives.get((b, a))) for a, b in zip(path, path[1:])), what
            here = to
        elif what.startswith("Stop"):
            name = what.partition(": ")[2]
            assert here in (None, name) or is_next_door(here, name, drives), what
            assert last_visit != (name, start), f"{what} is one visit split in two"
            here, last_visit = name, (name, end)
            assert not sites[name].is_nesting, what
            assert any(opens <= start and end <= closes for opens, closes in sites[name].hours), what
            gain, so_far = re.search(r"\+([\d.]+) species, ([\d.]+) so far", details).groups()
            tenths += int(gain.replace(".", ""))
            assert tenths == int(so_far.replace(".", "")), what
            offered |= sites[name].birds
            for bird, percent in re.findall(r"(Bird \d+) >?(\d+)%", details):
                assert bird in sites[name].birds, (what, bird)
                percents[bird].append(int(percent))

    assert now == dusk
    assert f"{spent['Stop']} watching + {spent['Drive']} driving + {spent['Wait']} waiting = {dusk}," in printed
    assert f"Expected: {tenths // 10}.{tenths % 10} species" in printed
    assert tenths <= 10 * len(offered)
    for bird, shares in percents.items():
        assert sum(share - 0.5 for share in shares) <= 100, bird  # Each is rounded.
    return tenths / 10


def is_next_door(here, there, drives):
    """A drive of no minutes has no line in the itinerary."""
    return drives.get((here, there), drives.get((there, here))) == 0


def check(folder, seed, *size, effort):
    county = make_county(folder, random.Random(seed), *size)
    began = time.monotonic()
    printed = subprocess.check_output(
        [os.environ["PROGRAM"], folder, "--date", DATE, "--effort", str(effort)], text=True)
    expected = audit(printed, *county)
    print(f"{folder}: {expected} species in {time.monotonic() - began:.1f} s")
    return expected


if __name__ == "__main__":
    for effort in 1, 10:
        totals = [check(f"small-{seed}-{effort}", seed, 1 + seed % 12, 80, 40, effort=effort) for seed in range(24)]
        assert sum(totals) > 24 * 5
    assert check("lifetime", 0, 150, 20_000, 300, effort=10) > 200
