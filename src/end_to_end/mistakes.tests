// What the command says of a wrong file or a wrong command line.
import server/scenarios
import /src/main { Folder, coast, refusal }

test "a mistake in a file is reported, and nothing is planned" with scenarios {
  expect coast.plan("--effort 1", date: "2027-05-16")
    == refusal(1, "sun.csv has no row for 2027-05-16")
  no_tides = Folder { ..coast, tides: "" }
  expect no_tides.plan("--effort 1")
    == refusal(1, "Flats is tidal, so tides.csv needs the tides for 2027-05-15")
  expect Folder { ..no_tides, drives: coast.drives + "Marsh,Tern Isle,5\n" }.plan("--effort 1")
    == refusal(1, "drives.csv, line 5: to should be a site in sites.csv, not \"Tern Isle\"")
}

test "a wrong command line or a missing file exits with 2" with scenarios {
  expect coast.run("out --date 2027-05-15") == refusal(2, "\"out/sun.csv\": no such file or folder")
  arguments = each("day", "day --date 2027-02-30", "day --date 2027-05-15 --effort 0")
  expect coast.run(arguments).exit_code == 2
  expect coast.run("--help").stdout.contains("usage")
}
