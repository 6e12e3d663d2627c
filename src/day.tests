import ./helpers { at, ending_at, may_day, rest_of }

test "a closed site isn't in the day, and nor is the road through it" {
  closed = each("always,yes", "always,May 15 to Aug 1", "closed,no")
  today = may_day("a,always\nb,{closed}\nc,always,Apr 1 to May 14\n", "a,b,5\nb,c,5\n")
  expect today.sites.map(site => site.name) == ["a", "c"]
  expect today.roads.minutes(0, 1) is none
}

test "the finish has to be open for the last five minutes before dusk" {
  expect ending_at(may_day("a,06:00-08:00; 19:55-dusk\n"), "a").finish
    == Finish { site: 0, opens: at("19:55") }
  hours = each("06:00-19:59", "19:56-23:00", "21:00-23:00", "06:00-19:57; 19:58-dusk")
  expect ending_at(may_day("a,{hours}\n"), "a") fails :closed_at_dusk
}

test "in a replan, the drive to the finish has to leave five minutes" {
  today = may_day("a,always\nb,always\nisland,always\n", "a,b,20\nb,a,40\n")
  expect ending_at(rest_of(today, "19:35", "a"), "b").finish == Finish { site: 1, opens: 0 }
  expect ending_at(rest_of(today, "19:36", "a"), "b") fails :too_far(20)
  expect ending_at(rest_of(today, "19:56", "a"), "a") fails :too_far(0)
  expect ending_at(rest_of(today, "06:00", "a"), "island") fails :no_drive
}
