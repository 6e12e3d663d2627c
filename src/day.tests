import ./helpers { may_day }

test "a closed site isn't in the day, and nor is the road through it" {
  closed = each("always,yes", "always,May 15 to Aug 1", "closed,no")
  today = may_day("a,always\nb,{closed}\nc,always,Apr 1 to May 14\n", "a,b,5\nb,c,5\n")
  expect today.sites.map(site => site.name) == ["a", "c"]
  expect today.roads.minutes(0, 1) is none
}
