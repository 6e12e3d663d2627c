// Adds up expected species. Chances are whole millionths here, so that the sums are exact.

pub const certain = 1_000_000

pub type Chance = Int where 0 <= it <= certain

// What each stop of a route adds to the chance of finding one species.
pub type Tally {
  pub readonly at_start: Chance,  // This is certain if the birder has already found it, or else 0.
  pub readonly gains: List<Chance> = [],
  pub readonly total: Chance,  // This is its chance for the whole day, if the route ends here.
}
  // A species adds at most one to the total, however many stops offer it.
  claim @at_start + @gains.sum() == @total and @at_start + @gains.sum() <= certain

pub fn Tally.new(is_found: Bool = false) -> Tally {
  claim result.gains.is_empty() and result.at_start == if is_found { certain } else { 0 }

  at_start = if is_found { certain } else { 0 }
  Tally { at_start, total: at_start }
}

// Adds the next stop. `chance` is that of finding the species there, if it's still missing.
pub fn Tally.add_stop(edit self, chance: Chance) {
  // The stop is credited only for the part that earlier stops missed.
  claim @at_start == old @at_start
  claim @gains == old @gains + [(certain - old @total) * chance / certain]

  // One more stop never makes a species less likely, and never adds more than it offers.
  claim old @total <= @total <= old @total + chance

  gain = (certain - @total) * chance / certain
  @gains.push(gain)
  @total += gain
}

// The expected number of species, in millionths, given one tally for each.
pub fn expected_total(tallies: [Tally]) -> Int {
  claim result == tallies.sum(tally => tally.at_start + tally.gains.sum())
  claim 0 <= result <= tallies.size * certain

  tallies.sum(tally => tally.total)
}

// The part of the expected total that's been found already, in millionths.
pub fn expected_at_start(tallies: [Tally]) -> Int { tallies.sum(tally => tally.at_start) }

// The part of the expected total that one stop adds, in millionths.
pub fn expected_at(tallies: [Tally], stop: Size) -> Int { tallies.sum(tally => tally.gains[stop]) }
