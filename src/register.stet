// Decides which names are the same species, so that none is counted twice.
import unicode
import ./listing { Entry }
import ./species
import ./spelling { spelling_key }

// Gives each species a number, which is its position in `names`.
pub type Register { pub readonly names: List<Text> = [], numbers: Map<Text, Size> = Map() }
  claim every number, name in @names { @numbers.get(spelling_key(name)) == number }
  claim every key, number in @numbers {
    number < @names.size and spelling_key(@names[number]) == key
  }

pub fn Register.new() -> Register { Register {} }

// Returns none for a bird that doesn't count as a species.
pub fn Register.number_of(edit self, entry: Entry) -> Size? {
  // The number stands for this bird, and earlier numbers keep their meaning.
  claim if result is some(number) {
    number < @names.size
      and species.counted_as(entry) is not none
      and spelling_key(@names[number]) == spelling_key(entry.name)
  }

  claim (old @names).is_prefix_of(@names)

  key = try species.counted_as(entry)
  if @numbers.get(key) is some(number) { return number }
  @numbers[key] = @names.size
  @names.push(entry.name)
  @names.size - 1
}

// Finds another species that this name would count again: its singular, or one that it holds beside
// an "and". That word alone proves nothing, given the Black and white Warbler.
pub fn Register.species_within(self, name: Str) -> Str? {
  var keys = possible_singulars(spelling_key(name))
  parts = unicode.words(name).split_where(word => word.equals_no_case_ascii("and"))
  if parts.size > 1 { keys.append(parts.map(part => spelling_key(part.join(" ")))) }
  for key in keys {
    if @numbers.get(key) is some(number) { return @names[number] }
  }

  none
}

// Most of these aren't words, as with "ibi" for "ibis", and so no checklist has them.
fn possible_singulars(key: Str) -> List<Text> {
  endings = [("s", ""), ("es", ""), ("ies", "y"), ("geese", "goose"), ("mice", "mouse")]
  endings.filter_map(((plural, singular)) => key.strip_suffix(plural).map(stem => stem + singular))
}
