// Reads the birds in the rows of a file, and sees that none would count twice.
import ./register { Register }
import ./sheet { Column, Sheet }
import ./species

pub type Reader {
  pub readonly register: Register,
  pub readonly uncounted_names: Set<Text> = Set(),
  first_lines: Map<Text, Int> = Map(),  // where each name that this file added first came up
}

// For today.csv, `register` has the checklists' species, so that the rules hold across both files.
pub fn Reader.new(take register: Register = Register()) -> Reader { Reader { register } }

// Adds the species that were found in the current row to `found`, by their numbers in the register.
pub fn Reader.read_row(
  edit self,
  rows: Sheet,
  species_column: Column,
  count_column: Column?,
  edit found: Set<Size>,
) {
  claim (old @register.names).is_prefix_of(@register.names)
  claim every number in found { (old found).has(number) or number < @register.names.size }

  entries = species.birds_in(rows.cell(species_column)) else fail rows.bad_cell(
    species_column,
    "names with ; between them, and any count or remark in (parentheses) after the whole name",
  )

  known_count = @register.names.size
  is_count_zero = count_column is some(column) and rows.cell(column) == "0"
  for entry in entries {
    _ = if is_count_zero {
      @uncounted_names.add("{entry.written} (0)")
    } else if @register.number_of(entry) is some(number) {
      found.add(number)
    } else {
      @uncounted_names.add(entry.written)
    }
  }

  for name in @register.names[known_count..] { @first_lines[name] = rows.line() }
}

// This has to wait for the last row, since "Soras" may come before "Sora".
pub fn Reader.refuse_doubles(self) {
  for name in @register.names {
    other = @register.species_within(name) else continue
    source = if @first_lines.has(name) { "" } else { " in checklists.csv" }
    fail sheet.Mistake {
      line: @first_lines.get(name)
        else @first_lines.get(other)
        else panic("the checklists had no doubles"),
      message: "\"{name}\"{source} would count {other} twice (give each species one name, and put ; between them)",
    }
  }
}
