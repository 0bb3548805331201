// Reads runs that were copied from a spreadsheet: power, efficiency, smooth or rough, and a note.
import csv
import unicode
import ../../share/measures { Efficiency, Measurement, Percent, Power, Remark, Smoothness }

pub data Pasted { runs: List<Measurement> = [], problems: List<Text> = [] }

type BadRow { why: Text }

// A row that can't be read is always a problem and is never skipped, since it may be a rough run.
// `lowest` and `highest` are the turbine's range.
pub fn read(text: Str, lowest: Int, highest: Int) -> Pasted {
  separator: csv.Separator = if text.has('\t') { '\t' } else { csv.guess_separator(text) }
  rows = csv.reader_with_blank_lines(text, separator).read_all() catch error {
    return Pasted { problems: ["{error}"] }
  }

  var pasted = Pasted {}
  for i, row in rows {
    cells = row.map(cell => Text(unicode.trim(cell)))
    if cells.all(cell => cell.is_empty()) or (i == 0 and is_heading(cells)) { continue }
    run = read_row(cells, lowest, highest) catch bad {
      pasted.problems.push("Row {i + 1}: {bad.why}")
      continue
    }

    pasted.runs.push(run)
  }

  pasted
}

fn is_heading(cells: [Text]) -> Bool {
  cells.first() is some(first) and first.lower_ascii().starts_with("power")
}

fn read_row(cells: [Text], lowest: Int, highest: Int) -> Measurement {
  [power, efficiency, verdict, ..] = cells
    else fail BadRow { why: "give a power, an efficiency, and smooth or rough." }

  Measurement {
    power: read_power(power, lowest, highest)
      else fail BadRow { why: "“{power}” isn't a whole number of kW from {lowest} to {highest}." },
    efficiency: read_efficiency(efficiency)
      else fail BadRow { why: "“{efficiency}” isn't a percentage, with up to two decimals." },
    smoothness: Smoothness.from_name(verdict.lower_ascii())
      else fail BadRow { why: "“{verdict}” should be smooth or rough." },
    note: Remark.of(cells[3..].filter(cell => not cell.is_empty()).join(", "))
      else fail BadRow { why: "keep the note to 300 characters." },
  }
}

fn read_power(text: Str, lowest: Int, highest: Int) -> Power? {
  number = try text.to_int()
  if lowest <= number <= highest { Power.of(number) } else { none }
}

fn read_efficiency(text: Str) -> Efficiency? {
  number = (text.strip_suffix("%") else text).trim().replace(",", ".")
  Efficiency.of(try Percent.read(number))
}
