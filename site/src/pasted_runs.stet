// Reads runs that were copied from a spreadsheet: power, efficiency, smooth or rough, and a note.
import csv
import unicode
import ../../share/pasting { BadRow, cells_in, has_digit }
import ../../share/measures { Efficiency, Measurement, Percent, Power, Remark, Smoothness }

pub data Pasted { runs: List<Measurement> = [], problems: List<Text> = [] }

// A row that can't be read is always a problem and is never skipped, since it may be a rough run.
// Each line is read by itself, so that a stray quote can't turn the next run into part of a note.
// `lowest` and `highest` are the turbine's range.
pub fn read(text: Str, lowest: Int, highest: Int) -> Pasted {
  // No line that has a number in it goes missing unnoticed, and no line is read twice.
  claim if result.problems.is_empty() { result.runs.size >= text.lines().count(has_digit) }
  claim result.runs.size + result.problems.size <= text.lines().size

  // There's a rough run for each line that says so, in whichever column.
  claim if result.problems.is_empty() {
    result.runs.count(run => run.smoothness is :rough)
      == text.lines().count(line => says_rough(line, separator_of(text)))
  }

  separator = separator_of(text)
  var pasted = Pasted {}
  for i, line in text.lines() {
    invariant if pasted.problems.is_empty() {
      pasted.runs.count(run => run.smoothness is :rough)
        == text.lines()[..i].count(earlier => says_rough(earlier, separator))
    }

    found = read_line(line, separator, i == 0, lowest, highest) catch bad {
      pasted.problems.push("Row {i + 1}: {bad.why}")
      continue
    }

    if found is some(run) { pasted.runs.push(run) }
  }

  pasted
}

spec fn says_rough(line: Str, separator: csv.Separator) -> Bool {
  cells_in(line, separator) returns cells and any cell in cells { cell.lower_ascii() == "rough" }
}

// The punctuation in a note can mislead a guess, so it's passed over if it finds no verdict.
fn separator_of(text: Str) -> csv.Separator {
  if text.has('\t') { return '\t' }
  guess = csv.guess_separator(text)
  choices: [csv.Separator] = [guess, ',', ';']
  choices.first_where(separator => text.lines().any(line => has_verdict(line, separator)))
    else guess
}

fn has_verdict(line: Str, separator: csv.Separator) -> Bool {
  cells = cells_in(line, separator) catch _ { return false }
  cells.get(2) is some(cell) and read_verdict(cell) is not none
}

// Returns none for a blank line or the heading.
fn read_line(
  line: Str,
  separator: csv.Separator,
  is_first: Bool,
  lowest: Int,
  highest: Int,
) -> Measurement? {
  claim if succeeds {
    (result?.smoothness == :rough) == says_rough(line, separator)
  }

  claim if succeeds and has_digit(line) { result is not none }

  // Nobody's 88% is taken for 0.88%.
  claim if succeeds and result is some(run) and run.efficiency <= 1 {
    cells_in(line, separator) returns cells and cells[1].ends_with("%")
  }

  cells = cells_in(line, separator)
  if not has_digit(line) {
    if cells.all(cell => cell.is_empty()) { return none }
    if is_first and is_heading(cells) {
      check_heading(cells)
      return none
    }
  }

  read_row(cells, lowest, highest)
}

fn is_heading(cells: [Text]) -> Bool {
  cells.first() is some(first)
    and first.lower_ascii().starts_with("power")
    and cells.all(cell => read_verdict(cell) is none)
}

// Nothing is converted, so a heading mustn't say that the figures are anything else.
fn check_heading(cells: [Text]) {
  power = cells[0].lower_ascii()
  is_in_kw = power == "power" or ["kw", "kw)", "kw]"].any(unit => power.ends_with(unit))
  is_efficiency_next = cells.size == 1 or cells[1].lower_ascii().starts_with("eff")
  if not (is_in_kw and is_efficiency_next) {
    fail BadRow {
      why: "the columns have to be Power (kW), Efficiency (%), smooth or rough, and any note.",
    }
  }
}

fn read_row(cells: [Text], lowest: Int, highest: Int) -> Measurement {
  [power, efficiency, verdict, ..] = cells
    else fail BadRow { why: "give a power, an efficiency, and smooth or rough." }

  run = Measurement {
    power: read_power(power, lowest, highest)
      else fail BadRow { why: "“{power}” isn't a whole number of kW from {lowest} to {highest}." },
    efficiency: read_efficiency(efficiency),
    smoothness: read_verdict(verdict)
      else fail BadRow { why: "“{verdict}” should be smooth or rough." },
    note: Remark.of(cells[3..].filter(cell => not cell.is_empty()).join(", "))
      else fail BadRow { why: "keep the note to 300 characters." },
  }

  if run.smoothness is :smooth and cells.any(cell => read_verdict(cell) == :rough) {
    fail BadRow { why: "this says both smooth and rough. Give each run a line of its own." }
  }

  if hides_run(run.note) {
    fail BadRow { why: "this has more than one run. Give each run a line of its own." }
  }

  run
}

// Whether a figure is followed by a verdict, as in "13, 87, rough". A run that has been pasted onto
// the end of another needn't have the same separator.
fn hides_run(note: Str) -> Bool {
  var follows_figure = false
  for piece in note.replace(";", ",").replace("|", ",").split(',') {
    cell = unicode.trim(piece)
    if follows_figure and read_verdict(cell) is not none { return true }
    follows_figure = cell.bytes.last() is some('0'..='9' | '%')
  }

  false
}

fn read_verdict(cell: Str) -> Smoothness? { Smoothness.from_name(cell.lower_ascii()) }

fn read_power(text: Str, lowest: Int, highest: Int) -> Power? {
  number = try text.to_int()
  if lowest <= number <= highest { Power.of(number) } else { none }
}

fn read_efficiency(text: Str) -> Efficiency {
  number = (text.strip_suffix("%") else text).trim().replace(",", ".")
  if not text.ends_with("%") and may_be_fraction(number) {
    fail BadRow {
      why: "“{text}” may be a fraction. Write 88 for 88%, or add % if so little is meant.",
    }
  }

  if Percent.read(number) is some(percent) and Efficiency.of(percent) is some(efficiency) {
    return efficiency
  }

  fail BadRow { why: "“{text}” isn't a percentage, with up to two decimals." }
}

fn may_be_fraction(number: Str) -> Bool {
  if Percent.read(number) is some(percent) { return 0 < percent <= 1 }

  // A fraction such as 0.8825 has more decimals than a percentage may.
  number.to_float() is some(fraction) and 0 < fraction <= 1
}
