// A schedule's steps, and how they're typed. The page and the server both read them with this.
import csv
import unicode
import ./pasting { BadRow, cells_in, has_digit }

pub const max_load = 2_000
pub const max_steps = 96

// The total that a step asks for, in whole kilowatts. 0 is a rest.
pub type Load = Int where 0 <= it <= max_load
pub type Minutes = Int where 1 <= it <= 1_440

pub data Step { total: Load, minutes: Minutes }
pub type Steps = List<Step> where 1 <= it.size <= max_steps

pub data TypedSteps { steps: List<Step> = [], problems: List<Text> = [] }

pub fn read_steps(text: Str) -> TypedSteps {
  // No line goes missing unnoticed, which would bring every later step forward.
  claim result.steps.size + result.problems.size == text.lines().count(line => not is_blank(line))

  separator = separator_of(text)
  var typed = TypedSteps {}
  for i, line in text.lines() {
    if is_blank(line) { continue }
    step = read_step(line, separator, typed.steps.size) catch bad {
      typed.problems.push("Row {i + 1}: {bad.why}")
      continue
    }

    typed.steps.push(step)
  }

  typed
}

pub fn write_steps(steps: [Step]) -> Text {
  steps.map(step => "{step.total}, {step.minutes}").join("\n")
}

fn is_blank(line: Str) -> Bool { unicode.trim(line).is_empty() }

// One serves for all the lines, so that among semicolons, "1,500" isn't 1 kW for 500 minutes. A
// comma comes last, since it may be part of a number.
fn separator_of(text: Str) -> csv.Separator {
  choices: [csv.Separator] = ['\t', ';', '|', ',']
  for line in text.lines() {
    if not has_digit(line) { continue }
    if choices.first_where(it => line.trim().has(it)) is some(separator) { return separator }
  }

  ','
}

fn read_step(line: Str, separator: csv.Separator, steps_before: Int) -> Step {
  if steps_before >= max_steps {
    fail BadRow { why: "a schedule has up to {max_steps} steps." }
  }

  [total, minutes] = cells_in(line, separator)
    else fail BadRow { why: "give just a total in kW, and then its minutes." }

  Step {
    total: read_load(total)
      else fail BadRow { why: "“{total}” isn't a whole number of kW from 0 to 2,000." },
    minutes: read_minutes(minutes)
      else fail BadRow { why: "“{minutes}” isn't a whole number of minutes from 1 to 1,440." },
  }
}

fn read_load(cell: Str) -> Load? { Load.of(try cell.to_int()) }
fn read_minutes(cell: Str) -> Minutes? { Minutes.of(try cell.to_int()) }
