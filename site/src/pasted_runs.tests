fn runs_in(text: Str) -> List<Text> {
  pasted = read(text, 10, 20)
  expect pasted.problems.is_empty()
  pasted.runs.map(run => "{run.power}|{run.efficiency}|{run.smoothness.name}|{run.note}")
}

test "rows may have tabs, commas or semicolons, and a heading" {
  text = each(
    "Power (kW)\tEfficiency\tRunning\n10\t91.5%\tSmooth\t\r\n\t\t\n20\t80\trough\tHum, then a knock\n",
    "10, 91.50, smooth\n\n20, 80, ROUGH, Hum, then a knock",
    "10;91,5;smooth;\n20;80;rough;Hum, then a knock",
  )
  expect runs_in(text) == ["10|91.50|smooth|", "20|80.00|rough|Hum, then a knock"]
}

test "semicolons in a note don't make a good row unreadable" {
  expect runs_in("11,81,rough,hum; knock; rattle") == ["11|81.00|rough|hum; knock; rattle"]
}

expect runs_in(" \n").is_empty()

test "each row that can't be read is named, even the first" {
  rows = [
    "12kW,90,rough", "12,90,smooth", "21,90,rough", "12,0,rough", "12,90.125,rough", "12,90,ok",
    "12,90",
  ]
  expect read(rows.join("\n"), 10, 20).problems == [
    "Row 1: “12kW” isn't a whole number of kW from 10 to 20.",
    "Row 3: “21” isn't a whole number of kW from 10 to 20.",
    "Row 4: “0” isn't a percentage, with up to two decimals.",
    "Row 5: “90.125” isn't a percentage, with up to two decimals.",
    "Row 6: “ok” should be smooth or rough.",
    "Row 7: give a power, an efficiency, and smooth or rough.",
  ]
}

test "an efficiency that may be a fraction is a problem, unless it has a % sign" {
  advice = "may be a fraction. Write 88 for 88%, or add % if so little is meant."
  expect read("12,0.88,smooth", 10, 20).problems == ["Row 1: “0.88” {advice}"]
  expect read("12,1,rough", 10, 20).problems == ["Row 1: “1” {advice}"]
  expect read("12;0,88;smooth", 10, 20).problems == ["Row 1: “0,88” {advice}"]
  expect read("12\t0.8825\tsmooth", 10, 20).problems == ["Row 1: “0.8825” {advice}"]
  expect read("12,88,smooth\n13,0.87,rough", 10, 20).problems == ["Row 2: “0.87” {advice}"]
  expect runs_in("12,0.88%,rough") == ["12|0.88|rough|"]
  expect runs_in("12,1.01,smooth") == ["12|1.01|smooth|"]
}

test "a blank line still counts as a row, so that a problem is easy to find" {
  expect read("12,90,smooth\n\n12,90,ok", 10, 20).problems
    == ["Row 3: “ok” should be smooth or rough."]
}

test "a quote that's never closed doesn't swallow the rows after it" {
  expect read("12,90,smooth,\"fine\n13,90,rough", 10, 20).problems.size == 1
}

test "nor does a quote that's closed on a later line, as by two ditto marks" {
  pasted = read("12\t88.5\tsmooth\t\"ditto\n13\t87\trough\t\"", 10, 20)
  expect pasted.runs.is_empty()
  expect pasted.problems == [
    "Row 1: close the quote on the same line, or take it out.",
    "Row 2: close the quote on the same line, or take it out.",
  ]
}

test "a note in quotes may have separators and quotes of its own" {
  expect runs_in(`12,90,rough,"Hum, then a 2"" swing"`) == [`12|90.00|rough|Hum, then a 2" swing`]
  expect read("12,90,smooth\n13,90,rough,2\" swing", 10, 20).problems
    == ["Row 2: put quotes around a whole cell, or leave them out."]
}

test "a first row that begins with Power isn't a heading if it has a number or a verdict" {
  expect read("Power 12, 88, rough\n13, 87, smooth", 10, 20).problems
    == ["Row 1: “Power 12” isn't a whole number of kW from 10 to 20."]

  first = each("Power, 88, rugh", "Power,, Rough", "Power 12 88 rough", "Power=12;88;rough")
  expect read("{first}\n13, 87, smooth", 10, 20).problems[0].starts_with("Row 1:")
}

test "a heading may name the verdicts, but only the first row can be one" {
  heading = `"Power","Efficiency","Smooth or rough"`
  expect runs_in("{heading}\n13,87,smooth") == ["13|87.00|smooth|"]
  expect read("13,87,smooth\n{heading}", 10, 20).problems.size == 1
}

const heading_problem =
  "Row 1: the columns have to be Power (kW), Efficiency (%), smooth or rough, and any note."

test "a heading may name power in kW, and then efficiency" {
  heading = each(
    "Power,Efficiency,Result",
    "POWER [KW],eff. %,Result",
    "Power output (kW),Efficiency (%),Result,Note",
    "Power in kW",
  )
  expect runs_in("{heading}\n12,88,smooth") == ["12|88.00|smooth|"]
}

test "a heading with another unit or another column is a problem" {
  heading = each(
    "Power (MW),Efficiency,Result",
    "Power (hp),Efficiency,Result",
    "Power (kWh),Efficiency,Result",
    "Power output,Efficiency,Result",
    "Power (kW),Flow (l/s),Result",
    "Power (kW),,Result",
  )
  expect read("{heading}\n12,88,smooth", 10, 20).problems == [heading_problem]
}

test "a rough run that's on the same line as a smooth one isn't taken for its note" {
  expect read("12\t88\tsmooth\t\t13\t87\tRough", 10, 20).problems
    == ["Row 1: this says both smooth and rough. Give each run a line of its own."]
  expect runs_in("12, 88, smooth, less rough than before")
    == ["12|88.00|smooth|less rough than before"]
}

test "nor is any other run that shares a line, as when two pastes meet" {
  line = each(
    "12\t88\trough\t\t13\t87\trough",
    "12,88,rough,knock13,87,rough",
    "12,88,smooth,13,87,smooth",
    "12\t88\tsmooth\t13, 87, rough",
  )
  expect read(line, 10, 20).problems
    == ["Row 1: this has more than one run. Give each run a line of its own."]
}

test "a note may still have a figure and the word rough" {
  note = each("Rough, and loud", "at 2 Hz, rough, then quiet", "smooth until 14, rough after")
  expect runs_in("12\t88\trough\t{note}") == ["12|88.00|rough|{note}"]
}

// What people put before and after a run's three cells.
table Lead | text: Str {
  bare     | ""
  label    | "Power "
  quote    | "\""
  space    | " "
}

table Tail | text: Str {
  blank    | ""
  word     | "hum"
  opening  | "\"ditto"
  closing  | "ditto\""
  ditto    | "\""
  quoted   | "\"hum\""
}

test "whatever is around them, two rows are both read as they were typed, or there's a problem" {
  gap = each("\t", ",", ";")
  lines = Lead.all.flat_map(lead => Tail.all.map(tail => (lead.text, tail.text)))
  for (first_lead, first_tail) in lines {
    for (lead, tail) in lines {
      first = "{first_lead}12{gap}88{gap}smooth{gap}{first_tail}"
      second = "{lead}13{gap}87{gap}rough{gap}{tail}"
      for (text, typed) in [
        ("{first}\n{second}", "12 smooth, 13 rough"),
        ("{second}\n{first}", "13 rough, 12 smooth"),
      ] {
        pasted = read(text, 10, 20)
        expect not pasted.problems.is_empty()
          or pasted.runs.map(run => "{run.power} {run.smoothness.name}").join(", ") == typed
      }
    }
  }
}

table Gap   | text: Str {
  tab       | "\t"
  comma     | ","
  spaced    | ", "
  semicolon | ";"
}

table Note | text: Str {
  empty    | ""
  word     | "hum"
  figure   | "knocks at 2 Hz"
  list     | "hum; knock; rattle; whine"
  verdict  | "less rough than before"
}

type ListedPower = Int where 10 <= it <= 20

data TypedRun { power: ListedPower, efficiency: Efficiency, smoothness: Smoothness, note: Note? }

fn TypedRun.text(self, gap: Gap) -> Text {
  sign = if @efficiency <= 1 { "%" } else { "" }
  figures = "{@power}{gap.text}{@efficiency}{sign}{gap.text}{@smoothness.name}"
  if @note is some(note) { "{figures}{gap.text}{note.text}" } else { figures }
}

fn are_read_as_typed(pasted: Pasted, typed: [TypedRun]) -> Bool {
  pasted.runs.map(run => (run.power, run.efficiency, run.smoothness))
    == typed.map(run => (Power(run.power), run.efficiency, run.smoothness))
}

// Pastes can meet anywhere, and needn't come from the same program.
test "however two pastes are joined, every run is read, or there's a problem" (
  first: TypedRun,
  second: TypedRun,
) {
  for first_gap in Gap.all {
    for second_gap in Gap.all {
      for joint in ["\n", "", " ", "\t", "\t\t", ",", ";"] {
        pasted = read("{first.text(first_gap)}{joint}{second.text(second_gap)}", 10, 20)
        expect not pasted.problems.is_empty() or are_read_as_typed(pasted, [first, second])
      }
    }
  }
}

test "good rows are always read as they were typed" (typed: List<TypedRun>) {
  for gap in Gap.all {
    pasted = read(typed.map(run => run.text(gap)).join("\n"), 10, 20)
    expect pasted.problems.is_empty() and are_read_as_typed(pasted, typed)
  }
}

fn is_saved_as(row: Str, meant: Percent) -> Bool {
  pasted = read(row, 10, 20)
  pasted.problems.is_empty() and pasted.runs.map(run => Percent(run.efficiency)) == [meant]
}

fn is_refused(row: Str) -> Bool {
  pasted = read(row, 10, 20)
  pasted.runs.is_empty() and pasted.problems.size == 1
}

test "every efficiency is saved as it was meant, unless it could be a fraction" {
  set_time_limit(2m)
  (gap, point) = each((",", "."), ("\t", "."), (";", ","))
  for hundredths in 1..=10_000 {
    meant = Percent.units(hundredths)
    percent = "{hundredths / 100}{point}{(hundredths % 100).zero_pad(2)}"
    fraction = "{hundredths / 10_000}{point}{(hundredths % 10_000).zero_pad(4)}"
    expect is_refused("12{gap}{fraction}{gap}smooth")
    expect is_saved_as("12{gap}{percent}%{gap}smooth", meant)
    bare = "12{gap}{percent}{gap}smooth"
    expect if hundredths > 100 { is_saved_as(bare, meant) } else { is_refused(bare) }
  }
}

// Every heading that these words make, where only "kW" and the first three names are right.
test "rows are read under a heading exactly when it has kW and then efficiency" {
  set_time_limit(2m)
  for unit in ["kW", "W", "MW", "hp", "kWh", "kVA", "kW/s", "%", "kW or hp"] {
    for power in ["Power ({unit})", "Power [{unit}]", "Power, {unit}", "Power output in {unit}"] {
      for i, name in ["Efficiency", "Eff.", "Efficiency (%)", "Flow", "Head", "Coefficient", ""] {
        for gap in ["\t", ",", ";"] {
          typed = "\"{power}\"{gap}{name}{gap}Result\n12{gap}88{gap}smooth"
          for text in [typed, typed.upper_ascii(), typed.lower_ascii()] {
            if unit == "kW" and i < 3 {
              expect runs_in(text) == ["12|88.00|smooth|"]
            } else {
              expect read(text, 10, 20).problems == [heading_problem]
            }
          }
        }
      }
    }
  }
}
