test "steps are separated as in a sweep, and blank lines are skipped" {
  text = each(
    "0,1\n2000,1440",
    "\n 0 , 1 \n\t\n\"2000\",1440\n",
    "0\t1\r\n\t\r\n2000\t1440\r\n",
    "0;1\n\u{a0}\n2000;1440",
    "0|1\n2000|1440",
  )
  expect read_steps(text)
    == TypedSteps { steps: [Step { total: 0, minutes: 1 }, Step { total: 2_000, minutes: 1_440 }] }
}

fn problems_after_a_step(line: Str) -> Text { read_steps("18,60\n{line}").problems.join("\n") }

test problems_after_a_step {
  "18.5,60" => "Row 2: “18.5” isn't a whole number of kW from 0 to 2,000."
  "2001,60" => "Row 2: “2001” isn't a whole number of kW from 0 to 2,000."
  "-1,60"   => "Row 2: “-1” isn't a whole number of kW from 0 to 2,000."
  "kW,min"  => "Row 2: “kW” isn't a whole number of kW from 0 to 2,000."
  "18,0"    => "Row 2: “0” isn't a whole number of minutes from 1 to 1,440."
  "18,1441" => "Row 2: “1441” isn't a whole number of minutes from 1 to 1,440."
  "18"      => "Row 2: give just a total in kW, and then its minutes."
  "18,60,5" => "Row 2: give just a total in kW, and then its minutes."
  "\n18 60" => "Row 3: give just a total in kW, and then its minutes."
  "\"18,60" => "Row 2: close the quote on the same line, or take it out."
}

test "a comma in a number doesn't split it, if something else separates the cells" {
  expect read_steps(each("18;60\n1,500", "1,500;60\n18;60", "18\t60\n18,5\t60")).problems.size == 1
}

test "there can be 96 steps, and not 97" {
  expect read_steps("18,60\n\n".repeat(96)).problems.is_empty()
  expect read_steps("18,60\n".repeat(97)).problems == ["Row 97: a schedule has up to 96 steps."]
}

test "steps are read back as they were written" (steps: Steps, choice: u8) {
  separator = [",", ";", "\t", "|"][choice % 4]
  expect read_steps(write_steps(steps).replace(",", separator)) == TypedSteps { steps }
}
