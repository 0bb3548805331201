fn runs_in(text: Str) -> List<Text> {
  pasted = read(text, 10, 20)
  expect pasted.problems.is_empty()
  pasted.runs.map(run => "{run.power}|{run.efficiency}|{run.smoothness.name}|{run.note}")
}

test "rows may have tabs, commas or semicolons, and a heading" {
  text = each(
    "Power (kW)\tEfficiency\tRunning\n10\t91.5%\tSmooth\t\r\n\t\t\n20\t80\trough\tHum, then a knock\n",
    "10, 91.50, smooth\n\n20, 80, ROUGH, Hum, then a knock",
    "10;91,5;smooth;\n20;80;rough;Hum, then a knock",
  )
  expect runs_in(text) == ["10|91.50|smooth|", "20|80.00|rough|Hum, then a knock"]
}

expect runs_in(" \n").is_empty()

test "each row that can't be read is named, even the first" {
  rows = [
    "12kW,90,rough", "12,90,smooth", "21,90,rough", "12,0,rough", "12,90.125,rough", "12,90,ok",
    "12,90",
  ]
  expect read(rows.join("\n"), 10, 20).problems == [
    "Row 1: “12kW” isn't a whole number of kW from 10 to 20.",
    "Row 3: “21” isn't a whole number of kW from 10 to 20.",
    "Row 4: “0” isn't a percentage, with up to two decimals.",
    "Row 5: “90.125” isn't a percentage, with up to two decimals.",
    "Row 6: “ok” should be smooth or rough.",
    "Row 7: give a power, an efficiency, and smooth or rough.",
  ]
}

test "a blank line still counts as a row, so that a problem is easy to find" {
  expect read("12,90,smooth\n\n12,90,ok", 10, 20).problems
    == ["Row 3: “ok” should be smooth or rough."]
}

test "a quote that's never closed doesn't swallow the rows after it" {
  expect read("12,90,smooth,\"fine\n13,90,rough", 10, 20).problems.size == 1
}
