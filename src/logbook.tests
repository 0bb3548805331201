import test_tabs { css, role, wait }
import server/scenarios
import ../share/measures { Measurement }
import ./lab { decision, Lab, open_lab, rough, runs_at, smooth }
import ./main { play }

with scenarios

fn logged_lab() -> Lab {
  lab = open_lab()
  lab.ann.send(smooth(lab.kaplan, 9, 91.5))
  lab.bo.send(rough(lab.francis, 12, 70))
  knock = Measurement { power: 10, efficiency: 80, smoothness: :rough, note: "=Knock, loud" }
  lab.ann.send(Server.runs.report(lab.francis, 300, knock))
  lab.leader.send(decision(:dismiss, runs_at(lab.leader, lab.francis, 12)[0]))
  lab
}

test "the logbook lists every run, newest first, and can be sorted and searched" with test_tabs {
  play(() => {
    tab = logged_lab().bo.open_tab("/logbook")
    expect tab.texts(css("tbody tr")) == [
      "Francis 300 kPa 10 kW 80.00% Rough standing ann, now =Knock, loud",
      "Francis 200 kPa 12 kW 70.00% Rough dismissed bo, now",
      "Kaplan 200 kPa 9 kW 91.50% Smooth standing ann, now",
    ]

    tab.click(role(:button, "Power"))
    expect tab.texts(css("tbody td:nth-child(3)")) == ["9 kW", "10 kW", "12 kW"]
    tab.type("Search", "ann knock")
    wait(1s)
    expect tab.texts(css("tbody td:nth-child(3)")) == ["10 kW"]
    tab.click(role(:link, "Francis"))
    expect tab.texts(css(".level-sheet hgroup")) == ["Francis at 10 kW 300 kPa"]
  })
}

test "each filter and order picks the right runs" {
  play(() => {
    lab = logged_lab()
    cases: List<(Query, List<Int>)> = [
      (Query { filter: "turbine:{lab.kaplan}" }, [9]),
      (Query { filter: "pressure:200" }, [12, 9]),
      (Query { filter: "smoothness:rough,status:standing" }, [10]),
      (Query { sort: "-efficiency" }, [9, 10, 12]),
      (Query { sort: "pressure" }, [9, 12, 10]),
      (Query { sort: "turbine", page: 2, page_size: 2 }, [9]),
    ]
    for (query, powers) in cases {
      expect lab.bo.send(Server.logbook.page(query)).rows.map(entry => Int(entry.power)) == powers
    }
  })
}

test "a search or a filter that's far longer than anyone needs is refused" {
  play(() => {
    lab = logged_lab()
    many = List.filled_by(3_000, i => "pressure:{i}").join(",")
    query = each(Query { search: many }, Query { filter: many }, Query { sort: many })
    expect lab.bo.send(Server.logbook.page(query)) fails e and e.kind is :invalid
    expect lab.bo.send(Server.logbook.spreadsheet(query)) fails e and e.kind is :invalid
  })
}

test "there's room to search for a whole run, with 200 turbines and 200 pressures ticked" {
  play(() => {
    (lab, note) = (open_lab(), "ø".repeat(300))
    knock = Measurement { power: 10, efficiency: 80, smoothness: :rough, note }
    lab.ann.send(Server.runs.report(lab.francis, 200, knock))
    ticks = List.filled_by(200, i => "turbine:{i.hex(32)},pressure:{19_000 + i}").join(",")
    query = Query {
      search: "{"Francis".pad_end(40)} {"ann".pad_end(100)} {note}",
      filter: "{ticks},turbine:{lab.francis},pressure:200",
      sort: "-efficiency",
    }

    expect lab.bo.send(Server.logbook.page(query)).total == 1
  })
}

test "a download has the runs that are shown, and no note that would run as a formula"
    with test_tabs {
  play(() => {
    tab = logged_lab().bo.open_tab("/logbook?filter=pressure:300")
    tab.click("Download CSV")
    [heading, row] = csv.rows(tab.downloads()[0].text(), ',') else panic("one run matches")
    expect heading[..4].join("|") == "Turbine|Pressure (kPa)|Power (kW)|Efficiency (%)"
    expect row[..7].join("|") == "Francis|300|10|80.00|rough|standing|ann"
    expect row[7].starts_with("2027-03-01T09:00:") and row[8] == "'=Knock, loud"
  })
}
