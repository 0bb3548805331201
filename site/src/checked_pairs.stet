// The table of every pair of tested levels that adds up to the request.
import fields
import extra/data_table
import ../../share/measures { Percent, Smoothness }
import ../../src/planner { Answer }
import ./level_links { ShareLink }
import ./run_list { SmoothnessBadge }

data PairRow { rank: Int, efficiency: Percent, smoothness: Smoothness }

PairRow is fields.Fields

pub view CheckedPairs(answer: Answer) {
  live rows = List.filled_by(answer.checked.size, i => PairRow {
    rank: i + 1,
    efficiency: answer.checked[i].efficiency,
    smoothness: answer.checked[i].smoothness,
  })

  live columns = [
    data_table.column("rank", "Rank", width: 90),
    data_table.column("first", "One turbine", has_data: false),
    data_table.column("second", "The other", has_data: false),
    data_table.column("smoothness", "Running", cell_class: "card-top"),
    data_table.column("efficiency", "Efficiency"),
  ]
  live table = data_table.table(@rows, row => "{row.rank}", @columns)

  <section class="checked-pairs">
    <h2>"Every pair that adds up to {answer.total} kW"</h2>
    <data_table.Table table={@table} label="Pairs that were checked">
      view cell(row, field) {
        pair = answer.checked.get(row.rank - 1) else return
        match field {
          "rank" => "{row.rank}"
          "first" => <ShareLink share={pair.first} pressure={answer.pressure}/>
          "second" => <ShareLink share={pair.second} pressure={answer.pressure}/>
          "smoothness" => <SmoothnessBadge smoothness={row.smoothness}/>
          else => "{row.efficiency}%"
        }
      }
    </data_table.Table>
    if @table.page_count > 1 { <data_table.Footer table={@table}/> }
  </section>
}
