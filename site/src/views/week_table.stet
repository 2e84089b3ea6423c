// The sales and the rosettes of each day of the week so far.
import fields
import extra/data_table
import ../rules/rosettes { Rosette, Score, scores_so_far }
import ../state/game

pub data Line { day: Text, sales: Text, rosettes: Text }
pub Line is fields.Fields

fn line(day: Text, scores: [Score]) -> Line {
  Line {
    day,
    sales: "{scores.sum(score => score.served)} of {scores.sum(score => score.visits)}",
    rosettes: "{scores.sum(score => score.rosettes)} of {scores.size * Rosette.all.size}",
  }
}

pub view WeekTable() {
  live scores = scores_so_far(game.stint)
  live lines = List.filled_by(@scores.size, i => line(game.stint.day_after(i).title, [@scores[i]]))
    + [line("Total", @scores)]
  live columns = [
    data_table.column("day", "Day", sortable: false),
    data_table.column("sales", "Sales", sortable: false, numeric: true),
    data_table.column("rosettes", "Rosettes", sortable: false, numeric: true),
  ]
  live table = data_table.table(@lines, row => row.day, @columns)

  <data_table.Table class="week-table" table={@table} label="The week so far" cards={false}/>
}
