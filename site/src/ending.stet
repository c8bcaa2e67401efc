// The end of a week, finished or dismissed: each night's score, and who was neglected.
import fields
import extra/data_table
import widgets/dialog
import ./keys
import ./records
import ./rules/week { Evening, Week }
import ./verdicts

data Row { night: Text, score: Text, quota: Text, neglected: Text }
Row is fields.Fields

fn rows(week: Week) -> List<Row> {
  List.filled_by(week.worked.size, i => {
    (evening, outcome) = (Evening.all[i], week.worked[i])
    Row {
      night: "{evening.number()}. {evening.night.title}",
      score: "{outcome.score}%",
      quota: "{evening.quota}%",
      neglected: outcome.neglected.map(head => head.title).join(", "),
    }
  })
}

pub view Ending(week: Week, on.close) {
  live columns = [
    data_table.column("night", "Night", sortable: false),
    data_table.column("score", "Score", sortable: false, numeric: true),
    data_table.column("quota", "Quota", sortable: false, numeric: true),
    data_table.column("neglected", "Neglected", sortable: false),
  ]
  live table = data_table.table(rows(week), row => row.night, @columns)

  <dialog.AlertDialog
    class="report ending"
    aria-label="The week’s ending"
    on.close={on.close()}
    on.keydown={_ = keys.ignore_if_held(event)}
  >
    <hgroup>
      <p>
        if week.is_dismissed() {
          "Dismissed on night {week.worked.size}"
        } else {
          "The week is done"
        }
      </p>
      <h2>
        if week.is_dismissed() {
          "The cat starts tomorrow."
        } else {
          "Hades scratches all six ears."
        }
      </h2>
    </hgroup>
    <data_table.Table table={@table} label="The week’s nights" cards={false}/>
    <p>"This week: {verdicts.standing(week.standing())}."</p>
    if records.best_week is some(best) { <p>"Best week: {verdicts.standing(best)}."</p> }
    <footer>
      <button class="primary" autofocus on.click={on.close()}>"Back to the menu"</button>
    </footer>
  </dialog.AlertDialog>
}
