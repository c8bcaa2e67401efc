// The end of a week, finished or dismissed: each night's score, and who was neglected.
import widgets/dialog
import ./keys
import ./records
import ./rules/week { Evening, Week }
import ./verdicts

pub view Ending(week: Week, on.close) {
  <dialog.AlertDialog
    class="report ending"
    aria-label="The week’s ending"
    on.close={on.close()}
    on.keydown={_ = keys.ignore_if_held(event)}
  >
    <hgroup>
      <p>
        if week.is_dismissed() {
          "Dismissed on night {week.worked.size}"
        } else {
          "The week is done"
        }
      </p>
      <h2>
        if week.is_dismissed() {
          "The cat starts tomorrow."
        } else {
          "Hades scratches all six ears."
        }
      </h2>
    </hgroup>
    <Nights week={week}/>
    <p>"This week: {verdicts.standing(week.standing())}."</p>
    if records.best_week is some(best) { <p>"Best week: {verdicts.standing(best)}."</p> }
    <footer>
      <button class="primary" autofocus on.click={on.close()}>"Back to the menu"</button>
    </footer>
  </dialog.AlertDialog>
}

view Nights(week: Week) {
  <table aria-label="The week’s nights">
    <thead>
      <tr>
        <th scope="col">"Night"</th>
        <th scope="col" class="number">"Score"</th>
        <th scope="col" class="number">"Quota"</th>
        <th scope="col">"Neglected"</th>
      </tr>
    </thead>
    <tbody>
      for i, outcome in week.worked key i {
        evening = Evening.all[i]
        <tr>
          <td>"{evening.number()}. {evening.night.title}"</td>
          <td class="number">"{outcome.score}%"</td>
          <td class="number">"{evening.quota}%"</td>
          <td>{outcome.neglected.map(head => head.title).join(", ")}</td>
        </tr>
      }
    </tbody>
  </table>
}
