// The first screen's panel, and the dialog that a pause brings up.
import widgets/dialog
import ./ending { Ending }
import ./keys
import ./play
import ./records
import ./report { Laurels }
import ./rules/nights { Night }
import ./rules/tally { laurels }
import ./rules/week { Week }
import ./saved_week
import ./verdicts

pub view Menu() {
  live suggested =
    Night.all.first_where(night => laurels(records.best(night) else 0) < 2) else :heroes

  <section class="menu">
    <p class="lead">
      "You mind the underworld’s gate. Each head takes its own orders, and all three drag the same body."
    </p>
    <h2>"Choose a shift"</h2>
    for night in Night.all {
      <button
        class="night"
        class.primary={night == @suggested}
        aria-label="Start {night.title}"
        on.click={play.start(night)}
      >
        <strong>{night.title}</strong>
        if records.best(night) is some(percent) {
          <span class="best">"Best {percent}%" <Laurels count={laurels(percent)}/></span>
        }
        <small>{night.blurb}</small>
      </button>
    }
    <h2>"Or work a week"</h2>
    <WeekChoices/>
    <h2>"How to work it"</h2>
    <Instructions/>
  </section>
}

action ask_to_start_afresh() {
  skip if running

  is_sure = await dialog.confirm(
    "Start the week afresh?",
    detail: "The week that you’re on will be lost, with its purse and its lessons.",
    accept: "Start afresh",
    decline: "Keep it",
    is_destructive: true,
  )
  if is_sure { play.start_week() }
}

view WeekChoices() {
  if records.best_week is some(best) {
    <p class="best-week">"Best week: {verdicts.standing(best)}."</p>
  }
  if saved_week.current is some(week) and week.coming() is some(evening) {
    <button class="night" aria-label="Continue the week" on.click={play.show_stall()}>
      <strong>"Continue the week"</strong>
      <small>
        "Night {evening.number()} is next, and you have {week.purse().with_noun("obol", "obols")}."
      </small>
    </button>
    <button class="ghost small" on.click={ask_to_start_afresh()}>"Start a new week"</button>
  } else {
    <button class="night" aria-label="Start a week" on.click={play.start_week()}>
      <strong>"A Week on the Gate"</strong>
      <small>"Five nights, with quotas, wages and strikes."</small>
    </button>
    if saved_week.current is some(week) { <LastWeek week={week}/> }
  }
}

// A reload at the last report would otherwise lose the ending.
view LastWeek(week: Week) {
  var is_open = false

  <button class="ghost small" on.click={@is_open = true}>"How the last week ended"</button>
  if @is_open { <Ending week={week} on.close={@is_open = false}/> }
}

view Instructions() {
  <ul class="instructions">
    <li><b>"Drag a head"</b> " to a target, or pick a head and then click one."</li>
    <li>
      <b>"Sniff"</b>
      " the shades, "
      <b>"bark"</b>
      " at the living, and "
      <b>"fetch"</b>
      " what Charon throws."
    </li>
    <li><b>"Crossed necks braid shorter,"</b> " until you undo them."</li>
    <li><b>"An idle head pleases itself,"</b> " and an ignored one sulks."</li>
  </ul>
}

pub view PauseDialog() {
  <dialog.Dialog
    aria-label="Paused"
    on.close={play.resume()}
    on.keydown={_ = keys.ignore_if_held(event)}
  >
    <h2>"Paused"</h2>
    <Instructions/>
    <footer>
      <button on.click={play.leave_shift()}>
        if play.week is none { "Give up the shift" } else { "Give up the night" }
      </button>
      <button class="primary" autofocus on.click={play.resume()}>"Back to work"</button>
    </footer>
  </dialog.Dialog>
}
