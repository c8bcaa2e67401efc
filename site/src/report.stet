// The end of a shift: the tally of duties, and which head felt neglected.
import icons { Icon }
import widgets/dialog
import ./art/faces { Face }
import ./ending { Ending }
import ./keys
import ./panel { Portrait }
import ./play
import ./rules/heads { Head }
import ./rules/mood { Mood, sulking_percent }
import ./rules/nights { Night }
import ./rules/tally { Duty, laurels }
import ./verdicts

// The report waits a moment, so that a last hurried click doesn't land on one of its buttons.
pub view Report() {
  var is_due = false
  var is_at_ending = false
  live is_last = play.week_after is some(after) and after.coming() is none

  fn close() {
    if @is_last { @is_at_ending = true } else { play.leave_shift() }
  }

  task wait_for_bell {
    await sleep(1s)
    @is_due = true
  }

  if @is_at_ending and play.week_after is some(after) {
    <Ending week={after} on.close={play.show_menu()}/>
  } else if @is_due {
    <dialog.AlertDialog
      class="report"
      aria-label="The shift’s report"
      on.close={close()}
      on.keydown={_ = keys.ignore_if_held(event)}
    >
      <Duties/>
      <Feelings/>
      if play.week is none {
        <Onward/>
      } else {
        <footer>
          <button class="primary" autofocus on.click={close()}>
            if @is_last { "See how the week went" } else { "On to the stall" }
          </button>
        </footer>
      }
    </dialog.AlertDialog>
  }
}

pub view Laurels(count: Int) {
  <span class="laurels" role="img" aria-label="{count} of 3 laurels">
    for i in 0..3 {
      <span class.won={i < count}><Icon name={icons.leaf}/></span>
    }
  </span>
}

view Duties() {
  live tally = play.shift.tally
  live evening = play.week?.coming()
  live is_dismissal = play.week_after?.is_dismissed() == true

  <header>
    <hgroup>
      <p>
        if @evening is some(evening) { "Night {evening.number()}: " }
        {play.shift.night.title}
      </p>
      <h2>
        {verdicts.from_hades(if @is_dismissal { 0 } else { laurels(@tally.percent()) })}
      </h2>
    </hgroup>
    <Laurels count={laurels(@tally.percent())}/>
  </header>
  <dl class="tally">
    for duty in Duty.all {
      <div><dt>{duty.title}</dt><dd>"{@tally.done(duty)} of {@tally.due(duty)}"</dd></div>
    }
    <div class="total"><dt>"Duties done"</dt><dd>"{@tally.percent()}%"</dd></div>
  </dl>
  if @evening is some(evening) and play.week_after is some(after) {
    <p class="quota" class.missed={@is_dismissal}>{verdicts.on_quota(evening, after)}</p>
  }
}

view Feelings() {
  live neglected = play.shift.most_neglected()

  <h3>{verdicts.neglect(@neglected)}</h3>
  <p class="complaint">{verdicts.complaint(play.shift)}</p>
  if play.week_after is some(after) and after.coming() is not none {
    for head in after.strikers { <p class="strike">{verdicts.strike_notice(head)}</p> }
  }
  <ul class="feelings">
    for head in Head.all {
      mood = play.shift.mind(head).mood
      helped = play.shift.tally.helped_by(head)
      <li class={head.name} class.neglected={@neglected.has(head)}>
        <Portrait face={Face { head, activity: :resting, is_sad: @neglected.has(head) }}/>
        <strong>{head.title}</strong>
        <span>{play.shift.tally.done_by(head).with_noun("duty", "duties")}</span>
        if helped > 0 { <span>"Helped with {helped}"</span> }
        <MoodLine mood={mood} label="{head.title}’s mood through the shift"/>
        <small>"Average mood {mood.average()}%"</small>
      </li>
    }
  </ul>
}

// The dotted line is where sulking begins.
view MoodLine(mood: Mood, label: Str) {
  points = List.filled_by(mood.history.size, second => "{second},{100 - mood.history[second]}")
  last_second = max(mood.history.size - 1, 1)

  <svg viewBox="0 0 {last_second} 100" preserveAspectRatio="none" role="img" aria-label={label}>
    <line x1="0" x2={last_second} y1={100 - sulking_percent} y2={100 - sulking_percent}/>
    <polyline points={points.join(" ")}/>
  </svg>
}

view Onward() {
  live next = Night.all.get(Int(play.shift.night) + 1)

  <footer>
    <button class="ghost" on.click={play.show_menu()}>"All shifts"</button>
    <button class.primary={@next is none} autofocus on.click={play.start(play.shift.night)}>
      "Work it again"
    </button>
    if @next is some(night) {
      <button class="primary" on.click={play.start(night)}>"On to {night.title}"</button>
    }
  </footer>
}
