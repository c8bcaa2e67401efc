import icons { Icon }
import widgets/dialog
import ./keys
import ./menu { Menu, PauseDialog }
import ./panel { Panel }
import ./play
import ./report { Report }
import ./rules/week { Evening }
import ./sound
import ./stage { Stage }
import ./stall { Stall }
import ./words

view Page() {
  live is_on_shift = play.phase is not :menu | :stall

  <main
    class="game dark"
    class.on-shift={@is_on_shift}
    class.in-week={play.week is not none}
    on.keydown={keys.press(event)}
  >
    <header id="top">
      <h1>"Three Heads, " <em>"One Dog"</em></h1>
      if play.week?.coming() is some(evening) { <WeekBoard evening={evening}/> }
      if @is_on_shift { <Scoreboard/> }
      <SoundSwitch/>
    </header>
    if play.has_lost_night {
      <p class="lost-night" role="alert">
        "The week was changed in another tab, so that night was given up."
      </p>
    }
    <div class="stage">
      <Stage/>
      <div class="advice-room">
        <p class="advice">
          if play.phase == :stall {
            "Charon’s stall is open. Keep a few obols back for Unbraid."
          } else if play.phase != :menu {
            {words.advice(play.shift)}
          }
        </p>
      </div>
    </div>
    if play.phase == :menu {
      <Menu/>
    } else if play.phase == :stall and play.week is some(week) {
      <Stall week={week}/>
    } else {
      <Panel/>
    }
    if play.phase == :paused { <PauseDialog/> }
    if play.phase == :finished { <Report/> }
    <dialog.ConfirmDialog/>
  </main>
}

view WeekBoard(evening: Evening) {
  <dl class="scoreboard of-week">
    <div><dt>"Night"</dt><dd>"{evening.number()} of {Evening.all.size}"</dd></div>
    <div><dt>"Quota"</dt><dd>"{evening.quota}%"</dd></div>
    if play.shift.purse() is some(obols) {
      <div class.closing={obols == 0}><dt>"Purse"</dt><dd>{obols}</dd></div>
    }
  </dl>
}

view Scoreboard() {
  live seconds = play.shift.seconds_left()
  live tally = play.shift.tally

  <dl class="scoreboard of-shift">
    <div><dt>"Done"</dt><dd>{@tally.all_done()}</dd></div>
    <div><dt>"Missed"</dt><dd>{@tally.all_due() - @tally.all_done()}</dd></div>
    <div class.closing={@seconds <= 10}>
      <dt>"Time"</dt>
      <dd>"{@seconds / 60}:{(@seconds % 60).zero_pad(2)}"</dd>
    </div>
  </dl>
  <button class="icon ghost" aria-label="Pause" on.click={play.pause()}>
    <Icon name={icons.pause}/>
  </button>
}

view SoundSwitch() {
  <button
    class="icon ghost"
    aria-label="Turn the sound {if sound.is_muted { "on" } else { "off" }}"
    on.click={sound.toggle()}
  >
    <Icon name={if sound.is_muted { icons.volume_x } else { icons.volume_2 }}/>
  </button>
}
