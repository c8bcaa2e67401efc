import icons { Icon }
import ./keys
import ./menu { Menu, PauseDialog }
import ./panel { Panel }
import ./play
import ./report { Report }
import ./sound
import ./stage { Stage }
import ./words

view Page() {
  <main class="game dark" on.keydown={keys.press(event)}>
    <header id="top">
      <h1>"Three Heads, " <em>"One Dog"</em></h1>
      if play.phase != :menu { <Scoreboard/> }
      <SoundSwitch/>
    </header>
    <div>
      <Stage/>
      <p class="advice">
        if play.phase != :menu { {words.advice(play.shift)} }
      </p>
    </div>
    if play.phase == :menu { <Menu/> } else { <Panel/> }
    if play.phase == :paused { <PauseDialog/> }
    if play.phase == :finished { <Report/> }
  </main>
}

view Scoreboard() {
  live seconds = play.shift.seconds_left()
  live tally = play.shift.tally

  <dl class="scoreboard">
    <div><dt>"Done"</dt><dd>{@tally.all_done()}</dd></div>
    <div><dt>"Missed"</dt><dd>{@tally.all_due() - @tally.all_done()}</dd></div>
    <div class.closing={@seconds <= 10}>
      <dt>"Time"</dt>
      <dd>"{@seconds / 60}:{(@seconds % 60).zero_pad(2)}"</dd>
    </div>
  </dl>
  <button class="icon ghost" aria-label="Pause" on.click={play.pause()}>
    <Icon name={icons.pause}/>
  </button>
}

view SoundSwitch() {
  <button
    class="icon ghost"
    aria-label="Turn the sound {if sound.is_muted { "on" } else { "off" }}"
    on.click={sound.toggle()}
  >
    <Icon name={if sound.is_muted { icons.volume_x } else { icons.volume_2 }}/>
  </button>
}
