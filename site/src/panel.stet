// The controls beside the picture: a card for each head, the orders, and the braid.
import browser
import widgets/shortcuts { KeyCaps }
import ./art/faces { Face }
import ./art/insets
import ./play
import ./rules/braid { Braid, max_crossings, neck_length }
import ./rules/commands { Command }
import ./rules/heads { Head }
import ./rules/terms { peace_price }
import ./words

pub view Panel() {
  <section class="panel" aria-label="Controls">
    <div class="heads">
      for head in Head.all { <HeadCard head={head}/> }
    </div>
    <Orders/>
    <BraidRecord><UnbraidButton/></BraidRecord>
  </section>
}

pub view Portrait(face: Face) {
  <canvas
    class="portrait"
    aria-hidden="true"
    key={face}
    on.mount={insets.paint_portrait(element, face)}
  ></canvas>
}

view HeadCard(head: Head) {
  live mood = play.shift.mind(head).mood
  live status = words.status(play.shift, head)
  live neck = 100 * play.shift.dog.necks.braid.free_length(head) / neck_length
  live is_striking = play.shift.terms.strikers.has(head)

  <button
    class="plain head {head.name}"
    aria-label={head.title}
    aria-describedby="strike-{head.name} status-{head.name}"
    aria-pressed={play.chosen == head}
    on.click={play.choose(head)}
  >
    <Portrait face={Face { head, activity: :resting, is_sad: @mood.is_sulking() }}/>
    <span class="name">
      <strong>{head.title}</strong>
      <small>{head.nature}</small>
      <KeyCaps keys="{Int(head) + 1}"/>
    </span>
    <span class="strike" id="strike-{head.name}">
      if @is_striking { "On strike" }
    </span>
    <span class="doing" class.long={@status.size > 30} id="status-{head.name}">
      <span>{@status}</span>
    </span>
    <span class="gauges">
      <Gauge label="Mood" percent={@mood.percent()} is_low={@mood.is_sulking()}/>
      <Gauge label="Neck" percent={@neck} is_low={@neck < 55}/>
    </span>
  </button>
}

pub view Gauge(label: Str, percent: Int, is_low: Bool) {
  <span class="gauge" class.low={is_low}>
    <span>{label}</span>
    <b>"{percent}%"</b>
    <span class="bar"><span style.width="{percent}%"></span></span>
  </span>
}

view Orders() {
  live strikers = play.shift.terms.strikers

  // A night that began with a strike keeps a place for Peace, so that the other buttons never move.
  live has_had_strike = not @strikers.is_empty() or play.shift.spent_on_peace > 0

  <div
    class="orders {play.chosen.name}"
    class.with-peace={@has_had_strike}
    role="group"
    aria-label="Orders for {play.chosen.title}"
  >
    for command in Command.all {
      <button
        aria-label={command.title}
        disabled={not commands.can_give(play.shift, play.chosen, command)}
        on.click={play.command(command)}
      >
        {command.title}
        <KeyCaps keys={command.shortcut}/>
      </button>
    }
    if @strikers.has(play.chosen) { <PeaceButton/> }
  </div>
}

view PeaceButton() {
  <button
    class="peace"
    aria-label="Peace"
    aria-describedby="peace-price"
    disabled={not play.shift.can_make_peace(play.chosen)}
    on.click={play.make_peace()}
  >
    <span>"Peace" <KeyCaps keys="o"/></span>
    <small id="peace-price">"{peace_price} obols"</small>
  </button>
}

// The canvas is hidden in a short window, so it may need painting when the window changes.
fn follow_braid(canvas: HTMLCanvasElement) {
  var painted: (Braid, Int)? = none
  loop {
    braid = play.shift.dog.necks.braid
    wanted = (braid, Int(canvas.client_width))
    if painted != wanted {
      insets.paint_braid(canvas, braid)
      painted = wanted
    }

    _ = await Window.next_frame()
  }
}

view UnbraidButton() {
  live crossings = play.shift.dog.necks.braid.crossings
  live is_affordable = play.shift.can_afford_unbraiding()

  <button
    aria-label="Unbraid"
    class.primary={@crossings.size >= words.bad_tangle and @is_affordable}
    disabled={@crossings.is_empty() or play.shift.is_unbraiding or not @is_affordable}
    on.click={play.unbraid()}
  >
    "Unbraid"
    <KeyCaps keys="u"/>
  </button>
}

// The children go beside the heading.
pub view BraidRecord(children: view()) {
  live crossings = play.shift.dog.necks.braid.crossings

  <div class="braid">
    <h2>"Crossings: {@crossings.size} of {max_crossings}"</h2>
    children()
    <div class="braid-record">
      <canvas id="braid" aria-hidden="true" on.mount={await follow_braid(element)}></canvas>
      <ol>
        for i, crossing in @crossings key i {
          <li>"{crossing.over.title} over {crossing.under.title}"</li>
        }
      </ol>
      <p>
        if @crossings.last() is some(newest) {
          "To undo the last, send {newest.over.title} back past {newest.under.title}."
        } else {
          "Every neck is at its full length."
        }
      </p>
    </div>
  </div>
}
