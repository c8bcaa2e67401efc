// The panel at Charon's stall: the night to come, how each head stands, and what can be bought.
import ./art/faces { Face }
import ./panel { BraidRecord, Gauge, Portrait }
import ./play
import ./rules/heads { Head }
import ./rules/week { Ware, Week }
import ./words

table label(ware: Ware) -> Str {
  :supper   => "Supper"
  :peace    => "Peace"
  :sniffing => "Sniffing"
  :barking  => "Barking"
}

pub view Stall(week: Week) {
  evening = week.coming() else return

  <section class="panel stall" aria-label="Charon’s stall">
    <header>
      <hgroup>
        <h2>{evening.night.title}</h2>
        <p>"Do {evening.quota}% of its duties."</p>
      </hgroup>
      <button class="primary" autofocus on.click={play.leave_stall()}>
        "Start night {evening.number()}"
      </button>
    </header>
    for head in Head.all { <Customer week={week} head={head}/> }
    <ul class="instructions">
      <li><b>"Supper"</b> " lifts a mood by 25." <b>" A peace offering"</b> " ends a strike."</li>
      <li>
        <b>"A lesson"</b>
        " in sniffing like Gobble, or barking like Doze, lasts all week."
      </li>
    </ul>
    <BraidRecord><small>"Unbraid: 1 obol each"</small></BraidRecord>
    <button class="ghost" on.click={play.show_menu()}>"Back to the menu"</button>
  </section>
}

view Customer(week: Week, head: Head) {
  is_striking = week.strikers.has(head)

  <div class="customer {head.name}" role="group" aria-label={head.title}>
    <Portrait face={Face { head, activity: :resting, is_sad: is_striking }}/>
    <span class="name">
      <strong>{head.title}</strong>
      if is_striking {
        <span class="strike">"On strike: won’t {words.refused_work(head)}"</span>
      }
    </span>
    <Gauge label="Mood" percent={week.moods[Int(head)]} is_low={false}/>
    <span class="lessons">
      for lesson in week.lessons.filter(it => it.head == head) key lesson.duty {
        <span>
          if lesson.duty == :sniff { "Sniffs like Gobble" } else { "Barks like Doze" }
        </span>
      }
    </span>
    <span class="orders">
      for ware in Ware.all {
        <button
          aria-label="{ware.title} for {head.title}"
          aria-describedby="price-{head.name}-{ware.name}"
          disabled={not week.can_buy(head, ware)}
          on.click={play.buy(head, ware)}
        >
          {label(ware)}
          <small id="price-{head.name}-{ware.name}">
            if week.would_gain_by(head, ware) { "{ware.price} obols" } else { "No need" }
          </small>
        </button>
      }
    </span>
  </div>
}
