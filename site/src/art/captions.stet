// The news, written over the picture where it happened, with no caption on top of another.
import ../rules/shift { Event, News }
import ../rules/vector { Vector }
import ./brush { Brush, cream, glaze, wine, xy }
import ./spacing { Patch }

// A caption rises from its origin as it fades. That's settled as it appears, so that it doesn't
// jump while it's being read.
pub data Caption { news: News, origin: Vector }

table wording(event: Event) -> Str {
  :done(:sniff)         => "Sniffed!"
  :done(:bark)          => "Turned back!"
  :done(:fetch)         => "Good dog!"
  :missed(:sniff)       => "Unsniffed"
  :missed(:bark)        => "Slipped past"
  :missed(:fetch)       => "Lost"
  :unmasked             => "He’s alive!"
  :eaten                => "Gulp"
  :crossed              => "Crossed"
  :refused(:gobble)     => "Won’t sniff!"
  :refused(:twig)       => "Won’t fetch!"
  :refused(:doze)       => "Won’t bark!"
  :appeased(_)          => "Peace!"
  :uncrossed or :thrown => ""
}

fn letter_size(event: Event) -> F64 {
  if event is :crossed | :eaten { 17.0 } else { 25.0 }
}

fn Caption.last_tick(self) -> Int {
  @news.tick + if @news.event == :crossed { 45 } else { 90 }
}

// This runs from 0 as it appears, to 1 when it has faded away.
fn Caption.age(self, tick: Int) -> F64 { F64(tick - @news.tick) / F64(@last_tick() - @news.tick) }

// A rough box round it at its full size, with its edge.
fn Caption.patch(self, tick: Int) -> Patch {
  letters = F64(wording(@news.event).char_count())
  Patch {
    center: @origin - xy(0.0, 30.0 * @age(tick)),
    half_size: xy(0.28 * letters + 0.2, 0.6) * letter_size(@news.event),
  }
}

fn Caption.runs_into(self, earlier: Caption) -> Bool {
  for tick in @news.tick..min(@last_tick(), earlier.last_tick()) {
    if @patch(tick).overlaps(earlier.patch(tick)) { return true }
  }

  false
}

// The captions for this news, given those that were shown a tick ago.
pub fn follow(take shown: List<Caption>, all_news: [News]) -> List<Caption> {
  var captions = List<Caption>()
  for news in all_news {
    if shown.find_where(caption => caption.news == news) is some(i) {
      captions.push(shown.remove(i))
    } else if not wording(news.event).is_empty() {
      captions.push(clear_of(captions, news))
    }
  }

  captions
}

fn clear_of(earlier: [Caption], news: News) -> Caption {
  height = if news.event == :unmasked { 116.0 } else { 58.0 }
  usual = xy(news.position.x.clamp(90.0, 870.0), max(news.position.y - height, 80.0))
  origin = spacing.nearest_clear(usual, place => {
    caption = Caption { news, origin: place }
    caption.patch(news.tick).is_in_sight()
      and caption.patch(caption.last_tick()).is_in_sight()
      and not earlier.any(other => caption.runs_into(other))
  })

  Caption { news, origin }
}

pub fn paint(brush: Brush, caption: Caption, tick: Int) {
  (event, age) = (caption.news.event, caption.age(tick))
  edge = if event is :missed(_) | :unmasked | :refused(_) { wine } else { glaze }
  brush.at(
    caption.patch(tick).center,
    () => brush.write(cream, letter_size(event), wording(event), Vector {}, edge: edge),
    size: min(0.6 + 5.0 * age, 1.0),
    opacity: 4.0 - 4.0 * age,
  )
}
