// Her hearing over time: the click that she's listening to, its echoes that are still on their way,
// and the marks left by those that have arrived. Murk keeps some of those off the water, which is
// up to `Swim.sight`.
import ./clicks { Bearing, Click, Echo, Pace, is_true_echo, round_trip }
import ./rays { Distance }
import ./things { Point, Thing, Voice }
import ./vector { Vector }

pub const mark_life_ms = 6000

// All that an ear can know of an echo. It leaves out the source, so a picture that's drawn from
// marks can't give away more of the forest than was heard.
pub data Mark { click: Click, bearing: Bearing, distance: Distance, voice: Voice }

pub fn Mark.of(echo: Echo) -> Mark {
  claim result.click == echo.click and result.heard_at() == echo.arrives_at()
  claim result.bearing == echo.bearing and result.distance == echo.distance
  claim result.voice == echo.source.kind.voice

  Mark {
    click: echo.click,
    bearing: echo.bearing,
    distance: echo.distance,
    voice: echo.source.kind.voice,
  }
}

pub fn Mark.heard_at(self) -> Int { @click.sent_at + round_trip(@distance) }
pub fn Mark.position(self) -> Vector { @click.ray(@bearing).position_at(F64(@distance)) }

pub type Sonar {
  pub readonly now: Size = 0,
  pub readonly click: Click? = none,
  on_the_way: List<Echo> = [],
  pub readonly marks: List<Mark> = [],
}
  // Every echo in the water belongs to the latest click, and will arrive before that one ends.
  claim every echo in @on_the_way {
    @click == echo.click
      and echo.arrives_at() < echo.click.ends_at()
      and @now < echo.click.ends_at()
  }
  // A mark never shows before its echo has arrived, nor after it has faded.
  claim every mark in @marks { mark.heard_at() <= @now < mark.heard_at() + mark_life_ms }

pub fn Sonar.new() -> Sonar {
  claim result.marks.is_empty() and result.on_the_way.is_empty()

  Sonar {}
}

// This is for other files' claims. Their code can't see an echo before it has arrived.
pub spec fn Sonar.awaited(self) -> [Echo] { @on_the_way }

pub fn Sonar.clicks_sent(self) -> Size { @click?.number else 0 }

pub fn Sonar.is_ready(self) -> Bool {
  claim result
    == if @click is some(last) { @now - last.sent_at >= last.pace.interval_ms } else { true }

  click = @click else return true
  @now >= click.ends_at()
}

// Sends a click, and returns the echoes that it's going to get.
pub fn Sonar.send(
  edit self,
  pace: Pace,
  origin: Point,
  facing: i32,
  things: [Thing],
) -> List<Echo> {
  proved require @is_ready()
  claim @click is some(click)
    and click.number == old @clicks_sent() + 1
    and click.sent_at == @now
    and click.pace == pace
    and click.origin == origin
    and click.facing == facing
  claim @click is some(click) and result == click.echoes(things)
  claim @on_the_way == result and every echo in result { is_true_echo(echo, things) }
  claim @marks == old @marks and @now == old @now

  // No echo of the last click is cut off, or left to be mistaken for one of this click's.
  prove @on_the_way.is_empty()

  click = Click { number: @clicks_sent() + 1, sent_at: @now, pace, origin, facing }
  @click = click
  @on_the_way = click.echoes(things)
  @on_the_way
}

// Lets time pass, and returns the echoes that arrived meanwhile.
pub fn Sonar.listen(edit self, ms: u16) -> List<Echo> {
  claim @now == old @now + ms and @click == old @click

  // Each echo is heard once, as soon as it's due.
  claim result == (old @on_the_way).filter(echo => echo.arrives_at() <= @now)
  claim @on_the_way == (old @on_the_way).filter(echo => echo.arrives_at() > @now)

  // This is the only place where marks are made.
  claim every mark in @marks {
    (old @marks).has(mark) or any echo in result { mark == Mark.of(echo) }
  }

  claim every echo in result {
    if @now < echo.arrives_at() + mark_life_ms { @marks.has(Mark.of(echo)) }
  }

  // A mark stays for six seconds, and no longer.
  claim every mark in old @marks { @marks.has(mark) == (@now - mark.heard_at() < 6000) }

  now: Size = @now + ms
  arrived = @on_the_way.filter(echo => echo.arrives_at() <= now)
  @on_the_way.retain(echo => echo.arrives_at() > now)
  @marks.append(arrived.map(echo => Mark.of(echo)))
  @marks.retain(mark => now < mark.heard_at() + mark_life_ms)
  @now = now
  arrived
}
