// One swim through a forest, from the start to the river.
import ./clicks { Click, Echo, Pace, to_tenths }
import ./dolphin { Dolphin, Steering }
import ./fish { Fish, shoal }
import ./forest { Forest, Seed }
import ./journal { Journal }
import ./leg { Leg, Strength, bump_ms, fish_ms }
import ./rays { Distance, Ray, misses, touches }
import ./sonar { Mark, Sonar }
import ./things { Point, Thing }

// She moves in steps of at most this long, so that a slow frame can't carry her through a root.
const step_ms = 25

const bite_range = 42.0

// Losing this much speed at once is a bump, and anything less is a brush.
const bump_speed = 90.0

// Something that makes a sound.
pub type Event = clicked(List<Echo>) | caught | bumped | heartbeat

// A free swim has no `leg`, and no `strength` to run out of.
pub type Swim {
  pub readonly forest: Forest,
  pub readonly leg: Leg?,
  pub readonly strength: Strength?,
  pub readonly dolphin: Dolphin,
  pub readonly fish: List<Fish>,
  pub readonly sonar: Sonar,
  pub readonly journal: Journal,
}
  claim @strength?.full_ms == @leg?.full_ms
  // Nothing that's on the screen or the map, or on its way there, is behind any part of the forest.
  claim every echo in @sonar.awaited() { is_in_plain_view(Mark.of(echo), @forest) }
  claim every mark in @sonar.marks { is_in_plain_view(mark, @forest) }
  claim every _, mark in @journal.marks {
    is_in_plain_view(mark, @forest) and mark.heard_at() <= @sonar.now
  }

// The ray misses the thing, unless that's a leaf or a fish that lies on her brow, where it starts.
spec fn gets_past(ray: Ray, end: Int, thing: Thing) -> Bool {
  misses(ray, end, thing) or (thing.kind is :leaf | :fish and touches(ray, 0, thing))
}

spec fn is_in_plain_view(mark: Mark, woods: Forest) -> Bool {
  every thing in woods.things {
    gets_past(mark.click.ray(mark.bearing), mark.distance, thing)
  }
}

pub fn Swim.new(seed: Seed) -> Swim { Swim.through(Forest(seed)) }

pub fn Swim.through(take woods: Forest, leg: Leg? = none) -> Swim {
  // Every try starts at full strength.
  claim result.leg == leg and result.strength?.left_ms == leg?.full_ms and result.sonar.now == 0

  // Nothing that she heard in an earlier swim carries over.
  claim result.sonar.marks.is_empty() and result.sonar.awaited().is_empty()
  claim result.journal.marks.is_empty() and result.journal.trees_heard.is_empty()
  claim every one in result.fish { one.last_heard is none }

  Swim {
    leg,
    strength: leg.map(one => Strength(one)),
    dolphin: Dolphin(forest.start),
    fish: woods.pools.flat_map(pool => shoal(pool)),
    sonar: Sonar(),
    journal: Journal { path: [forest.start] },
    forest: woods,
  }
}

pub fn Swim.has_arrived(self) -> Bool { @dolphin.position.x >= forest.length }

pub fn Swim.is_spent(self) -> Bool {
  claim result == (@strength is some(strength) and strength.left_ms == 0)

  @strength?.left_ms == 0
}

// All that the water may show of her hearing. Marks stop at `limit`, if there is one.
pub data Sight { now: Size, click: Click?, marks: List<Mark>, limit: Distance? }

// This is the only place where murk does anything. It goes by how far the echo came, and not by
// where she is now.
pub fn Swim.sight(self) -> Sight {
  claim result.limit == @leg?.mark_limit
  claim every mark in result.marks { @sonar.marks.has(mark) }
  claim every mark in @sonar.marks {
    result.marks.has(mark) == if @leg is some(leg) { mark.distance <= leg.mark_limit } else { true }
  }

  limit = @leg?.mark_limit
  marks = @sonar.marks.filter(mark => mark.distance <= (limit else mark.distance))
  Sight { now: @sonar.now, click: @sonar.click, marks, limit }
}

pub fn Swim.meters_to_river(self) -> Int {
  ((forest.length - @dolphin.position.x) / 100.0).ceil().to_int_clamped(0, 999)
}

// The claims name the forest and the fish themselves, so that they check `surroundings` too.
spec fn Swim.holds(self, thing: Thing) -> Bool {
  @forest.things.has(thing) or any one in @fish { one.thing() == thing }
}

spec fn Swim.is_open(self, ray: Ray, end: Int) -> Bool {
  (every thing in @forest.things { gets_past(ray, end, thing) })
    and every one in @fish { gets_past(ray, end, one.thing()) }
}

// Each echo is from the first surface on its ray, and every other ray has only open water in reach.
// A click that started inside its source would meet no surface. She can't get into wood or mud.
spec fn Swim.answers(self, click: Click, echoes: [Echo]) -> Bool {
  (every echo in echoes {
    echo.click == click
      and @holds(echo.source)
      and touches(click.ray(echo.bearing), echo.distance, echo.source)
      and @is_open(click.ray(echo.bearing), echo.distance)
      and if echo.source.kind is :leaf | :fish { echo.distance > 0 }
  })
    and every bearing in click.bearings() {
      (any echo in echoes { echo.bearing == bearing })
        or @is_open(click.ray(bearing), click.pace.reach + 1)
    }
}

// She has just clicked, from her brow and the way that her head points, and awaits these echoes.
spec fn Swim.has_just_sent(self, pace: Pace, echoes: [Echo]) -> Bool {
  @sonar.click is some(click)
    and click.sent_at == @sonar.now
    and click.pace == pace
    and click.origin == Point.nearest(@dolphin.brow())
    and click.facing == to_tenths(@dolphin.facing())
    and @sonar.awaited() == echoes
    and @answers(click, echoes)
}

// Her strength is what `ms` of time, and the bumps and fish since `earlier`, have made it. It only
// differs from their sum if that's below zero, or if a fish has filled it up on the way.
spec fn Swim.has_paid_for(self, earlier: Swim, ms: Int) -> Bool {
  before = earlier.strength else return @strength is none
  lost = ms + 5000 * (@journal.bumps.size - earlier.journal.bumps.size)
  gained = 15_000 * (@journal.catches.size - earlier.journal.catches.size)
  sum = before.left_ms - lost + gained
  @strength is some(after)
    and min(sum, before.full_ms - lost) <= after.left_ms <= max(sum, 0)
    and ms <= before.left_ms + gained
}

// While 20 s or less remain, her heart beats each time that the seconds change.
spec fn Swim.has_beaten(self, earlier: Swim) -> Bool {
  @strength is some(after)
    and 0 < after.left_ms <= 20_000
    and after.seconds() != earlier.strength?.seconds()
}

// She waits where she is without clicking, and swings her head in time with her tail.
pub fn Swim.look_around(edit self, ms: u8) {
  steering = Steering { look: (@dolphin.stroke / 2.0).sin() }
  _ = @dolphin.swim(F64(ms) / 1000.0, steering, @forest.things)
}

// A click is only sent at the very end, so that its sound can be started at its `sent_at`.
pub fn Swim.advance(edit self, ms: u8, steering: Steering, pace: Pace) -> List<Event> {
  claim identical(@forest, old @forest) and @leg == old @leg

  // The swim's clock only stops at the moment that her strength runs out, and so does she.
  spec end = old @sonar.now + ms
  claim @sonar.now == end or (@is_spent() and old @sonar.now <= @sonar.now < end)
  claim if old @is_spent() {
    @is_spent() and @sonar.now == old @sonar.now and identical(@dolphin, old @dolphin)
  }

  claim @has_paid_for(old self, @sonar.now - old @sonar.now)

  // She clicks as soon as the last click has been heard out, while she has the strength. Each click
  // is reported once, with all of its echoes.
  spec is_due = if (old @sonar.click) is some(last) { end >= last.ends_at() } else { true }
  claim result.count(event => event is :clicked(_))
    == if is_due and not @is_spent() { 1 } else { 0 }
  claim @sonar.clicks_sent()
    == old @sonar.clicks_sent() + if is_due and not @is_spent() { 1 } else { 0 }
  claim every event in result {
    if event is :clicked(echoes) { @has_just_sent(pace, echoes) }
  }

  claim if not is_due or @is_spent() {
    @sonar.click == old @sonar.click
      and @sonar.awaited() == (old @sonar).awaited().filter(echo => echo.arrives_at() > @sonar.now)
  }

  // The new marks are those of the reported echoes that have now arrived.
  claim every mark in @sonar.marks {
    (old @sonar.marks).has(mark) or any echo in (old @sonar).awaited() { mark == Mark.of(echo) }
  }

  claim every echo in (old @sonar).awaited() {
    if echo.arrives_at() <= @sonar.now { @sonar.marks.has(Mark.of(echo)) }
  }

  // A tree counts as heard once its echo has arrived, and not before.
  claim every tree: Thing {
    @journal.trees_heard.has(tree)
      == ((old @journal.trees_heard).has(tree) or any echo in (old @sonar).awaited() {
        echo.source == tree and tree.kind == :trunk and echo.arrives_at() <= @sonar.now
      })
  }

  claim every square, mark in @journal.marks {
    (old @journal.marks).get(square) == mark
      or any echo in (old @sonar).awaited() { mark == Mark.of(echo) }
  }

  // She only learns where a fish was from an echo that has arrived.
  claim every one in @fish {
    (any before in old @fish { before.last_heard == one.last_heard })
      or any echo in (old @sonar).awaited() {
        echo.source.kind == :fish
          and echo.source.center == one.last_heard
          and echo.arrives_at() <= @sonar.now
      }
  }

  claim result.count(event => event is :heartbeat) == if @has_beaten(old self) { 1 } else { 0 }

  seconds = @strength?.seconds()
  var events = List<Event>(), done = 0
  while done < ms and not @is_spent() {
    invariant every event in events { event is :bumped | :caught }

    step = min(min(Int(ms) - done, step_ms), @strength?.left_ms else step_ms)
    events.append(@move(step, steering))
    done += step
  }

  arrived = @sonar.listen(u16(done))
  @journal.note_echoes(arrived)
  fish.note_echoes(edit @fish, arrived)
  if @is_spent() { return events }
  if @strength is some(left) and left.is_low() and left.seconds() != seconds {
    events.push(:heartbeat)
  }

  if @sonar.is_ready() {
    spec earlier = events
    events.push(:clicked(@click(pace)))

    // The click is the last event, and the only one that has echoes.
    prove every event in earlier { event is not :clicked(_) }
    prove events[events.size - 1] is :clicked(sent) and @has_just_sent(pace, sent)
    prove every i, event in events {
      if event is :clicked(_) { i == events.size - 1 }
    }
  }

  events
}

// She brushes aside a leaf or a fish that lies on her brow, which has no surface for a click to
// meet.
fn Swim.surroundings(self, brow: Point) -> List<Thing> {
  claim every thing in result {
    @holds(thing) and not (thing.kind is :leaf | :fish and thing.covers(brow))
  }

  claim every thing in @forest.things {
    result.has(thing) or (thing.kind is :leaf | :fish and thing.covers(brow))
  }

  claim every one in @fish { result.has(one.thing()) or one.thing().covers(brow) }

  things = @forest.things + @fish.map(one => one.thing())
  things.filter(thing => thing.kind.is_solid or not thing.covers(brow))
}

fn Swim.click(edit self, pace: Pace) -> List<Echo> {
  proved require @sonar.is_ready()
  claim @has_just_sent(pace, result)
  claim @sonar.clicks_sent() == old @sonar.clicks_sent() + 1

  fish.note_click(edit @fish)
  brow = Point.nearest(@dolphin.brow())
  things = @surroundings(brow)
  echoes = @sonar.send(pace, brow, to_tenths(@dolphin.facing()), things)
  prove every echo in echoes {
    every thing: Thing {
      touches(echo.click.ray(echo.bearing), 0, thing) == thing.covers(brow)
    }
  }

  prove every echo in echoes { @is_open(echo.click.ray(echo.bearing), echo.distance) }
  prove every echo in echoes { @holds(echo.source) }
  prove every echo in echoes {
    if echo.source.kind is :leaf | :fish { echo.distance > 0 }
  }

  prove @sonar.click is some(click) and every bearing in click.bearings() {
    (any echo in echoes { echo.bearing == bearing })
      or @is_open(click.ray(bearing), click.pace.reach + 1)
  }

  echoes
}

fn Swim.move(edit self, ms: Size, steering: Steering) -> List<Event> {
  claim every event in result { event is :bumped | :caught }
  claim identical(@forest, old @forest) and identical(@sonar, old @sonar)
  claim identical(@journal.marks, old @journal.marks)
  claim identical(@journal.trees_heard, old @journal.trees_heard)

  // Time is taken from her strength first, and then a bump. A fish can't save her once it's gone.
  claim @leg == old @leg
  claim if (old @strength) is some(before) {
    bumps = @journal.bumps.size - old @journal.bumps.size
    catches = @journal.catches.size - old @journal.catches.size
    drained = max(before.left_ms - ms - 5000 * bumps, 0)
    @strength is some(after)
      and after.left_ms == min(drained + 15_000 * catches, before.full_ms)
      and 0 <= bumps <= 1
      and 0 <= catches <= 1
      and if drained == 0 { catches == 0 }
  }

  var events = List<Event>()
  seconds = F64(ms) / 1000.0
  if edit @strength is some(strength) { strength.spend(ms) }
  if @dolphin.swim(seconds, steering, @forest.things) > bump_speed {
    @journal.bumps.push(@dolphin.position)
    if edit @strength is some(strength) { strength.spend(bump_ms) }
    events.push(:bumped)
  }

  @journal.note_position(@dolphin.position)
  if @is_spent() { return events }
  beak = @dolphin.beak()
  for edit one in @fish { one.swim(seconds, beak) }

  if @fish.find_where(one => one.position.distance_to(beak) < bite_range) is some(index) {
    @journal.catches.push(@fish.remove(index).position)
    if edit @strength is some(strength) { strength.restore(fish_ms) }
    events.push(:caught)
  }

  events
}
