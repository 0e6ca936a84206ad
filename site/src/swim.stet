// One swim through a forest, from the start to the river. This file has the claims that hold as it
// starts and in every frame, and each part has the rest of one subject.
import ./clicks { Click, Echo, Pace, to_tenths }
import ./dolphin { Dolphin, Steering }
import ./fish { Fish, shoal }
import ./forest { Forest, Seed }
import ./journal { Journal }
import ./leg { Leg, Strength, bump_ms, fish_ms }
import ./rays { Distance, Ray, misses, touches }
import ./sonar { Mark, Sonar }
import ./things { Point, Thing }

part swim/hearing, swim/moving, swim/murk, swim/strength

// She moves in steps of at most this long, so that a slow frame can't carry her through a root.
const step_ms = 25

// Something that makes a sound.
pub type Event = clicked(List<Echo>) | caught | bumped | heartbeat

// A free swim has no `leg`, and no `strength` to run out of.
pub type Swim {
  pub readonly forest: Forest,
  pub readonly leg: Leg?,
  pub readonly strength: Strength?,
  pub readonly dolphin: Dolphin,
  pub readonly fish: List<Fish>,
  pub readonly sonar: Sonar,
  pub readonly journal: Journal,
}
  claim @strength?.full_ms == @leg?.full_ms
  // Nothing that's on the screen or the map, or on its way there, is behind any part of the forest.
  claim every echo in @sonar.awaited() { is_in_plain_view(Mark.of(echo), @forest) }
  claim every mark in @sonar.marks { is_in_plain_view(mark, @forest) }
  claim every _, mark in @journal.marks {
    is_in_plain_view(mark, @forest) and mark.heard_at() <= @sonar.now
  }

pub fn Swim.new(seed: Seed) -> Swim { Swim.through(Forest(seed)) }

pub fn Swim.through(take woods: Forest, leg: Leg? = none) -> Swim {
  // Every try starts at full strength.
  claim result.leg == leg and result.strength?.left_ms == leg?.full_ms and result.sonar.now == 0

  // Nothing that she heard in an earlier swim carries over.
  claim result.sonar.marks.is_empty() and result.sonar.awaited().is_empty()
  claim result.journal.marks.is_empty() and result.journal.trees_heard.is_empty()
  claim every one in result.fish { one.last_heard is none }

  Swim {
    leg,
    strength: leg.map(one => Strength(one)),
    dolphin: Dolphin(forest.start),
    fish: woods.pools.flat_map(pool => shoal(pool)),
    sonar: Sonar(),
    journal: Journal { path: [forest.start] },
    forest: woods,
  }
}

// One frame. A click is only sent at the very end, so that its sound can be started at its
// `sent_at`.
pub fn Swim.advance(edit self, ms: u8, steering: Steering, pace: Pace) -> List<Event> {
  claim identical(@forest, old @forest) and @leg == old @leg

  // The clock: it only stops at the moment that her strength runs out, and so does she.
  spec end = old @sonar.now + ms
  claim @sonar.now == end or (@is_spent() and old @sonar.now <= @sonar.now < end)
  claim if old @is_spent() {
    @is_spent() and @sonar.now == old @sonar.now and identical(@dolphin, old @dolphin)
  }

  // Strength: it pays for the time and the bumps, and her heart beats while it's low.
  claim @has_paid_for(old self, @sonar.now - old @sonar.now)
  claim result.count(event => event is :heartbeat) == if @has_beaten(old self) { 1 } else { 0 }

  // Clicks: she sends one as soon as the last has been heard out, while she has the strength. Each
  // is reported once, with all of its echoes, which are then awaited until they arrive.
  spec is_due = if (old @sonar.click) is some(last) { end >= last.ends_at() } else { true }
  claim result.count(event => event is :clicked(_))
    == if is_due and not @is_spent() { 1 } else { 0 }
  claim @sonar.clicks_sent()
    == old @sonar.clicks_sent() + if is_due and not @is_spent() { 1 } else { 0 }
  claim every event in result {
    if event is :clicked(echoes) { @has_just_sent(pace, echoes) }
  }

  claim if not is_due or @is_spent() {
    @sonar.click == old @sonar.click
      and @sonar.awaited() == (old @sonar).awaited().filter(echo => echo.arrives_at() > @sonar.now)
  }

  // Marks: the new ones are those of the reported echoes that have now arrived.
  claim every mark in @sonar.marks {
    (old @sonar.marks).has(mark) or any echo in (old @sonar).awaited() { mark == Mark.of(echo) }
  }

  claim every echo in (old @sonar).awaited() {
    if echo.arrives_at() <= @sonar.now { @sonar.marks.has(Mark.of(echo)) }
  }

  // The map: a tree counts as heard once its echo has arrived, and every mark is an echo's.
  claim every tree: Thing {
    @journal.trees_heard.has(tree)
      == ((old @journal.trees_heard).has(tree) or any echo in (old @sonar).awaited() {
        echo.source == tree and tree.kind == :trunk and echo.arrives_at() <= @sonar.now
      })
  }

  claim every square, mark in @journal.marks {
    (old @journal.marks).get(square) == mark
      or any echo in (old @sonar).awaited() { mark == Mark.of(echo) }
  }

  // The arrow's fish: she only learns where one was from an echo that has arrived.
  claim every one in @fish {
    (any before in old @fish { before.last_heard == one.last_heard })
      or any echo in (old @sonar).awaited() {
        echo.source.kind == :fish
          and echo.source.center == one.last_heard
          and echo.arrives_at() <= @sonar.now
      }
  }

  seconds = @strength?.seconds()
  var events = List<Event>(), done = 0
  while done < ms and not @is_spent() {
    invariant every event in events { event is :bumped | :caught }

    step = min(min(Int(ms) - done, step_ms), @strength?.left_ms else step_ms)
    events.append(@move(step, steering))
    done += step
  }

  arrived = @sonar.listen(u16(done))
  @journal.note_echoes(arrived)

  // Without these two steps, the claim about the fish takes a long search.
  spec moved_fish = @fish
  prove every one in moved_fish {
    any before in old @fish { before.last_heard == one.last_heard }
  }

  fish.note_echoes(edit @fish, arrived)
  prove every i, one in @fish {
    one.last_heard == moved_fish[i].last_heard or any echo in arrived {
      echo.source.kind == :fish and echo.source.center == one.last_heard
    }
  }

  if @is_spent() { return events }
  if @strength is some(left) and left.is_low() and left.seconds() != seconds {
    events.push(:heartbeat)
  }

  if @sonar.is_ready() {
    spec earlier = events
    events.push(:clicked(@click(pace)))

    // The click is the last event, and the only one that has echoes.
    prove every event in earlier { event is not :clicked(_) }
    prove events[events.size - 1] is :clicked(sent) and @has_just_sent(pace, sent)
    prove every i, event in events {
      if event is :clicked(_) { i == events.size - 1 }
    }
  }

  events
}
