// What a click hears in a forest. The spec functions come first, and say what the claims in
// swim.stet mean by a true echo.
part of swim

// The ray misses the thing, unless that's a leaf or a fish that lies on her brow, where it starts.
spec fn gets_past(ray: Ray, end: Int, thing: Thing) -> Bool {
  misses(ray, end, thing) or (thing.kind is :leaf | :fish and touches(ray, 0, thing))
}

spec fn is_in_plain_view(mark: Mark, woods: Forest) -> Bool {
  every thing in woods.things {
    gets_past(mark.click.ray(mark.bearing), mark.distance, thing)
  }
}

// The claims name the forest and the fish themselves, so that they check `surroundings` too.
spec fn Swim.holds(self, thing: Thing) -> Bool {
  @forest.things.has(thing) or any one in @fish { one.thing() == thing }
}

spec fn Swim.is_open(self, ray: Ray, end: Int) -> Bool {
  (every thing in @forest.things { gets_past(ray, end, thing) })
    and every one in @fish { gets_past(ray, end, one.thing()) }
}

// Each echo is from the first surface on its ray, and every other ray has only open water in reach.
// A click that started inside its source would meet no surface. She can't get into wood or mud.
spec fn Swim.answers(self, click: Click, echoes: [Echo]) -> Bool {
  (every echo in echoes {
    echo.click == click
      and @holds(echo.source)
      and touches(click.ray(echo.bearing), echo.distance, echo.source)
      and @is_open(click.ray(echo.bearing), echo.distance)
      and if echo.source.kind is :leaf | :fish { echo.distance > 0 }
  })
    and every bearing in click.bearings() {
      (any echo in echoes { echo.bearing == bearing })
        or @is_open(click.ray(bearing), click.pace.reach + 1)
    }
}

// She has just clicked, from her brow and the way that her head points, and awaits these echoes.
spec fn Swim.has_just_sent(self, pace: Pace, echoes: [Echo]) -> Bool {
  @sonar.click is some(click)
    and click.sent_at == @sonar.now
    and click.pace == pace
    and click.origin == Point.nearest(@dolphin.brow())
    and click.facing == to_tenths(@dolphin.facing())
    and @sonar.awaited() == echoes
    and @answers(click, echoes)
}

fn Swim.click(edit self, pace: Pace) -> List<Echo> {
  proved require @sonar.is_ready()
  claim @has_just_sent(pace, result)
  claim @sonar.clicks_sent() == old @sonar.clicks_sent() + 1

  fish.note_click(edit @fish)
  brow = Point.nearest(@dolphin.brow())
  things = @surroundings(brow)
  echoes = @sonar.send(pace, brow, to_tenths(@dolphin.facing()), things)
  prove every echo in echoes {
    every thing: Thing {
      touches(echo.click.ray(echo.bearing), 0, thing) == thing.covers(brow)
    }
  }

  prove every echo in echoes { @is_open(echo.click.ray(echo.bearing), echo.distance) }
  prove every echo in echoes { @holds(echo.source) }
  prove every echo in echoes {
    if echo.source.kind is :leaf | :fish { echo.distance > 0 }
  }

  prove @sonar.click is some(click) and every bearing in click.bearings() {
    (any echo in echoes { echo.bearing == bearing })
      or @is_open(click.ray(bearing), click.pace.reach + 1)
  }

  echoes
}

// She brushes aside a leaf or a fish that lies on her brow, which has no surface for a click to
// meet.
fn Swim.surroundings(self, brow: Point) -> List<Thing> {
  claim every thing in result {
    @holds(thing) and not (thing.kind is :leaf | :fish and thing.covers(brow))
  }

  claim every thing in @forest.things {
    result.has(thing) or (thing.kind is :leaf | :fish and thing.covers(brow))
  }

  claim every one in @fish { result.has(one.thing()) or one.thing().covers(brow) }

  things = @forest.things + @fish.map(one => one.thing())
  things.filter(thing => thing.kind.is_solid or not thing.covers(brow))
}
