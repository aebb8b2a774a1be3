// What a throw did, in the order that a game would show it.

pub module

import ./board { Berry }
import ./grid { Cell, Point, TopRow }
import ./ray { BounceCount, Ray, too_many_bounces }
import ./settle { Removal }

pub type Effect = bounced(Point) | stuck(Berry) | matched(Berry) | dropped(Berry)

// The most effects that a throw lists. Only bounces are left out to meet it, since the effects are
// the only record of what became of each berry. So a throw that removes many berries can exceed it.
pub type EffectLimit = Int where it >= 1

pub data Outcome {
  landing: Cell,
  // First come the bounces, and the berry sticks. Then a match spreads outward from that berry, and
  // what's cut off drops, lowest first. Ties are in reading order.
  effects: List<Effect>,
}

// Lists the first of the ray's bounces, and then what became of the berries.
internal fn Outcome.new(
  ray: Ray,
  bounce_count: BounceCount,
  thrown: Berry,
  take removal: Removal,
  top: TopRow,
) -> Outcome {
  require thrown.cell.is_in_range()
  proved require bounce_count <= too_many_bounces
  proved require removal.matched.all(berry => berry.cell.is_in_range())
  claim result.landing == thrown.cell and result.sticks_only(thrown)
  claim result.bounces_only(range_list(0, bounce_count).map(index => ray.bounce(index)))
  claim result.effects.size == bounce_count + 1 + result.matched_count() + result.dropped_count()
  claim result.matched_count() == (old removal).matched.size
  claim result.dropped_count() == (old removal).dropped.size
  claim every berry: Berry {
    result.has_matched(berry) == (old removal).matched.has(berry)
  }

  claim every berry: Berry {
    result.has_dropped(berry) == (old removal).dropped.has(berry)
  }

  var matched = removal.matched
  dropped = removal.dropped

  // On the tallest grids a spacing needs all 64 bits, so the keys start from the lowest Int.
  matched.sort_by_int(
    berry => Int.wrap(grid.squared_spacing(thrown.cell, berry.cell, top) ^ (1 << 63))
  )

  var effects = List<Effect>()
  effects.reserve(bounce_count + 1 + matched.size + dropped.size)
  for index in 0..bounce_count { effects.push(:bounced(ray.bounce(index))) }
  effects.push(:stuck(thrown))
  for berry in matched { effects.push(:matched(berry)) }
  prove effects.all(effect => effect is not :dropped(_))
  for index, berry in dropped {
    invariant every other: Berry { effects.has(:dropped(other)) == dropped[..index].has(other) }

    effects.push(:dropped(berry))
  }

  Outcome { landing: thrown.cell, effects }
}

// Returns how many bounces fit beside the berry that sticks and those it removes, or none if
// there's no limit.
internal fn room_for_bounces(limit: EffectLimit?, removal: Removal) -> BounceCount? {
  max((try limit) - (1 + removal.matched.size + removal.dropped.size), 0)
}

// A match includes the berry that was thrown.
pub fn Outcome.matched_count(self) -> Int { @effects.count(effect => effect is :matched(_)) }

pub fn Outcome.dropped_count(self) -> Int { @effects.count(effect => effect is :dropped(_)) }

// The effects begin with bounces at these points, and have no others.
internal spec fn Outcome.bounces_only(self, points: [Point]) -> Bool {
  points.size <= @effects.size and every index, effect in @effects {
    if effect is :bounced(point) {
      index < points.size and identical(point, points[index])
    } else {
      index >= points.size
    }
  }
}

internal spec fn Outcome.sticks_only(self, berry: Berry) -> Bool {
  @effects.has(:stuck(berry)) and @effects.count(effect => effect is :stuck(_)) == 1
}

internal spec fn Outcome.has_matched(self, berry: Berry) -> Bool { @effects.has(:matched(berry)) }

internal spec fn Outcome.has_dropped(self, berry: Berry) -> Bool { @effects.has(:dropped(berry)) }
