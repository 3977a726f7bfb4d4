// Why an item that takes another's spot is still in its own home.

part of settling

proof fn stay_at_home(
  spots: [Spot],
  own_spots: [Spot],
  goes_along: [Bool],
  queues: Queues,
  remaining: Listing,
  sides: Sides,
  fates: [Fate],
) {
  require can_put_back(remaining, sides, fates), are_queues(queues, sides, fates)
  require own_spots.size == fates.size, goes_along.size == fates.size, is_within(spots, own_spots)
  require every id, fate in fates {
    if fate is :afresh(source) and not goes_along[id] {
      placing_of(source, remaining, sides).is_in_home(id, own_spots[id])
    }
  }

  require every other: List<Int> {
    if is_within(other, own_spots) and queues.allow(other, goes_along) { is_within(other, spots) }
  }

  claim every id, fate in fates {
    if fate is :afresh(source) and not goes_along[id] {
      placing_of(source, remaining, sides).is_in_home(id, spots[id])
    }
  }

  // If an item belongs after an unmoved one, so do all that it must precede. So the queues allow a
  // spot just after that one for each of them, and none goes earlier than it has to.
  prove every cut, mark in unmoved_marks(sides) {
    every id in 0..fates.size {
      if mark and not goes_along[id] and belongs_after(cut, id, sides, fates) {
        remaining.index(cut) < spots[id]
      }
    }
  } by {
    if mark {
      floors = range_list(0, fates.size).map(other => {
        if not goes_along[other] and belongs_after(cut, other, sides, fates) {
          remaining.index(cut) + 1
        } else {
          0
        }
      })

      prove is_within(floors, own_spots) and queues.allow(floors, goes_along)
    }
  }
}

spec fn belongs_after(cut: Int, id: Int, sides: Sides, fates: [Fate]) -> Bool {
  fates.get(id) is some(:afresh(source)) and sides.list(source).precedes(cut, id)
}

// Spots that follow one list are in its order already, so none of them has to change.
proof fn spots_are_in_order(
  source: Source,
  spots: [Spot],
  goes_along: [Bool],
  queues: Queues,
  remaining: Listing,
  sides: Sides,
  fates: [Fate],
) {
  require can_be_met(fates, sides), are_queues(queues, sides, fates)
  require spots.size == fates.size, goes_along.size == fates.size
  require every id, fate in fates {
    if fate is :afresh(other) {
      other == source and placing_of(source, remaining, sides).is_as_chosen(id, spots[id])
    }
  }

  claim queues.allow(spots, goes_along)

  prove every a in 0..fates.size {
    every b in 0..fates.size {
      if must_precede(a, b, sides, fates) { spots[a] <= spots[b] }
    }
  } by {
    if spots[b] < spots[a] {
      prove placing_of(source, remaining, sides).is_before(remaining.ids[spots[b]], spots[a])
    }
  }
}
