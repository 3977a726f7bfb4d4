// Decides which side goes first, where both sent pieces to one place and the ties favor neither.

import ./agreement { Placer }
import ./pieces { Piece }
import ./chains { Seat, are_seats }
import ./changes { Sides }
import ./landmarks { Gap }

// A gap, and a lean within it. The ties don't order pieces that have the same destination.
pub type Destination = (Gap, Int)

// Finds the destinations where our pieces follow theirs. A piece that went along has no say.
internal fn find_yields(
  sides: Sides,
  placers: [Placer],
  pieces: [Piece],
  seats: [Seat?],
  went_along: [Bool],
) -> Set<Destination> {
  proved require placers.size == sides.base.indexes.size and seats.size == placers.size
  proved require are_seats(pieces, seats) and went_along.size == pieces.size

  var by_us = List<Arrival>(), by_them = List<Arrival>()
  for id, found in seats {
    seat = found else continue
    if went_along[seat.piece] { continue }
    arrival = Arrival {
      destination: (pieces[seat.piece].gap, pieces[seat.piece].lean),
      in_ours: sides.ours.list.indexes[id] else continue,
      in_theirs: sides.theirs.list.indexes[id] else continue,
    }

    if placers[id] == :ours { by_us.push(arrival) } else { by_them.push(arrival) }
  }

  led_by(by_them, by_us)
}

// An item that one side sent to a destination, and its index in each copy.
data Arrival { destination: Destination, in_ours: Size, in_theirs: Size }

// Finds the destinations that have some of each, and where both copies have all the leaders before
// all the followers.
fn led_by(leaders: [Arrival], followers: [Arrival]) -> Set<Destination> {
  claim every destination: Destination {
    result.has(destination)
      == (reaches(leaders, destination)
        and reaches(followers, destination)
        and are_in_order(destination, leaders, followers))
  }

  var ends = Map<Destination, (Size, Size)>()
  for at, leader in leaders {
    invariant are_ends(ends, leaders[..at])

    edit end = ends.get_or_insert(leader.destination, (leader.in_ours, leader.in_theirs))
    end = (max(end.0, leader.in_ours), max(end.1, leader.in_theirs))
  }

  var shared = Set<Destination>(), mixed = Set<Destination>()
  for at, follower in followers {
    invariant every destination: Destination {
      shared.has(destination) == (ends.has(destination) and reaches(followers[..at], destination))
        and mixed.has(destination) != are_in_order(destination, leaders, followers[..at])
    }

    end = ends.get(follower.destination) else continue
    shared.add(follower.destination)
    if follower.in_ours <= end.0 or follower.in_theirs <= end.1 { mixed.add(follower.destination) }
  }

  shared.difference(mixed)
}

// The claims above are written in terms of these definitions, which are never compiled.

spec fn reaches(arrivals: [Arrival], destination: Destination) -> Bool {
  any arrival in arrivals { arrival.destination == destination }
}

spec fn are_in_order(destination: Destination, leaders: [Arrival], followers: [Arrival]) -> Bool {
  every leader in leaders {
    every follower in followers {
      if leader.destination == destination and follower.destination == destination {
        leader.in_ours < follower.in_ours and leader.in_theirs < follower.in_theirs
      }
    }
  }
}

// Whether these are the highest indexes that reach each destination.
spec fn are_ends(ends: Map<Destination, (Size, Size)>, arrivals: [Arrival]) -> Bool {
  (every arrival in arrivals {
    ends.get(arrival.destination) is some(end)
      and arrival.in_ours <= end.0
      and arrival.in_theirs <= end.1
  })
    and every destination, end in ends {
      (any arrival in arrivals {
        arrival.destination == destination and arrival.in_ours == end.0
      })
        and any arrival in arrivals {
          arrival.destination == destination and arrival.in_theirs == end.1
        }
    }
}
