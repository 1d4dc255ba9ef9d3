// Lemmas about the seats that bookings and turns share.
part of bookings

// Whether each row has its kept week or its turn's, and none has both.
spec fn is_merged(placements: [Week?], kept: [Week?], turns: [Week?]) -> Bool {
  kept.size == placements.size
    and turns.size == placements.size
    and every row, placed in placements {
      if kept[row] is none {
        placed == turns[row]
      } else {
        placed == kept[row] and turns[row] is none
      }
    }
}

proof fn fills_add(placements: [Week?], kept: [Week?], turns: [Week?]) {
  require is_merged(placements, kept, turns)

  claim every week: Int {
    fill(placements, week) == fill(kept, week) + fill(turns, week)
  }

  if placements.size > 0 {
    last = placements.size - 1
    fills_add(placements[..last], kept[..last], turns[..last])
  }
}

// A turn at the seats that the bookings leave is a turn at all the seats, after the bookings.
// These capacities leave out the held seats, so a week's bookings may exceed them.
proof fn turn_is_earliest(
  capacities: [Seats],
  spare: [Seats],
  placements: [Week?],
  kept: [Week?],
  turns: [Week?],
  row: Int,
  asked: Week,
) {
  require is_merged(placements, kept, turns), 0 <= row < turns.size, spare.size == capacities.size
  require every week, seats in spare { seats == max(capacities[week] - fill(kept, week), 0) }
  require is_earliest(spare, turns[..row], asked, turns[row])

  claim is_earliest(capacities, placements[..row] + kept[row..], asked, turns[row])

  // Above this row, a week's fill is its bookings and its turns together.
  fills_add(placements[..row], kept[..row], turns[..row])
}

// Bookings all stand if each is in its juror's range, and together they fit.
proof fn all_stand(capacities: [Seats], entries: [Entry], booked: [Week?]) {
  require booked.size == entries.size
  require every row, entry in entries {
    entry.booked == booked[row]
      and if entry.booked is some(week) { entry.asked <= week < capacities.size } else { true }
  }

  require every week, capacity in capacities { fill(booked, week) <= capacity }

  claim standing(capacities, entries) == booked

  if entries.size > 0 {
    last = entries.size - 1
    all_stand(capacities, entries[..last], booked[..last])
  }
}
