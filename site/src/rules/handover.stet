// A child is handed over on each day that they wake in one home and go to bed in the other.
import ./days { Span }
import ./groups { gather }
import ./pattern { Home }
import ./timeline { Timeline }

// At school, one parent drops off in the morning and `to` collects, so the two needn't meet.
// Children who move together share one handover.
pub data Handover { day: Int, to: Home, is_at_school: Bool, children: List<Text> }

// One child's part in a handover.
pub data Trip { day: Int, to: Home, is_at_school: Bool }

pub spec fn has_trip(handovers: [Handover], name: Text, trip: Trip) -> Bool {
  any it in handovers {
    it.day == trip.day
      and it.to == trip.to
      and it.is_at_school == trip.is_at_school
      and it.children.has(name)
  }
}

pub spec fn arrives(timeline: Timeline, day: Int, to: Home) -> Bool {
  timeline.is_at(to.other(), day - 1) and timeline.is_at(to, day)
}

// Whether the child at `i` makes this trip in `these` timelines, and doesn't in `those`.
pub spec fn is_only_in(these: [Timeline], those: [Timeline], i: Int, trip: Trip) -> Bool {
  0 <= i < these.size
    and arrives(these[i], trip.day, trip.to)
    and these[i].has_school(trip.day) == trip.is_at_school
    and not (i < those.size and arrives(those[i], trip.day, trip.to))
}

pub spec fn are_only_in(
  handovers: [Handover],
  these: [Timeline],
  those: [Timeline],
  period: Span,
) -> Bool {
  (every it in handovers { not it.children.is_empty() }) and every name: Text {
    every trip: Trip {
      has_trip(handovers, name, trip)
        == (period.has(trip.day)
          and any i, child in these { child.name == name and is_only_in(these, those, i, trip) })
    }
  }
}

pub fn arrival(timeline: Timeline, day: Int) -> Home? {
  claim every to: Home { (result == to) == arrives(timeline, day, to) }

  if timeline.home(day) == timeline.home(day - 1) { none } else { timeline.home(day) }
}

// The timelines have to include the night before `period`.
pub fn during(timelines: [Timeline], period: Span) -> List<Handover> {
  claim are_only_in(result, timelines, [], period)

  only_in(timelines, [], period)
}

// The handovers that children have in `these` timelines, and don't have in `those`, which are in
// the same order.
pub fn only_in(these: [Timeline], those: [Timeline], period: Span) -> List<Handover> {
  claim are_only_in(result, these, those, period)

  gather(trips(these, those, period)).map(((trip, children)) => Handover {
    day: trip.day,
    to: trip.to,
    is_at_school: trip.is_at_school,
    children,
  })
}

fn trips(these: [Timeline], those: [Timeline], period: Span) -> List<(Trip, Text)> {
  claim every it in result {
    period.has(it.0.day)
      and any i, child in these { child.name == it.1 and is_only_in(these, those, i, it.0) }
  }

  claim has_trips_before(period.last + 1, result, these, those, period)

  var found = List<(Trip, Text)>()
  for day in period.first..period.last + 1 {
    // Every trip on an earlier day has been found.
    invariant has_trips_before(day, found, these, those, period)

    for i, timeline in these {
      to = arrival(timeline, day) else continue
      if those.get(i) is some(other) and arrival(other, day) == to { continue }
      found.push((Trip { day, to, is_at_school: timeline.at(day).is_school_day }, timeline.name))
    }
  }

  found
}

spec fn has_trips_before(
  end: Int,
  found: [(Trip, Text)],
  these: [Timeline],
  those: [Timeline],
  period: Span,
) -> Bool {
  every i, child in these {
    every trip: Trip {
      if period.first <= trip.day < end and is_only_in(these, those, i, trip) {
        found.has((trip, child.name))
      }
    }
  }
}
