// What a poster has to say. `Poster.new` claims each of these rules. The numbers are those in
// NOTES.md.
part of poster

// Rule 2. Each lane is a train from here, and has the badge of that train's service.
spec fn lanes_are_trains(poster: Poster, railway: Network, runs: [Run], origin: StationId) -> Bool {
  poster.badges.size == poster.strip.lanes.size and every at, lane in poster.strip.lanes {
    is_true_lane(poster.strip.places, lane, runs, origin)
      and poster.badges[at].service == runs[lane.ride.run].service
      and is_true_badge(poster.badges[at], railway)
  }
}

// Rule 1. A service has a dot at a station just if it takes a traveler there.
spec fn dots_are_true(poster: Poster, railway: Network, origin: StationId) -> Bool {
  every id, service in railway.services {
    every station: StationId {
      if station != origin {
        shows_stop(poster, id, station) == carries(service, origin, station)
      }
    }
  }
}

// Rule 5, as far as it comes before the drawing. Each station has its own names.
spec fn names_are_true(poster: Poster, railway: Network, origin: StationId) -> Bool {
  railway.stations.get(Int(origin))?.names == poster.origin
    and poster.labels.size == poster.strip.places.size
    and every at, place in poster.strip.places {
      railway.stations.get(Int(place.station))?.names == poster.labels[at].names
    }
}

// Rule 6. Every station but this one has either a dot or a note, and never both. This one has no
// note.
spec fn has_dot_or_note(poster: Poster, origin: StationId) -> Bool {
  every at, place in poster.strip.places {
    poster.labels.get(at) is some(label)
      and (label.note is none) == (is_dotted(poster.strip, at) or place.station == origin)
  }
}

// Rules 3, 4 and 7. Each note gives good advice, and a station with none has a direct train.
spec fn notes_are_good(
  poster: Poster,
  railway: Network,
  origin: StationId,
  changes: MaxChanges?,
) -> Bool {
  every at, place in poster.strip.places {
    poster.labels.get(at) is some(label) and match label.note {
      some(note) =>
        is_good_advice(note.journey, railway, origin, place.station, allowed_changes(changes))
      none => place.station == origin or has_direct_train(railway, origin, place.station)
    }
  }
}

// A traveler who is pointed to a direct train can find it: a line with that badge has the station's
// dot.
spec fn direct_trains_are_shown(poster: Poster) -> Bool {
  every at, place in poster.strip.places {
    if poster.labels.get(at)?.note is some(Note { journey: :direct(badges), .. }) {
      every badge in badges { shows_stop(poster, Int(badge.service), place.station) }
    }
  }
}

// A traveler who is told to change can find the first change: it's a dot on the first train's line.
// Just those stations are highlighted.
spec fn first_changes_are_shown(poster: Poster) -> Bool {
  are_shown = every label in all_labels(poster) {
    if label.legs().first() is some(leg) {
      shows_stop(poster, Int(leg.badge.service), leg.end) and poster.interchanges.has(leg.end)
    }
  }

  are_shown and every station in poster.interchanges {
    any label in all_labels(poster) { label.legs().first()?.end == station }
  }
}

// Rule 8. With --changes, the list has just the other destinations in reach that aren't on the
// strip, once each. Without it, the list is empty.
spec fn list_is_exact(
  poster: Poster,
  railway: Network,
  origin: StationId,
  changes: MaxChanges?,
) -> Bool {
  every station: StationId {
    belongs = changes is some(max_changes)
      and railway.destinations.has(station)
      and station != origin
      and not is_on_strip(poster.strip, station)
      and is_within_reach(railway, origin, station, max_changes)

    poster.others.stations.has(station) == belongs and poster.others.stations.count_of(station) <= 1
  }
}

// No entry of the list has a direct train, since that would be on the strip.
spec fn list_needs_changes(poster: Poster, railway: Network, origin: StationId) -> Bool {
  every station in poster.others.stations { not has_direct_train(railway, origin, station) }
}

// The key explains every badge, and no other service. A direct train's is one of the lines'.
spec fn key_is_exact(poster: Poster, railway: Network) -> Bool {
  every id: ServiceId {
    explains(poster.key, railway, id) == has_badge(poster.badges, all_labels(poster), id)
  }
}

// How many changes README.md allows a journey. It's apart from the code's default, which it checks.
spec fn allowed_changes(changes: MaxChanges?) -> MaxChanges { changes else 1 }

// Whether a lane with this service's badge has a dot at a station.
spec fn shows_stop(poster: Poster, service: Int, station: StationId) -> Bool {
  any at, lane in poster.strip.lanes {
    poster.badges.get(at) is some(badge)
      and Int(badge.service) == service
      and has_dot_at(poster.strip.places, lane, station)
  }
}

spec fn all_labels(poster: Poster) -> [Label] { poster.labels + poster.others.labels }

// Whether a service is on a lane, or is one of the trains of a journey with changes.
spec fn has_badge(lanes: [Badge], labels: [Label], id: ServiceId) -> Bool {
  is_on_lane = any badge in lanes { badge.service == id }
  is_on_lane or any label in labels {
    any leg in label.legs() { leg.badge.service == id }
  }
}
