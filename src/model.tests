// Generated railways, and a plain model of their trains that calls none of the program's code.
import random

pub const station_count = 7

// Lengths and scripts vary, so that some labels are much wider than their neighbors.
pub const first_names: List<Text> = [
  "Y", "京都", "Llanfairpwllgwyngyllgogerychwyrndrobwll", "Tŷ Glas", "Щукино", "WWW", "Pen",
]

pub const second_names: List<Text> = [
  "A station with a long second name",
  "Kyōto",
  "PG",
  "Blue House & <Co>",
  "Shchukino",
  "iii",
  "Pen",
]

pub const service_codes: List<Text> = ["X", "S1", "RE70", "L", "M", "N"]

pub fn service_names(service: Int) -> List<Text> {
  ["Trên {"Cyflym ".repeat(service % 3)}{service}", "Train {service}"]
}

// The first colors of the palette, and the ones that the services have if the file gives any. No
// two are alike, so the palette never has to pass one over. That's modeled in palette.tests.
const palette: List<Text> = ["#d7263d", "#1668b8", "#1a8a4a", "#ee8a00", "#7b3fa0", "#00929f"]
const own_colors: List<Text> = ["#000000", "#ffd400", "#A0D8F0", "#003366", "#e000e0", "#808080"]

pub fn color_of(plans: [Plan], service: Int) -> Text {
  if plans[service].has_color { own_colors[service] } else { palette[service] }
}

// The poster's own words. Some translations are much longer than the English, in either language.
pub table Phrase | english: Str                | translation: Str {
  title          | "Trains from here"          | "Trenau sy'n gadael yr orsaf hon heddiw | Trains"
  no_trains      | "No trains leave from here" | "Dim | No trains at all leave this station"
  stops          | "Train stops"               | "Yn galw | Stops & waits"
  passes         | "Train doesn't stop"        | "Nid yw'r trên yn galw yn yr orsaf hon | Passes"
  change_here    | "Change here"               | "乗り換え | <Change> for another train here"
  change_at      | `Change at {station}`       | `{station}で乗換 | {station}: leave at {station}`
  no_direct      | "No direct train"           | "Dim trên | There's no direct train from here"
  direct         | "Direct train"              | "Trên uniongyrchol o'r orsaf hon | Through train"
  other_stations | "Other stations"            | "Eraill | Other stations that can be reached from here by changing trains"
}

// The phrases that the file gives.
pub data Wording { given: List<Phrase> }

pub fn Wording.say(self, phrase: Phrase) -> List<Text> {
  if @given.has(phrase) {
    return phrase.translation.split('|').map(words => "{words.trim()}")
  }

  [phrase.english]
}

pub fn Wording.change_at(self, station: Int) -> List<Text> {
  first = first_names[station]
  second = second_names[station]
  if not @given.has(:change_at) { return ["Change at {first}", second] }

  ["{first}で乗換", "{second}: leave at {second}"]
}

// Each bit of the seed is for one phrase.
pub fn wording_of(seed: Int) -> Wording {
  Wording { given: Phrase.all.filter(phrase => ((seed >> Int(phrase)) & 1) == 1) }
}

// Most moves go to the next station, so that services often share a trunk before they part.
pub table Move | distance: Int {
  next         | 1
  next_again   | 1
  jump         | 2
  back         | -1
}

pub data Step { move: Move, is_stop: Bool }

pub data Plan { start: Start, steps: Steps, is_one_way: Bool, is_circular: Bool, has_color: Bool }

type Start = Int where 0 <= it < station_count
type Steps = List<Step> where 1 <= it.size <= 8
pub type Plans = List<Plan> where it.size <= 6

// Generated railways tend to be small, so these have all six services, starting close together.
pub fn busy_plans(seed: u64) -> List<Plan> {
  var rng = random.new(seed), plans = List<Plan>()
  for _ in service_codes {
    var steps = List<Step>()
    for _ in 0..2 + rng.below(7) {
      steps.push(Step { move: Move.all[rng.below(Move.all.size)], is_stop: rng.below(2) == 0 })
    }

    plans.push(Plan {
      start: rng.below(3),
      steps,
      is_one_way: rng.below(3) == 0,
      is_circular: rng.below(5) == 0,
      has_color: rng.below(3) == 0,
    })
  }

  plans
}

// On a busy railway nearly all stations are joined, so few can go unlisted. These trains run around
// a ring that has one short cut, and stop seldom.
pub fn ring_plans(seed: u64) -> List<Plan> {
  var rng = random.new(seed), plans = busy_plans(seed)
  junction = rng.below(station_count)
  for edit plan in plans {
    var station: Int = plan.start, steps = List<Step>()
    for step in plan.steps {
      move = if step.move == :jump and station != junction { Move.next } else { step.move }
      station = (station + move.distance).floor_mod(station_count)
      steps.push(Step { move, is_stop: rng.below(3) == 0 })
    }

    plan.steps = steps
  }

  plans
}

// These trains go a short way each, so that journeys often need several changes, and often tie.
pub fn short_plans(seed: u64) -> List<Plan> {
  var plans = busy_plans(seed)
  for at, edit plan in plans {
    plan.start = at
    plan.steps = plan.steps.first_items(2).map(step => {
      Step { ..step, move: if step.move == :back { :next } else { step.move } }
    })

    plan.is_circular = false
  }

  plans
}

test "most ring railways leave out several stations" {
  expect List.filled_by(40, seed => ring_plans(u64(seed))).count(plans => {
    plans.sum(plan => plan.calls().size - plan.listed(plans).size) >= 3
  }) > 20
}

test "many short railways have a journey with three changes" {
  expect List.filled_by(40, seed => short_plans(u64(seed))).count(plans => {
    List
      .filled_by(station_count, from => best_journeys(plans, from, 3))
      .any(best => best.any(journeys => journeys.any(legs => legs.size == 4)))
  }) > 10
}

// A station, and whether the train stops there.
pub type Call = (Int, Bool)

fn Plan.calls(self) -> List<Call> {
  var calls: List<Call> = [(@start, true)], station: Int = @start
  for step in @steps {
    station = (station + step.move.distance).floor_mod(station_count)
    calls.push((station, step.is_stop))
  }

  if @is_circular and station != @start { calls.push((@start, true)) }
  calls[calls.size - 1].1 = true
  calls
}

fn are_joined(plans: [Plan], a: Int, b: Int) -> Bool {
  plans.any(plan => {
    stations = plan.calls().map(call => call.0)
    List
      .filled_by(stations.size - 1, at => (stations[at], stations[at + 1]))
      .any(track => track == (a, b) or track == (b, a))
  })
}

// Whether no other way along the tracks joins the two ends past as few stations.
fn is_only_shortest(plans: [Plan], way: [Int]) -> Bool {
  var walks: List<List<Int>> = [[way[0]]], arrivals = 0
  for _ in 0..way.size {
    arrivals += walks.count(walk => walk.last() == way.last())
    if arrivals > 0 { return arrivals == 1 and walks.has(copy way) }

    for walk in replace(edit walks, []) {
      for next in 0..station_count {
        if are_joined(plans, walk[walk.size - 1], next) { walks.push(walk + [next]) }
      }
    }
  }

  panic("{way} isn't along the tracks")
}

// What the file lists for a service. A station that it passes is left for the program to find
// wherever the tracks settle the way.
fn Plan.listed(self, plans: [Plan]) -> List<Call> {
  calls = @calls()
  var listed = List<Call>(), latest = 0
  for at, call in calls {
    if call.1 or not is_only_shortest(plans, calls[latest..at + 2].map(each_call => each_call.0)) {
      listed.push(call)
      latest = at
    }
  }

  listed
}

test "a passed station is listed only if the train doesn't take the one shortest way" {
  through = Step { move: :next, is_stop: false }
  express = Plan {
    start: 0,
    steps: [through, through, through],
    is_one_way: false,
    is_circular: false,
    has_color: false,
  }

  short_cut = Plan { ..express, steps: [Step { move: :jump, is_stop: true }] }
  expect express.listed([express]) == [(0, true), (3, true)]
  expect express.listed([express, short_cut]) == [(0, true), (1, false), (3, true)]
}

// The destinations that the file chooses. With none, it has no such line.
pub type Chosen = List<Start>

// The tracks are wherever some service runs.
pub fn network_text(plans: [Plan], wording: Wording, chosen: [Int]) -> Text {
  var text = ""
  for phrase in Set.of(wording.given) {
    text.add("phrase {phrase.name.replace("_", "-")} {phrase.translation}\n")
  }

  for at in 0..station_count {
    text.add("station {at} {first_names[at]} | {second_names[at]}\n")
  }

  for line in chosen.chunks(3) {
    text.add("destinations {line.map(at => "{at}").join(" ")}\n")
  }

  for at, plan in plans {
    stops = plan.listed(plans)
      .map(((station, is_stop)) => if is_stop { "{station}" } else { "({station})" })
    text.add("track {plan.calls().map(call => "{call.0}").join(" ")}\n")
    text.add("service {service_codes[at]} {service_names(at).join(" | ")}\n")
    text.add("stops {stops.join(" ")}\n")
    if plan.is_one_way { text.add("one-way\n") }
    if plan.is_circular { text.add("circular\n") }
    if plan.has_color { text.add("color {own_colors[at]}\n") }
  }

  text
}

// What a traveler passes on each of a service's trains, from getting on at `origin` to the last
// stop before the train ends or is back.
pub fn Plan.trips_from(self, origin: Int) -> List<List<Call>> {
  directions: List<List<Call>> = if @is_one_way {
    [@calls()]
  } else {
    [@calls(), @calls().reversed()]
  }

  var trips = List<List<Call>>()
  for calls in directions {
    for at, call in calls {
      if call != (origin, true) { continue }
      ahead = if @is_circular { calls[at + 1..] + calls[1..at + 1] } else { copy calls[at + 1..] }
      var trip = copy ahead[..ahead.find((origin, true)) else ahead.size]
      while trip.last() is some((_, false)) { _ = trip.pop() }
      if not trip.is_empty() { trips.push(trip) }
    }
  }

  trips
}

pub fn Plan.carries(self, from: Int, to: Int) -> Bool {
  @trips_from(from).any(trip => trip.has((to, true)))
}

// The fewest stations, and then the fewest stops, in which a service gets from one to another.
fn Plan.effort(self, from: Int, to: Int) -> (Int, Int)? {
  @trips_from(from)
    .filter_map(trip => {
      length = 1 + try trip.find((to, true))
      (length, Int(trip[..length].count(call => call.1)))
    })
    .min()
}

// A service, and the station where the traveler leaves it.
pub data Leg { service: Int, end: Int }

// The effort is the stations and stops of all the legs together.
data Journey { legs: List<Leg>, effort: (Int, Int) }

// Tries every journey of one train, then of two and so on. For each station, it keeps those that
// tie for the best.
pub fn best_journeys(plans: [Plan], from: Int, max_changes: Int) -> List<List<List<Leg>>> {
  var best = List.filled(station_count, List<List<Leg>>())
  var journeys: List<Journey> = [Journey { legs: [], effort: (0, 0) }]
  efforts = List.filled_by(station_count, start => {
    plans.map(plan => List.filled_by(station_count, end => plan.effort(start, end)))
  })

  for _ in 0..=max_changes {
    // Once a station has been reached, it would only add changes to go there again.
    unreached =
      List.filled_by(station_count, at => Int(at)).filter(at => at != from and best[at].is_empty())
    for journey in replace(edit journeys, []) {
      start = journey.legs.last()?.end else from
      for service in 0..plans.size {
        for end in unreached {
          (stations, stops) = efforts[start][service][end] else continue
          effort = (journey.effort.0 + stations, journey.effort.1 + stops)
          journeys.push(Journey { legs: journey.legs + [Leg { service, end }], effort })
        }
      }
    }

    for end in unreached {
      arriving = journeys.filter(journey => journey.legs.last()?.end == end)
      least = arriving.map(journey => journey.effort).min()
      best[end] = arriving.filter(journey => journey.effort == least).map(journey => journey.legs)
    }
  }

  best
}
