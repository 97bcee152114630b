// Proves that a pilot can't read the hidden map. Each function plays the same step in two weathers,
// whose columns may be anywhere, and the pilot ends up the same in both, outbox and all. Nothing
// calls them.
part of pilot

// A reply depends only on the wind and the clouds.
pub fn replies_show_no_map(
  pilot: Pilot,
  request: Command,
  weather: Weather,
  other: Weather,
  traffic: [Sighting],
  boards: Boards,
) -> ProofOnly<Bool> {
  claim result

  var one = copy pilot, two = copy pilot
  one.obey(request, weather, traffic, boards)
  two.obey(request, other, traffic, boards)
  proof_only(not weather.looks_like(other) or identical(one, two))
}

// A tick of flight, and the news of it, depend only on the air in a turn around the glider.
pub fn ticks_show_no_map(pilot: Pilot, weather: Weather, other: Weather) -> ProofOnly<Bool> {
  claim result

  proof same_air_is_felt(pilot, weather, other)
  var one = copy pilot, two = copy pilot
  news = one.advance(weather)
  other_news = two.advance(other)
  proof_only(
    not pilot.feels_no_difference(weather, other) or (identical(one, two) and news == other_news)
  )
}

// So do the climb reading and the briefing.
pub fn briefings_show_no_map(
  pilot: Pilot,
  weather: Weather,
  other: Weather,
  traffic: [Sighting],
) -> ProofOnly<Bool> {
  claim result

  proof same_air_is_felt(pilot, weather, other)
  var one = copy pilot, two = copy pilot
  one.brief(weather, traffic)
  two.brief(other, traffic)
  proof_only(not pilot.feels_no_difference(weather, other) or identical(one, two))
}

spec fn Pilot.feels_no_difference(self, weather: Weather, other: Weather) -> Bool {
  flight = @flight else return true
  weather.feels_like(other, flight.glider.position, flight.glider.altitude)
}

proof fn same_air_is_felt(pilot: Pilot, weather: Weather, other: Weather) {
  claim if pilot.feels_no_difference(weather, other)
      and pilot.air_felt(weather) returns felt
      and pilot.air_felt(other) returns other_felt {
    felt == other_felt
  }

  if pilot.feels_no_difference(weather, other) and pilot.flight is some(flight) {
    only_a_turn_is_felt(weather, other, flight.glider.position, flight.glider.altitude)
  }
}
