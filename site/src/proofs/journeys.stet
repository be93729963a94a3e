part of journeys

proof fn reaches_only_its_route(act: Act, throws: Chart, journey: Journey, hand: Hand) {
  require is_faithful(act, throws, journey) and journey.reaches(hand)

  claim visits(throws, journey.entrance.hand, hand)

  routes.routes_are_unbroken(throws, journey.entrance.hand)
  routes.visits_are_landings(throws, journey.entrance.hand)
}

proof fn reaches_all_its_route(act: Act, full: Chart, throws: Chart, journey: Journey, hand: Hand) {
  require is_juggleable(act, full) and completes(full, throws)
  require act.entering(journey.entrance.hand) is not none and is_faithful(act, throws, journey)
  require visits(throws, journey.entrance.hand, hand)

  claim journey.reaches(hand)

  nothing_is_dropped(act, full, throws, journey)
  routes.routes_are_unbroken(throws, journey.entrance.hand)
  routes.visits_are_landings(throws, journey.entrance.hand)
}
