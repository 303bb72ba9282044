// Why a request was rejected. The client gets "ERR", the case's name and its explanation.
pub table Rejection | explanation: Str {
  unknown           | "there's no such command"
  bad_text          | "a request has to be in UTF-8"
  syntax            | "the command has the wrong words, or has them in the wrong order"
  wrong_port        | "agents and buyers each have a port, and that request is for the other one"
  bad_token         | "no agent has that token"
  try_later         | "this address has tried too many tokens"
  not_agent         | "sign in with AGENT first"
  bad_id            | "an id is 1 to 32 letters, digits and hyphens"
  bad_number        | "a number has to be whole, and in its feature's range"
  bad_place         | "a place is a latitude and a longitude in degrees, as in 47.61,-122.33"
  bad_address       | "an address is 1 to 200 bytes, with no control characters"
  bad_measure       | "a measure is price, area, beds, baths, year or distance(LATITUDE,LONGITUDE)"
  bad_search        | "a search has at most 100 of not:ID, 16 other limits, and 1 to 8 preferences on different measures"
  too_broad         | "too many homes are unbeaten, so add a limit or drop a preference"
  not_subscribed    | "this connection has no subscription"
  too_many          | "the broker has no room for more saved searches"
  bad_key           | "no saved search has that key"
  not_saved         | "this connection follows no saved search"
  bad_event         | "this subscription hasn't been told of that event"
  exists            | "a home with that id is already available"
  missing           | "no available home has that id"
  not_yours         | "another agent listed that home"
  full              | "the broker has no room for more homes"
}

// A client that's speaking another protocol, is on the wrong port or is guessing tokens mustn't
// have its later lines run.
pub fn Rejection.closes_connection(self) -> Bool {
  self is :unknown | :wrong_port | :bad_token | :try_later
}
