// Parses a line into a request. README.md lists the commands.
import ./home { Address, Area, Home, HomeId, Price, Rooms, Year }
import ./market { Change, EventNumber }
import ./place { Place }
import ./rejection { Rejection }
import ./search { Amount, Direction, Feature, Limit, Measure, Preference, Search }
import ./search_key { KeyHash }

pub const max_line_size = 4_096

pub type Request =
  | sign_in(token: Text)
  | change(Change)
  | subscribe(Search)
  | show
  | unsubscribe
  | save(Search)
  | resume(KeyHash)
  | seen(EventNumber)
  | forget(KeyHash)

// The word that a request begins with.
table Command | word: Str {
  agent       | "AGENT"
  list        | "LIST"
  price       | "PRICE"
  sold        | "SOLD"
  withdraw    | "WITHDRAW"
  subscribe   | "SUBSCRIBE"
  show        | "SHOW"
  unsubscribe | "UNSUBSCRIBE"
  save        | "SAVE"
  resume      | "RESUME"
  seen        | "SEEN"
  forget      | "FORGET"
}

// The command is found first, so that only a line with a known one can get `bad_text`.
pub fn parse(line: [u8]) -> Request {
  first = line.words().first() else fail Rejection.unknown
  command = Command.all.first_where(it => it.word == first) else fail Rejection.unknown
  text = line.utf8() else fail Rejection.bad_text
  words = text.words().list()
  arguments = words[1..]
  match command {
    :agent => :sign_in(only_word(arguments))
    :list => :change(:list(parse_listing(text)))
    :price => {
      [id, price] = arguments else fail Rejection.syntax
      :change(:reprice(parse_id(id), parse_price(price)))
    }
    :sold => :change(:sell(parse_id(only_word(arguments))))
    :withdraw => :change(:withdraw(parse_id(only_word(arguments))))
    :subscribe => :subscribe(parse_search(arguments))
    :show => if arguments.is_empty() { :show } else { fail Rejection.syntax }
    :unsubscribe => if arguments.is_empty() { :unsubscribe } else { fail Rejection.syntax }
    :save => :save(parse_search(arguments))
    :resume => :resume(parse_key(only_word(arguments)))
    :seen => :seen(parse_number(only_word(arguments)))
    :forget => :forget(parse_key(only_word(arguments)))
  }
}

fn only_word(arguments: [Str]) -> Str {
  [word] = arguments else fail Rejection.syntax
  word
}

// The address comes last, because it may have spaces.
fn parse_listing(line: Str) -> Home {
  (fields, rest) = line.cut_text(" address=")
  address = rest else fail Rejection.syntax
  [_, id, price, area, beds, baths, year, place] = fields.words().list() else fail Rejection.syntax
  Home {
    id: parse_id(id),
    price: parse_price(field("price", price)),
    area: Area.of(parse_number(field("area", area))) else fail Rejection.bad_number,
    beds: Rooms.of(parse_number(field("beds", beds))) else fail Rejection.bad_number,
    baths: Rooms.of(parse_number(field("baths", baths))) else fail Rejection.bad_number,
    year: Year.of(parse_number(field("year", year))) else fail Rejection.bad_number,
    place: parse_place(field("at", place)),
    address: Address.of(address.trim()) else fail Rejection.bad_address,
  }
}

// Returns the value in a word such as "beds=3".
fn field(name: Str, word: Str) -> Text { word.strip_prefix("{name}=") else fail Rejection.syntax }

// Each term is a limit, such as "beds>=3" or "not:elm", or a preference, such as "min:price".
fn parse_search(terms: [Str]) -> Search {
  var limits = List<Limit>(), preferences = List<Preference>(), ruled_out = List<HomeId>()
  for term in terms {
    if term.strip_prefix("not:") is some(id) {
      ruled_out.push(parse_id(id))
    } else if term.cut_text(">=") is (measure, some(amount)) {
      limits.push(:at_least(parse_measure(measure), parse_amount(amount)))
    } else if term.cut_text("<=") is (measure, some(amount)) {
      limits.push(:at_most(parse_measure(measure), parse_amount(amount)))
    } else {
      preference = parse_preference(term)
      if preferences.any(it => it.measure == preference.measure) { fail Rejection.bad_search }
      preferences.push(preference)
    }
  }

  Search.of(limits, preferences, ruled_out) else fail Rejection.bad_search
}

fn parse_preference(term: Str) -> Preference {
  (direction, measure) = term.cut(':')
  Preference {
    direction: Direction.from_name(direction) else fail Rejection.syntax,
    measure: parse_measure(measure else fail Rejection.syntax),
  }
}

fn parse_measure(word: Str) -> Measure {
  if Feature.from_name(word) is some(feature) { return :feature(feature) }
  place = word.strip_prefix("distance(")?.strip_suffix(")") else fail Rejection.bad_measure
  :distance(parse_place(place))
}

fn parse_amount(word: Str) -> Amount {
  Amount.of(parse_number(word)) else fail Rejection.bad_number
}

fn parse_key(word: Str) -> KeyHash {
  if not search_key.is_well_formed(word) { fail Rejection.bad_key }
  search_key.hash(word)
}

fn parse_id(word: Str) -> HomeId { HomeId.of(word) else fail Rejection.bad_id }
fn parse_number(word: Str) -> Int { word.parse_digits(10) else fail Rejection.bad_number }
fn parse_price(word: Str) -> Price { Price.of(parse_number(word)) else fail Rejection.bad_number }
fn parse_place(word: Str) -> Place { Place.read(word) else fail Rejection.bad_place }
