// Parses a line into a request. README.md lists the commands.
import ./home { Address, Area, Home, HomeId, Price, Rooms, Year }
import ./market { Change }
import ./place { Place }
import ./rejection { Rejection }

pub type Request = sign_in(token: Text) | change(Change)

pub fn parse(line: [u8]) -> Request {
  text = line.utf8() else fail Rejection.unknown
  match text.words().list() {
    ["AGENT", token] => :sign_in(token)
    ["LIST", ..] => :change(:list(parse_listing(text)))
    ["PRICE", id, price] => :change(:reprice(parse_id(id), parse_price(price)))
    ["SOLD", id] => :change(:sell(parse_id(id)))
    ["WITHDRAW", id] => :change(:withdraw(parse_id(id)))
    ["AGENT" | "PRICE" | "SOLD" | "WITHDRAW", ..] => fail Rejection.syntax
    else => fail Rejection.unknown
  }
}

// The address comes last, because it may have spaces.
fn parse_listing(line: Str) -> Home {
  (fields, rest) = line.cut_text(" address=")
  address = rest else fail Rejection.syntax
  [_, id, price, area, beds, baths, year, place] = fields.words().list() else fail Rejection.syntax
  Home {
    id: parse_id(id),
    price: parse_price(field("price", price)),
    area: Area.of(parse_number(field("area", area))) else fail Rejection.bad_number,
    beds: Rooms.of(parse_number(field("beds", beds))) else fail Rejection.bad_number,
    baths: Rooms.of(parse_number(field("baths", baths))) else fail Rejection.bad_number,
    year: Year.of(parse_number(field("year", year))) else fail Rejection.bad_number,
    place: parse_place(field("at", place)),
    address: Address.of(address.trim()) else fail Rejection.bad_address,
  }
}

// Returns the value in a word such as "beds=3".
fn field(name: Str, word: Str) -> Text { word.strip_prefix("{name}=") else fail Rejection.syntax }

fn parse_id(word: Str) -> HomeId { HomeId.of(word) else fail Rejection.bad_id }
fn parse_number(word: Str) -> Int { word.parse_digits(10) else fail Rejection.bad_number }
fn parse_price(word: Str) -> Price { Price.of(parse_number(word)) else fail Rejection.bad_number }
fn parse_place(word: Str) -> Place { Place.read(word) else fail Rejection.bad_place }
