// A home, as its agent describes it. The ranges are checked once, where a home is read from a
// request or from the disk.
import ./place { Place }

pub type HomeId = Text where is_id(it)
pub type Address = Text where is_address(it)
pub type Price = Int where 1 <= it <= 2_000_000_000
pub type Area = Int where 1 <= it <= 1_000_000
pub type Rooms = Int where 0 <= it <= 1_000
pub type Year = Int where 1 <= it <= 9_999

pub data Home {
  id: HomeId,
  price: Price,
  area: Area,
  beds: Rooms,
  baths: Rooms,
  year: Year,
  place: Place,
  address: Address,
}

fn is_id(text: Str) -> Bool {
  1 <= text.size <= 32 and text.bytes.all(c => c.is_letter() or c.is_digit() or c == '-')
}

// Buyers are sent the address, and with a control character it could pass for another line.
fn is_address(text: Str) -> Bool {
  text.size <= 200 and not text.is_blank() and not text.chars.any(c => c.is_unsafe_to_print())
}
