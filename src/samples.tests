// Homes for the tests. They differ only in price and area.
import ./home { Area, Home, HomeId, Price }
import ./place { Place }

pub fn home(id: HomeId, price: Price, area: Area) -> Home {
  place = Place { latitude: 47.6, longitude: -122.3 }
  Home { id, price, area, beds: 3, baths: 2, year: 1990, place, address: "1 Elm St" }
}

// The same home, as the protocol writes it.
pub fn described(id: Str, price: Int, area: Int) -> Text {
  "{id} price={price} area={area} beds=3 baths=2 year=1990 at=47.6,-122.3 address=1 Elm St"
}
