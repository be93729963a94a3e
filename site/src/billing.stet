// Which act is on. A venue and a number are all that it takes to compose the same puzzle again.
import ./act { Act }
import ./venues { Venue }

pub const last_number = 9999

pub type Number = Int where 1 <= it <= last_number

// The programme lists this many acts for each venue. The higher numbers are encores.
pub const listed_acts = 5

pub data Billing { venue: Venue, number: Number }

pub const opening = Billing { venue: :street, number: 1 }

pub fn programme() -> List<Billing> {
  Venue.all.flat_map(venue => List.filled_by(listed_acts, i => Billing { venue, number: i + 1 }))
}

// Such as "hall-3", for addresses and saved games.
pub fn Billing.id(self) -> Text { "{@venue.name}-{@number}" }

pub fn parse(id: Str) -> Billing? {
  (name, some(digits)) = id.cut('-') else return none
  Billing { venue: try Venue.from_name(name), number: try Number.of(try digits.to_int()) }
}

// The programme runs through the venues in order, and encores stay where they are.
pub fn Billing.next(self) -> Billing {
  if @number == listed_acts and Venue.all.get(Int(@venue) + 1) is some(venue) {
    return Billing { venue, number: 1 }
  }

  Billing { venue: @venue, number: Number.of(@number + 1) else listed_acts + 1 }
}

// An act is named for the first thing that the audience throws.
pub fn Billing.title(self, act: Act) -> Text {
  star = act.entrances().first_where(entrance => entrance.is_tossed)?.prop.title else "Act"
  match (@number + 2 * Int(@venue)) % 7 {
    1 => "The Uninvited {star}"
    2 => "Mind the {star}!"
    3 => "Whose {star} Is This?"
    4 => "The {star} Affair"
    5 => "Here Comes the {star}"
    6 => "Flight of the {star}"
    else => "One {star} Too Many"
  }
}
