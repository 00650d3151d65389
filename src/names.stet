// The passengers' names. While a name is in use, it means one passenger.
import random { Rng }
import ./passengers { Passenger, Passengers }
import ./regulars { Regulars, Visit }
import ./routes { Seat }
import ./till { Till }

const usual_names = (
  "Ama Kofi Esi Yaw Abena Kwame Efua Kojo Akosua Kwesi Adwoa Kwaku Yaa Fiifi Afia Ekow "
    + "Naa Nii Dede Tetteh Korkor Lamptey Sena Selorm Dzifa Edem Mawusi Elikem Amina Musah Zenab Issah "
    + "Araba Ebo Serwaa Osei Gifty Prosper Mercy Samuel Comfort Bright Vida Isaac Mansa Ato Hawa Fuseini"
).words().map(name => Text(name))

// These are for when all of the usual names are in use. Putting them in that list would change who
// calls on every numbered day.
const spare_names = (
  "Kobina Kwabena Akua Aba Ekua Esther Grace Joseph Daniel Felicia Agnes Janet Eric Frank "
    + "Linda Lydia Martha Moses Peter Rita Ruth Seth Stella Victor Abla Afi Adzo Akpene Delali "
    + "Enyonam Etornam Kafui Kekeli Komla Kossi Senyo Sefako Yayra Adjei Adoley Ayele Ayitey "
    + "Dedei Kai Lamiley Odartey Okailey Tettey Abiba Adisa Asana Azara Fati Habiba Iddrisu "
    + "Memuna Rahim Salifu Seidu Sule Yakubu Adoma Afriyie Agyei Boakye Boateng Gyamfi Konadu "
    + "Nana Opoku Owusu Pokua"
).words().map(name => Text(name))

// `turn` is the position of the usual name that comes next.
pub data Names { turn: Size }

pub fn Names.new(edit rng: Rng) -> Names { Names { turn: rng.below(usual_names.size) } }

// The names come round in turn, skipping those that are in use.
pub fn Names.next_free(
  edit self,
  by_seat: Map<Seat, Passenger>,
  regulars: Regulars,
  till: Till,
) -> Text {
  claim not is_in_use(result, by_seat, regulars, till)

  for _ in usual_names {
    name = usual_names[@turn]
    @turn = (@turn + 1) % usual_names.size
    if not is_in_use(name, by_seat, regulars, till) { return name }
  }

  spare_names.first_where(name => not is_in_use(name, by_seat, regulars, till))
    else panic("there are more names than seats and regulars")
}

fn is_in_use(name: Str, by_seat: Map<Seat, Passenger>, regulars: Regulars, till: Till) -> Bool {
  till.tabs.any((_, tab) => tab.order.name == name)
    or by_seat.any((_, passenger) => passenger.order() is some(order) and order.name == name)
    or regulars.expected.any((_, regular) => regular.name == name)
    or regulars.won_over.any((_, regular) => regular.name == name)
}

// The name of whoever is in the book for this seat, or else is calling from it.
pub spec fn name_at(passengers: Passengers, till: Till, seat: Seat) -> Text? {
  (till.tabs.get(seat)?.order else passengers.order_at(seat))?.name
}

// Each of the places in which a passenger has a name.
pub type Place = seated(Seat) | expected(Visit) | won_over(Visit)

pub spec fn name_in(passengers: Passengers, till: Till, place: Place) -> Text? {
  match place {
    :seated(seat) => name_at(passengers, till, seat)
    :expected(visit) => passengers.regulars.expected.get(visit)?.name
    :won_over(visit) => passengers.regulars.won_over.get(visit)?.name
  }
}

pub spec fn has_distinct_names(passengers: Passengers, till: Till) -> Bool {
  every place: Place {
    every other: Place {
      if other != place and name_in(passengers, till, place) is some(name) {
        name_in(passengers, till, other) != name
      }
    }
  }
}

// The name of the regular who was due at this visit has gone with them, to their seat or to a later
// stop. No other name has moved or appeared.
pub spec fn has_name_followed_regular(
  before: Passengers,
  after: Passengers,
  till: Till,
  visit: Visit,
) -> Bool {
  is_held = before.at(visit.seat) is not none
  every place: Place {
    is_their_new_place = match place {
      :seated(seat) => seat == visit.seat and not is_held and not till.tabs.has(seat)
      :expected(later) => later.seat == visit.seat
        and is_held
        and before.regulars.is_first_free_visit(later, visit.light_number)
      :won_over(_) => false
    }

    came_from = if is_their_new_place { Place.expected(visit) } else { place }
    if name_in(after, till, place) is some(name) {
      place != :expected(visit) and name_in(before, till, came_from) == name
    }
  }
}
