// Invented names, places and phrases. Each text has a number. Past its topic's variety, the texts
// come around again with a 2, a 3 and so on, so a unique column never runs out.
//
// Changing a list changes the rows that existing seeds give.

pub type Topic =
  | first_name
  | last_name
  | full_name
  | username
  | email
  | company
  | product
  | street
  | city
  | country
  | sentence

fn list(words: Str) -> List<Text> { words.split_in(ascii_set(",\n")).map(word => word.trim()) }

const first_names = list("""
  Ada, Aisha, Alex, Amara, Ana, Anders, Arjun, Ben, Bianca, Carlos, Chen, Chloe, Daniel, Dara
  David, Diego, Elena, Eli, Emma, Erik, Farah, Felix, Freya, Gabriel, Grace, Hana, Hassan, Henry
  Ines, Isaac, Ivan, Jade, James, Jonas, Julia, Kai, Kenji, Kofi, Laura, Leila, Leo, Liam, Lucia
  Marco, Maria, Maya, Mei, Mina, Nadia, Nina, Noah, Olga, Omar, Oscar, Paula, Priya, Rafael, Ravi
  Rosa, Ruth, Sam, Sara, Sofia, Tariq, Theo, Tomas, Vera, Victor, Wei, Yara, Yusuf, Zoe
  """)

const last_names = list("""
  Abbott, Adeyemi, Ahmed, Alvarez, Andersen, Baker, Banerjee, Becker, Bennett, Berg, Brooks
  Campbell, Carter, Castillo, Clarke, Cohen, Costa, Demir, Diaz, Dubois, Edwards, Evans, Fischer
  Foster, Garcia, Gray, Gupta, Haddad, Hansen, Hayes, Hughes, Ito, Ivanov, Jensen, Johnson, Kaplan
  Khan, Kim, Kowalski, Larsen, Lee, Lopez, Martin, Mensah, Meyer, Moreau, Morgan, Murphy, Nakamura
  Nguyen, Novak, O'Brien, Okafor, Ortiz, Park, Patel, Petrov, Reed, Reyes, Rossi, Santos, Sato
  Schmidt, Shah, Silva, Singh, Sullivan, Tanaka, Torres, Turner, Walker, Wang, Weber, Young, Zhang
  """)

// These are reserved for examples, so mail that's sent by mistake reaches nobody.
const domains = list("example.com, example.org, example.net")

const landmarks = list("""
  Alder, Ash, Bay, Birch, Bridge, Brook, Cedar, Clover, Elm, Fair, Fern, Fox, Glen, Green, Hazel
  High, Iron, Lake, Maple, Mill, North, Oak, Pine, Red, River, Rose, Silver, Spring, Stone, Willow
  """)

const town_endings =
  list("bury, dale, field, ford, gate, haven, mont, port, stead, ton, view, wood")

const street_endings = list("Avenue, Close, Drive, Lane, Road, Square, Street, Way")
const house_count = 240

const trades = list("""
  Analytics, Bakery, Books, Consulting, Design, Energy, Farms, Foods, Freight, Health, Labs, Media
  Motors, Software, Supply, Textiles
  """)

const legal_forms = list("Co., Group, Inc., LLC, Ltd")

const countries = list("""
  Argentina, Australia, Brazil, Canada, Chile, Denmark, Egypt, France, Germany, Ghana, India
  Indonesia, Ireland, Italy, Japan, Kenya, Mexico, Netherlands, New Zealand, Nigeria, Norway, Poland
  Portugal, South Africa, South Korea, Spain, Sweden, United Kingdom, United States, Vietnam
  """)

const styles = list("""
  Classic, Compact, Deluxe, Everyday, Folding, Handmade, Large, Light, Modern, Rustic, Slim, Vintage
  """)

const materials = list("Aluminum, Bamboo, Brass, Ceramic, Copper, Cork, Glass, Oak, Steel, Walnut")

const goods = list("""
  Basket, Bench, Bookend, Bottle, Bowl, Clock, Coaster, Desk, Frame, Jar, Lamp, Mirror, Mug, Planter
  Rack, Shelf, Stool, Table, Tray, Vase
  """)

const subjects = list("""
  The customer, Our team, The supplier, A colleague, The manager, The front desk, Support
  The warehouse, A reviewer, The owner
  """)

const verbs = list("""
  approved, asked about, checked, confirmed, corrected, discussed, forwarded, questioned, signed off
  updated
  """)

const objects = list("""
  the address, the delivery date, the estimate, the first draft, the invoice, the last order
  the new price, the paperwork, the request, the schedule
  """)

const occasions = list("""
  after lunch, by phone, in person, in writing, last week, on Monday, this morning, twice
  without delay, yesterday
  """)

pub const person_count = first_names.size * last_names.size

// How many different texts the topic has.
pub table variety(topic: Topic) -> Int {
  :first_name                       => first_names.size
  :last_name                        => last_names.size
  :full_name or :username or :email => person_count
  :company                          => landmarks.size * trades.size * legal_forms.size
  :product                          => styles.size * materials.size * goods.size
  :street                           => landmarks.size * street_endings.size * house_count
  :city                             => landmarks.size * town_endings.size
  :country                          => countries.size
  :sentence                         => subjects.size * verbs.size * objects.size * occasions.size
}

// The number of this person's text, or none if the topic isn't about people. Namesakes have their
// own emails and usernames, but their full names only differ if they have to.
pub table of_person(topic: Topic, person: Size, is_unique: Bool) -> Int? {
  :first_name                       | _ | _     => person % first_names.size
  :last_name                        | _ | _     => person % person_count / first_names.size
  :full_name                        | _ | false => person % person_count
  :full_name or :username or :email | _ | _     => person
  _                                 | _ | _     => none
}

// Whether different people can always be given different texts.
pub fn tells_people_apart(topic: Topic) -> Bool { topic is :full_name | :username | :email }

pub fn text(topic: Topic, number: Size) -> Text {
  first_text = first_round_text(topic, number % variety(topic))
  round = number / variety(topic) + 1
  if round == 1 { return first_text }
  if topic is :email { return first_text.replace("@", "{round}@") }
  if topic is :username { "{first_text}{round}" } else { "{first_text} {round}" }
}

fn first_round_text(topic: Topic, number: Size) -> Text {
  var digits = Digits { rest: number }
  match topic {
    :first_name => digits.pick(first_names)
    :last_name => digits.pick(last_names)
    :full_name => "{digits.pick(first_names)} {digits.pick(last_names)}"
    :username => "{plain(digits.pick(first_names))}_{plain(digits.pick(last_names))}"
    :email => {
      mailbox = "{plain(digits.pick(first_names))}.{plain(digits.pick(last_names))}"
      "{mailbox}@{domains[mailbox.size % domains.size]}"
    }
    :company => "{digits.pick(landmarks)} {digits.pick(trades)} {digits.pick(legal_forms)}"
    :product => "{digits.pick(styles)} {digits.pick(materials)} {digits.pick(goods)}"
    :street => {
      street = "{digits.pick(landmarks)} {digits.pick(street_endings)}"
      "{digits.rest + 1} {street}"
    }
    :city => "{digits.pick(landmarks)}{digits.pick(town_endings)}"
    :country => digits.pick(countries)
    :sentence => {
      clause = "{digits.pick(subjects)} {digits.pick(verbs)} {digits.pick(objects)}"
      "{clause} {digits.pick(occasions)}."
    }
  }
}

// A number that's read as one digit for each list of words.
type Digits { rest: Size }

fn Digits.pick(edit self, words: [Text]) -> Text {
  word = words[@rest % words.size]
  @rest /= words.size
  word
}

fn plain(name: Str) -> Text { name.lower_ascii().replace("'", "") }
