// The made-up people of Alder Falls, and what they've been asked to do.
import ../share/dates { Weekday }

pub table Neighbor | full_name: Str    | hours: Int | rests: Weekday? {
  ruth             | "Ruth Okafor"     | 14         | none
  samir            | "Samir Haddad"    | 8          | none
  edith            | "Edith Lindqvist" | 6          | none
  tom              | "Tom Brennan"     | 16         | none
  gloria           | "Gloria Mendes"   | 20         | none
  walter           | "Walter Pruitt"   | 12         | :sunday
  ines             | "Inés Carrillo"   | 10         | none
  priya            | "Priya Raman"     | 12         | none
  dale             | "Dale Kowalski"   | 15         | :monday
  june             | "June Nakamura"   | 8          | :saturday
  marcus           | "Marcus Bell"     | 10         | none
}

pub table Charity | title: Str                | organizer: Str {
  pantry          | "Mill Street Food Pantry" | "Helen Voss"
  welcome         | "Newcomers' Welcome"      | "Daniel Achterberg"
  seniors         | "Senior Lunch Club"       | "Bea Thornton"
  library         | "Friends of the Library"  | "Owen Marsh"
  soccer          | "Youth Soccer League"     | "Carla Diaz"
  river           | "River Trust"             | "Neil Abbott"
}

// Each is a volunteer, a skill, the minutes of travel each way, and a description.
pub const entries: [(Neighbor, Str, Int, Str)] = [
  (:ruth, "Van driving", 30, "Long-wheelbase van with a ramp. Will lift, within reason."),
  (:ruth, "First aid", 15, "Retired emergency nurse. Brings her own kit."),
  (:ruth, "Cooking for a crowd", 15, "Jollof rice for sixty, given a big enough pot."),
  (:samir, "Interpreting, Arabic", 15, "Levantine and standard Arabic, at clinics and schools."),
  (:edith, "Checking accounts", 0, "Thirty years an auditor. Year-end reviews, done from home."),
  (:edith, "Grant writing", 0, "Budgets and the awkward financial questions."),
  (:tom, "Van driving", 15, "Licensed for the community minibus. Knows every back road."),
  (:tom, "Small repairs", 15, "Shelves, hinges, dripping faucets and sticking doors."),
  (:gloria, "Cooking for a crowd", 15, "Ran the school kitchen. Holds a food handler's card."),
  (:gloria, "Interpreting, Spanish", 15, "Everyday conversation and forms. Portuguese too."),
  (:walter, "Van driving", 30, "Pickup and trailer, for furniture, soil and dump runs."),
  (:walter, "Gardening", 30, "Pruning, hedges and raised beds, with his own tools."),
  (:ines, "Interpreting, Spanish", 15, "Certified medical interpreter. Happy to work by phone."),
  (:priya, "Website help", 0, "Donation pages, mailing lists and lost passwords."),
  (:priya, "Grant writing", 0, "Will read a draft and tell you kindly what's wrong."),
  (:dale, "Small repairs", 15, "Retired carpenter. Ramps and handrails a specialty."),
  (:dale, "Van driving", 15, "Small van, clean license, early riser."),
  (:june, "Photography", 15, "Events and portraits, edited within the week."),
  (:june, "Gardening", 15, "Native planting, and patient with young helpers."),
  (:marcus, "First aid", 15, "Volunteer firefighter. Covers games, fairs and fun runs."),
  (:marcus, "Photography", 15, "Sports and anything else that won't hold still."),
]

// The hours are by a 24-hour clock.
pub table Errand | charity: Charity | skill: Str              | start: Int | end: Int | place: Str {
  depot          | :pantry          | "Van driving"           | 9          | 12       | "County depot"
  books          | :library         | "Van driving"           | 13         | 15       | "Library back door"
  beds           | :welcome         | "Van driving"           | 14         | 16       | "14 Tannery Row"
  game           | :soccer          | "First aid"             | 13         | 16       | "Riverside field"
  lunch          | :seniors         | "Cooking for a crowd"   | 10         | 13       | "Grange Hall"
  clinic         | :welcome         | "Interpreting, Arabic"  | 9          | 12       | "Elm Street Clinic"
  intake         | :pantry          | "Interpreting, Arabic"  | 14         | 17       | "Mill Street"
  school         | :welcome         | "Interpreting, Spanish" | 17         | 19       | "Alder Elementary"
  audit          | :library         | "Checking accounts"     | 9          | 12       | "From home"
  dues           | :soccer          | "Checking accounts"     | 14         | 16       | "From home"
  shelves        | :pantry          | "Small repairs"         | 9          | 11       | "Mill Street"
  border         | :library         | "Gardening"             | 9          | 11       | "Library lawn"
}

pub table Errand.duty(self) -> Str {
  :depot   => "Collect this week's pallets and help unload them."
  :books   => "Take forty boxes of books to the sale."
  :beds    => "Deliver two beds and a table to a family's new home."
  :game    => "Stand by at the under-twelves tournament."
  :lunch   => "Cook a hot lunch for about forty."
  :clinic  => "Interpret at three check-ups."
  :intake  => "Help new families register."
  :school  => "Interpret at parent-teacher evening."
  :audit   => "Review the year-end accounts before our annual meeting."
  :dues    => "Reconcile the season's dues."
  :shelves => "Put up shelves in the storeroom."
  :border  => "Weed and replant the reading garden."
}

// These fall on fixed days of the month, so that some people are nearly spent whenever it's loaded.
pub const this_month: [(Int, Neighbor, Errand)] = [
  (2, :ruth, :depot), (6, :ruth, :game), (19, :ruth, :lunch),
  (4, :samir, :clinic), (21, :samir, :intake),
  (5, :edith, :audit), (24, :edith, :dues),
  (3, :gloria, :lunch), (7, :tom, :shelves), (26, :marcus, :game),
]

// These fall some days after it's loaded.
pub const unanswered: [(Int, Neighbor, Errand)] = [(8, :ruth, :beds), (9, :gloria, :lunch)]
pub const canceled: [(Int, Neighbor, Errand)] = [(4, :tom, :books), (6, :ines, :school)]

// There are only two gardeners, so the appeal is short, and shows on the desk.
pub const appeal: (Int, Errand) = (11, :border)
pub const people_appealed_for = 3
