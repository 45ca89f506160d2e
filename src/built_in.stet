// The words that mean something on any network, in English, Swahili and Sheng.

// Filler that stands for a limit on walking. No clean name has a "#", and this has more of them
// than typos are forgiven, so it's never part of a name.
pub const limit_mark = "###"

const filler_words = """
  a am an and at can do get go going hello hey hi how i im in is me near need no number please pls
  plz ride stage stop take thanks want way what which
  asante gani kwa na namba nataka ni niaje pale sasa tafadhali ya
  """

// Each word has one role, and is spelled as the cleaner leaves it. `route_filler` is filler too,
// but a number beside it may be a route, as it is in "take the 2".
pub table Role | words: Str {
  from         | "from frm kutoka toka natoka niko"
  to           | "to till until towards hadi mpaka kwenda kuenda naenda"
  short_to     | "2"
  via          | "via then"
  filler       | filler_words
  route_filler | "route by on the bus mat matatu gari"
  limit        | limit_mark
}

pub const roles: Map<Text, Role> =
  Map.of_pairs(Role.all.flat_map(role => role.words.words().map(word => (copy word, role))))

pub fn is_direction(word: Str) -> Bool { roles.get(word) is some(:from | :to) }
pub fn is_link(word: Str) -> Bool { roles.get(word) is some(:from | :to | :via) }

// True if the word is filler that says nothing about a number beside it.
pub fn is_plain_filler(word: Str) -> Bool { roles.get(word) is some(:via | :filler | :limit) }
