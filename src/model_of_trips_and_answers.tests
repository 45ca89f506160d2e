// Compares the desk with a model of trips, and then with a model of answers. Both try every way to
// divide a message into phrases. The names have several words and overlap, so it's often unclear
// where the origin ends. The models follow README.md and NOTES.md, and take nothing from the
// program but the cleaner and the built-in words.
import random { Rng }
import ./cleaner { Word, clean_words }
import ./desk { Desk, Reply }
import ./helpers { Effort, Footpath, least_costs, network_of, pick, plain_count, random_walks }
import ./network { Stage }
import ./vocabulary { Vocabulary }

const names: List<Text> = [
  "ruai", "ruai 2", "ruai bypass", "ruai bypas", "ruai to kamakis", "bypass", "bypass kamakis",
  "kamakis", "kamakis 2 gate", "gate", "kwa gate", "sasa",
]

const areas: List<Text> = ["kamakis", "upper hill", "upper hills", "ruaka", "ruai gates"]
const route_count = 4

data World { stages: List<Stage>, routes: List<List<Int>>, walks: List<Footpath> }

type Kind = stage(Int) | area(Text) | route(Size) | from | to | two | via | filler
data Phrase { start: Int, end: Int, kind: Kind, typos: Int }

// A request, taken as the phrases that lead up to one end of a trip and those of the other.
data Parse { origin: List<Phrase>, destination: List<Phrase>, splits: Int, misread: Int }

fn random_world(edit rng: Rng) -> World {
  var stages = List<Stage>()
  for name in names {
    for neighborhood in areas {
      nicknames: List<Text> = if rng.below(8) == 0 { [pick(edit rng, names)] } else { [] }
      code = if name == neighborhood { copy name } else { "{name} ({neighborhood})" }
      if stages.is_empty() or rng.below(4) == 0 {
        stages.push(Stage { code, name, neighborhood, nicknames })
      }
    }
  }

  routes = List.filled_by(route_count, _ => List.filled_by(7, _ => rng.below(stages.size)))
  walks = random_walks(edit rng, stages.size, rng.below(2) * rng.below(12), longest: 15)
  World { stages, routes, walks }
}

// Most names are left alone. The rest get one to three typos, which are often stray spaces.
fn mistyped(edit rng: Rng, name: Str) -> Text {
  var typed = copy name
  for _ in 0..[0, 0, 0, 0, 0, 0, 1, 1, 2, 3][rng.below(10)] {
    at = rng.below(typed.size)
    typed = typed[..at] + pick(edit rng, [" ", "s", "a"]) + typed[at + rng.below(2)..]
  }

  typed
}

fn World.random_place(self, edit rng: Rng) -> Text {
  name = mistyped(edit rng, @stages[rng.below(@stages.size)].name)
  area = mistyped(edit rng, @stages[rng.below(@stages.size)].neighborhood else "")
  pick(edit rng, [
    name,
    name,
    name,
    name,
    "{name} {area}",
    "{name} in {area}",
    "{area} {name}",
    "{area} then {name}",
  ])
}

fn World.random_request(self, edit rng: Rng) -> Text {
  opening = pick(edit rng, ["", "", "", "", "from", "to", "2", "to go from", "1"])
  link = pick(edit rng, ["", "", "", "2", "2", "to", "from", "2 to", "from 2", "via"])
  closing = pick(edit rng, ["", "", "", "", "pls", "2", "on 0", "on 1 then 3"])
  other = if rng.below(8) == 0 { "" } else { @random_place(edit rng) }
  "{opening} {@random_place(edit rng)} {link} {other} {closing}"
}

// Puts a limit anywhere, even inside a name. Its number is often one that a route or a name has.
fn with_a_limit(edit rng: Rng, request: Str) -> Text {
  minutes = [1, 2, 2, 3, 10, 30][rng.below(6)]
  limit = pick(edit rng, [
    "no walking",
    "bila kutembea",
    "walk {minutes} min",
    "walk {minutes} mins",
    "walk {minutes} minutes",
  ])

  var words = request.words().map(word => copy word)
  words.insert(rng.below(words.size + 1), limit)
  words.join(" ")
}

// Returns each phrase that sets a limit, and its minutes.
fn limits_in(words: [Word]) -> List<(Phrase, Int)> {
  var limits = List<(Phrase, Int)>()
  for start in 0..words.size {
    for end in start + 2..=words.size {
      (typed, phrase) =
        (words[start..end].join(" "), Phrase { start, end, kind: :filler, typos: 0 })
      if typed == "no walking" or typed == "bila kutembea" { limits.push((phrase, 0)) }
      minutes = words[start + 1].to_int() else continue
      if ["min", "mins", "minutes"].any(unit => typed == "walk {minutes} {unit}") {
        limits.push((phrase, minutes))
      }
    }
  }

  limits
}

fn digits_in(text: Str) -> List<u8> { text.bytes.filter(byte => byte.is_digit()) }

// Returns none unless the typos are forgiven.
fn typos_in(typed: Str, name: Str) -> Int? {
  limit = if name.size <= 3 { 0 } else if name.size <= 7 { 1 } else { 2 }
  if (typed.size - name.size).abs() > limit or digits_in(typed) != digits_in(name) { return none }
  count = plain_count(typed.char_list(), name.char_list())
  if count <= limit { count } else { none }
}

fn World.meanings(self, built_in: Vocabulary, typed: Str) -> List<(Kind, Int)> {
  var found = built_in.look_up(typed).map(word => match word.meaning {
    :direction(:from) => (Kind.from, 0)
    :direction(:to) => (Kind.to, 0)
    :short_to => (Kind.two, 0)
    :via => (Kind.via, 0)
    else => (Kind.filler, 0)
  })

  for route in 0..route_count {
    if typed == "{route}" { found.push((:route(route), 0)) }
  }

  for at, stage in @stages {
    for name in [stage.name] + stage.nicknames {
      if typos_in(typed, name) is some(typos) { found.push_unique((:stage(at), typos)) }
    }

    area = stage.neighborhood else continue
    if typos_in(typed, area) is some(typos) { found.push_unique((:area(area), typos)) }
  }

  exact = found.filter(((_, typos)) => typos == 0)
  if exact.is_empty() { found } else { exact }
}

fn World.phrases(self, built_in: Vocabulary, words: [Word]) -> List<Phrase> {
  limits = limits_in(words).map(((phrase, _)) => phrase)
  var phrases = copy limits
  for start in 0..words.size {
    for end in start + 1..=words.size {
      if limits.any(limit => limit.start < end and start < limit.end) { break }
      for (kind, typos) in @meanings(built_in, words[start..end].join(" ")) {
        phrases.push(Phrase { start, end, kind, typos })
      }
    }
  }

  phrases.filter(phrase => not breaks_up_an_area(phrase, phrases))
}

// True if the phrase is a misspelled stage, and has just a piece of an exact neighborhood's name.
fn breaks_up_an_area(phrase: Phrase, phrases: [Phrase]) -> Bool {
  phrase.kind is :stage(_) and phrase.typos > 0 and areas_in(phrases).any(area => {
    shared = words_of(area).count(at => words_of(phrase).has(at))
    area.typos == 0 and 0 < shared < words_of(area).size
  })
}

// Returns every run of phrases from `start` to `end` that has at most `stages_left` stages.
fn divisions(phrases: [Phrase], start: Int, end: Int, stages_left: Int) -> List<List<Phrase>> {
  if stages_left < 0 { return [] }
  if start == end { return [[]] }
  phrases.filter(phrase => phrase.start == start).flat_map(phrase => {
    left = if phrase.kind is :stage(_) { stages_left - 1 } else { stages_left }
    divisions(phrases, phrase.end, end, left).map(rest => [phrase] + rest)
  })
}

fn stages_in(half: [Phrase]) -> List<Phrase> { half.filter(phrase => phrase.kind is :stage(_)) }
fn areas_in(half: [Phrase]) -> List<Phrase> { half.filter(phrase => phrase.kind is :area(_)) }
fn count_exact(phrases: [Phrase]) -> Int { phrases.count(phrase => phrase.typos == 0) }

fn links_in(half: [Phrase]) -> List<Kind> {
  half.map(phrase => phrase.kind).filter(kind => kind is :from | :to | :two)
}

fn has_a_link(phrases: [Phrase]) -> Bool { phrases.any(one => one.kind is :from | :to | :via) }

fn link_in(half: [Phrase]) -> Kind? {
  links_in(half).last().map(link => if link == :from { Kind.from } else { Kind.to })
}

fn stage_of(half: [Phrase]) -> Int {
  :stage(stage) = stages_in(half)[0].kind else panic("it's a stage")
  stage
}

fn is_half(half: [Phrase], phrases: [Phrase]) -> Bool {
  place = half.find_where(phrase => phrase.kind is :stage(_) | :area(_)) else return false
  links = links_in(half)
  for at in 1..links.size {
    if links[at - 1] == :from and links[at] == :two { return false }
  }

  stages_in(half).size == 1
    and areas_in(half).size <= 1
    and link_in(half[place..]) is none
    and not skips_a_stage(half, phrases)
}

// True if the half has a stage's name for its neighborhood, then "via", and then its stage.
fn skips_a_stage(half: [Phrase], phrases: [Phrase]) -> Bool {
  [area] = areas_in(half) else return false
  links = phrases.filter(phrase => phrase.kind is not :stage(_) | :area(_))
  stages_in(phrases).any(name => {
    beside = words_of(area).filter(at => not words_of(name).has(at))
    beside.size < words_of(area).size
      and beside.all(at => area.typos > 0 and links.any(link => words_of(link).has(at)))
      and links.any(via => via.kind == :via and name.end <= via.start < stages_in(half)[0].start)
      and area.start < stages_in(half)[0].start
  })
}

fn words_of(phrase: Phrase) -> List<Int> {
  List.filled_by(phrase.end - phrase.start, at => phrase.start + at)
}

// True if the phrase is a piece of a stage's name, lacks its number and is spelled no better.
fn lacks_a_number(piece: Phrase, phrases: [Phrase], words: [Word]) -> Bool {
  stages_in(phrases).any(name => {
    name.start <= piece.start
      and piece.end <= name.end
      and name.typos <= piece.typos
      and digits_in(words[name.start..name.end].join(""))
        != digits_in(words[piece.start..piece.end].join(""))
  })
}

// True if an exact name is divided between the two phrases, and neither is a stage that overlaps
// it.
fn split_a_name(left: Phrase, right: Phrase, phrases: [Phrase]) -> Bool {
  stages_in(phrases).any(name => {
    name.typos == 0
      and name.start < right.start < name.end
      and stages_in([left, right]).all(stage => name.start <= stage.start and stage.end <= name.end)
  })
}

// True if the phrase is misspelled, and overlaps a stage's name that's typed exactly.
fn is_misread(phrase: Phrase, phrases: [Phrase]) -> Bool {
  phrase.typos > 0
    and stages_in(phrases)
      .any(name => name.typos == 0 and name.start < phrase.end and phrase.start < name.end)
}

fn typos_of(phrases: [Phrase]) -> Int { phrases.sum(phrase => phrase.typos) }

// True if the phrases are an exact stage, its own exact neighborhood, and words that name no place.
fn World.is_label(self, division: [Phrase], phrases: [Phrase]) -> Bool {
  ([name], [area]) = (stages_in(division), areas_in(division)) else return false
  label = words_of(name) + words_of(area)
  between =
    phrases.filter(one => min(name.end, area.end) <= one.start < max(name.start, area.start))
  typos_of(division) == 0
    and area.kind == :area(@stages[stage_of(division)].neighborhood else "")
    and links_in(between).is_empty()
    and not skips_a_stage(division, phrases)
    and (stages_in(phrases) + areas_in(phrases)).all(place => {
      inside = words_of(place).count(at => label.has(at))
      if place.typos == 0 { inside == words_of(place).size } else { inside > 0 }
    })
}

fn World.parses(self, phrases: [Phrase], words: [Word]) -> List<Parse> {
  all = divisions(phrases, 0, words.size, 2)
  if all.any(division => @is_label(division, phrases)) { return [] }

  lone_stages = all.filter(one => is_half(one, phrases) and count_exact(stages_in(one)) == 1)
  lone_names = lone_stages.filter(one => areas_in(one).is_empty())

  var found = List<Parse>()
  for division in all {
    if lone_names.any(lone => lone.size < division.size) { continue }
    splits = division.count(piece => lacks_a_number(piece, phrases, words))
      + division.count(left => {
        division.any(right => right.start == left.end and split_a_name(left, right, phrases))
      })

    misread = division.count(phrase => is_misread(phrase, phrases))
    for cut in 1..division.size {
      (first, second) = (division[..cut], division[cut..])
      if not is_half(first, phrases) or not is_half(second, phrases) { continue }

      forward = Parse { origin: first, destination: second, splits, misread }
      backward = Parse { origin: second, destination: first, splits, misread }
      if link_in(second) != :from { found.push(forward) }
      if link_in(second) == :from and link_in(first) != :from { found.push(backward) }
      if link_in(second) is none and link_in(first) == :to { found.push(backward) }
    }
  }

  found.filter(parse => not parse.loses_an_exact_name(found, lone_stages))
}

fn Parse.loses_an_exact_name(self, trips: [Parse], lone_stages: [List<Phrase>]) -> Bool {
  typos = typos_of(@phrases())
  lone_stages.any(lone => @exact_stages() == 0 or (@misread > 0 and typos_of(lone) < typos))
    or trips.any(rival => {
      rival.misread < @misread
        and typos_of(rival.phrases()) < typos
        and typos_of(areas_in(rival.phrases())) <= typos_of(areas_in(@phrases()))
        and rival.exact_stages() >= @exact_stages()
    })
}

fn Parse.phrases(self) -> List<Phrase> { @origin + @destination }

fn Parse.halves(self) -> List<List<Phrase>> {
  [@origin, @destination].sorted_by(one => one[0].start)
}

fn Parse.exact_stages(self) -> Int { count_exact(stages_in(@phrases())) }
fn Parse.exact_places(self) -> Int { @exact_stages() + count_exact(areas_in(@phrases())) }
fn Parse.has_misspelled_area(self) -> Bool { areas_in(@phrases()).any(area => area.typos > 0) }

fn Parse.routes(self) -> List<Size> {
  @phrases().filter_map(phrase => if phrase.kind is :route(route) { route } else { none })
}

fn Parse.is_left_out(self, all: [Parse]) -> Bool {
  all.filter(rival => rival.splits < @splits).any(rival => if @has_misspelled_area() {
    rival.exact_stages() >= @exact_stages() or rival.exact_places() >= @exact_places()
  } else {
    rival.exact_stages() >= @exact_stages() and not rival.is_left_out(all)
  })
}

fn World.home_of(self, half: [Phrase]) -> Kind {
  :area(@stages[stage_of(half)].neighborhood else "")
}

data Rank { misspelled: Int, elsewhere: Int, off_route: Int, typos: Int, phrases: Int }

Rank is Ordered

fn World.rank(self, parse: Parse) -> Rank {
  (halves, routes) = (parse.halves(), parse.routes())
  on_route = halves.count(half => routes.any(route => @routes[route].has(stage_of(half))))
  Rank {
    misspelled: 2 - parse.exact_stages(),
    elsewhere: halves.count(half => areas_in(half).any(area => area.kind != @home_of(half))),
    off_route: if routes.is_empty() { 0 } else { 2 - on_route },
    typos: typos_of(parse.phrases()),
    phrases: parse.phrases().size,
  }
}

// True if the leaders give an end its own neighborhood, and the parse has that end somewhere else.
fn World.moves_an_end(self, parse: Parse, leaders: [Parse]) -> Bool {
  [0, 1].any(at => {
    halves = leaders.map(leader => leader.halves()[at])
    named = halves.filter(half => areas_in(half).any(area => area.kind == @home_of(half)))
    named.size > 0 and named.all(half => @home_of(half) != @home_of(parse.halves()[at]))
  })
}

fn World.best(self, parses: [Parse]) -> List<Parse> {
  leaders = least_by(parses, parse => Rank { ..@rank(parse), off_route: 0 })
  unmoved = least_by(leaders.filter(one => not @moves_an_end(one, leaders)), one => @rank(one))
  least_by(parses, parse => {
    rank = @rank(parse)
    if unmoved.is_empty() or not @moves_an_end(parse, leaders) { return rank }
    Rank { ..rank, off_route: max(rank.off_route, @rank(unmoved[0]).off_route) }
  })
}

fn least_by(parses: [Parse], rank: fn(Parse) -> Rank) -> List<Parse> {
  least = parses.map(rank).min()
  parses.filter(parse => rank(parse) == least)
}

// A ride as it's printed: its first line, each leg's route, all the stops, and each walk's minutes.
// `ways` has what a choice should call each leg and walk.
data Printed {
  heading: Text,
  routes: List<Size> = [],
  stops: Int = 0,
  walks: List<Int> = [],
  ways: List<Text> = [],
}

fn read_ride(lines: [Text]) -> Printed {
  var ride = Printed { heading: lines[0] }
  for line in lines[1..] {
    words = line.words().list()
    length = words[words.size - 2].to_int() else panic("a line counts its stops or minutes")
    if words[0] == "Walk" {
      ride.walks.push(length)
      ride.ways.push("{length} min walk")
    } else {
      ride.routes.push(Size(words[2].to_int() else panic("a leg names its route")))
      ride.stops += length
      ride.ways.push(words[2])
    }
  }

  ride
}

// Returns the ride that's printed, or the one that each answer leads to.
fn rides_offered(edit desk: Desk, request: Str) -> List<Printed> {
  reply = desk.reply(request)
  if reply.is_refusal { return [] }
  if not reply.lines[0].starts_with("Which") { return [read_ride(reply.lines)] }

  choices = reply.lines[1..].map(line => line.cut_text(". ").1 else panic("a choice has a number"))
  expect Set.of(choices.map(choice => copy choice)).size == choices.size >= 2
  List.filled_by(choices.size, at => {
    ride = read_ride(desk.reply(reply.lines[at + 1].cut('.').0).lines)
    trip = ride.heading.cut(',').0
    (named, by) = choices[at].cut_text(", by ")
    expect by?.cut_text(" [").0 == ride.ways.join(" then ")
    expect match reply.lines[0] {
      "Which stage did you mean to start from?" => trip.starts_with("{named} to ")
      "Which stage did you mean to go to?" => trip.ends_with(" to {named}")
      else => trip == named
    }

    ride
  })
}

// The trip of a best parse, and what its ride has to cost.
data Wanted { trip: Text, preferred: List<Size>, cost: Effort }

fn World.wanted(self, parse: Parse, limit: Int) -> Wanted? {
  (origin, destination) = (stage_of(parse.origin), stage_of(parse.destination))
  if origin == destination { return none }
  cost = try least_costs(@routes, @walks, parse.routes(), origin, limit).get(destination)
  Wanted {
    trip: "{@stages[origin].code} to {@stages[destination].code}",
    preferred: parse.routes(),
    cost,
  }
}

fn Wanted.is_met_by(self, ride: Printed) -> Bool {
  ride.heading.starts_with("{@trip}, ")
    and @cost == Effort {
      legs: ride.routes.size,
      minutes: ride.walks.sum(),
      unpreferred: ride.routes.count(route => not @preferred.has(route)),
      stops: ride.stops,
      walks: ride.walks.size,
    }
}

test "the desk offers the rides of the best ways to divide a request, and no others" (seed: u32) {
  var rng = random.new(seed)
  world = random_world(edit rng)
  built_in = Vocabulary.of(network_of([], []))
  unasked = Desk(network_of(world.stages, world.routes, world.walks))
  var desk = copy unasked
  for turn in 0..30 {
    var request = world.random_request(edit rng)
    for _ in 0..[0, 0, 1, 0, 0, 2][turn % 6] { request = with_a_limit(edit rng, request) }

    words = clean_words(request)
    limit = limits_in(words).map(((_, minutes)) => minutes).min() else 20
    phrases = world.phrases(built_in, words)
    all = world.parses(phrases, words)
    kept = all.filter(parse => not parse.is_left_out(all))
    wanted = world.best(kept).filter_map(parse => world.wanted(parse, limit))

    // Such a message may answer the last turn's question, which the next test is about.
    if all.is_empty() or not has_a_link(phrases) { desk = copy unasked }

    offered = rides_offered(edit desk, request)
    missing = wanted.filter(one => not offered.any(ride => one.is_met_by(ride)))
    extra = offered.filter(ride => not wanted.any(one => one.is_met_by(ride)))
    expect (request, missing, extra) == (request, [], [])
  }
}

fn World.random_answer(self, edit rng: Rng, choices: [Choice]) -> Text {
  shown = choices.flat_map(choice => choice.shown)
  stage =
    @stages[if rng.below(4) == 0 { rng.below(@stages.size) } else { shown[rng.below(shown.size)] }]
  name = mistyped(edit rng, pick(edit rng, [stage.name] + stage.nicknames))
  area = mistyped(edit rng, pick(edit rng, [stage.neighborhood else "", pick(edit rng, areas)]))
  route = "{rng.below(route_count + 1)}"
  link = pick(edit rng, ["", "", "in", "via"])
  subject =
    pick(edit rng, [name, name, area, route, "{name} {link} {area}", "{area} {link} {name}"])
  opening = pick(edit rng, ["", "", "", "", "kwa", "the", "via", "sasa", "from", "2"])
  answer = "{opening} {subject} {pick(edit rng, ["", "", "", "", "pls", "sasa", "2"])}"
  if rng.below(5) == 0 { with_a_limit(edit rng, answer) } else { answer }
}

// A line of a question: the stages that it shows, and the ride that its number gives.
data Choice { shown: List<Int>, ends: (Int, Int), ride: Printed, reply: Reply }

// Reads a stage's label, or two with a "to" between them.
fn World.stages_in_text(self, text: Str) -> List<Int> {
  for first, stage in @stages {
    if text == stage.code { return [first] }
    rest = text.strip_prefix("{stage.code} to ") else continue
    if @stages.find_where(other => other.code == rest) is some(second) { return [first, second] }
  }

  panic("it has one label or two")
}

fn World.choices_listed(self, edit desk: Desk, question: [Text]) -> List<Choice> {
  question[1..].map(line => {
    (number, some(text)) = line.cut_text(". ") else panic("a choice has a number")
    reply = desk.reply(number)
    ends = @stages_in_text(reply.lines[0].cut(',').0)
    Choice {
      shown: @stages_in_text(text.cut(',').0),
      ends: (ends[0], ends[1]),
      ride: read_ride(reply.lines),
      reply,
    }
  })
}

fn named_in(division: [Phrase]) -> List<Phrase> {
  division.filter(phrase => phrase.kind is not :filler | :via)
}

fn World.is_answer(self, division: [Phrase], phrases: [Phrase]) -> Bool {
  named = named_in(division)
  if named is [only] { return only.kind is :stage(_) | :area(_) | :route(_) }

  ([_], [area]) = (stages_in(named), areas_in(named)) else return false
  named.size == 2
    and area.kind == :area(@stages[stage_of(named)].neighborhood else "")
    and not skips_a_stage(division, phrases)
}

fn World.fits(self, meaning: [Phrase], choice: Choice) -> Bool {
  if not stages_in(meaning).is_empty() { return choice.shown.has(stage_of(meaning)) }

  kind = named_in(meaning)[0].kind
  choice.shown.any(stage => kind == :area(@stages[stage].neighborhood else ""))
    or choice.ride.routes.any(route => kind == :route(route))
}

fn breaks_rule_1_or_7(meaning: [Phrase], phrases: [Phrase], words: [Word]) -> Bool {
  // This has the exactly typed stage of each way to read the message as one end of a trip.
  halves = divisions(phrases, 0, words.size, 1).filter(one => is_half(one, phrases))
  exact = halves.flat_map(stages_in).filter(one => one.typos == 0)
  name = stages_in(meaning).first() else named_in(meaning)[0]
  if name.typos > 0 and not exact.is_empty() and exact.all(other => other.kind != name.kind) {
    return true
  }

  named_in(meaning).size == 2 and exact.any(whole => {
    whole.kind != name.kind
      and words_of(whole).size > words_of(name).size
      and words_of(name).all(at => words_of(whole).has(at))
  })
}

const route_words: List<Text> = ["route", "by", "on", "the", "bus", "mat", "matatu", "gari"]

// Returns the choice whose number the message has, with only filler around it.
fn numbered(choices: [Choice], phrases: [Phrase], words: [Word]) -> Choice? {
  filler = phrases.filter(phrase => phrase.kind is :filler | :via).flat_map(words_of)
  [at] = List.filled_by(words.size, at => at).filter(at => not filler.has(at)) else return none
  if count_exact(stages_in(phrases) + areas_in(phrases)) > 0 { return none }
  if words.any(word => route_words.has(word)) { return none }
  choices.get((try words[at].to_int()) - 1)
}

fn World.breaks_rule_6_or_10(self, choice: Choice, words: [Word]) -> Bool {
  limit = limits_in(words).map(((_, minutes)) => minutes).min() else return false
  (origin, destination) = choice.ends
  choice.ride.walks.sum() > limit
    or least_costs(@routes, @walks, [], origin, limit)[destination].legs < choice.ride.routes.size
}

// Returns the ways to read the message as an answer in words that take the fewest typos.
fn World.best_meanings(self, phrases: [Phrase], words: [Word]) -> List<List<Phrase>> {
  meanings = divisions(phrases, 0, words.size, 1).filter(one => @is_answer(one, phrases))
  fewest = meanings.map(meaning => typos_of(meaning)).min()
  meanings.filter(meaning => typos_of(meaning) == fewest)
}

fn World.is_new_request(self, choices: [Choice], phrases: [Phrase], words: [Word]) -> Bool {
  all = @parses(phrases, words)
  trips = all.filter(parse => not parse.is_left_out(all))
  if trips.is_empty() or numbered(choices, phrases, words) is not none { return false }

  has_a_link(phrases) or not @best_meanings(phrases, words).any(meaning => {
    choices.any(choice => @fits(meaning, choice))
      and trips.all(trip => typos_of(meaning) <= typos_of(trip.phrases()))
      and not (typos_of(meaning) == 0 and breaks_rule_1_or_7(meaning, phrases, words))
  })
}

// Returns none unless the words are an answer that fits a choice.
fn World.reply_to_answer(self, choices: [Choice], phrases: [Phrase], words: [Word]) -> Reply? {
  best = @best_meanings(phrases, words)
  fitting = choices.filter(choice => best.any(meaning => @fits(meaning, choice)))
  if fitting.size > 1 {
    line = "That fits more than one choice. Please answer with a number from 1 to {choices.size}."
    return Reply { lines: [line], is_refusal: true }
  }

  choice = try fitting.first()
  if best.all(one => not @fits(one, choice) or breaks_rule_1_or_7(one, phrases, words)) {
    return none
  }

  if @breaks_rule_6_or_10(choice, words) { none } else { choice.reply }
}

// `reason` is what a refusal would say was wrong with the message.
fn World.reply_to(
  self,
  choices: [Choice],
  phrases: [Phrase],
  words: [Word],
  reason: [Text],
) -> Reply {
  numbers = "with a number from 1 to {choices.size}."
  answer: Reply? = if numbered(choices, phrases, words) is some(choice) {
    if @breaks_rule_6_or_10(choice, words) { none } else { choice.reply }
  } else {
    @reply_to_answer(choices, phrases, words)
  }

  if words is [word] and word.to_int() is some(number) {
    choices.get(number - 1)?.reply
      else answer
      else Reply { lines: ["Please answer {numbers}"], is_refusal: true }
  } else {
    answer else Reply { lines: reason + ["  Or answer {numbers}"], is_refusal: true }
  }
}

test "an answer in words gets the one choice that it fits, and leaves the question open" (
  seed: u32,
) {
  var rng = random.new(seed)
  world = random_world(edit rng)
  built_in = Vocabulary.of(network_of([], []))
  unasked = Desk(network_of(world.stages, world.routes, world.walks))
  for _ in 0..8 {
    var desk = copy unasked
    (from, to) = (pick(edit rng, names), pick(edit rng, names))
    question = desk.reply("{from} hadi {to} {pick(edit rng, ["", "walk 5 min", "walk 40 min"])}")
    if not question.lines[0].starts_with("Which") { continue }

    choices = world.choices_listed(edit desk, question.lines)
    for _ in 0..10 {
      message = world.random_answer(edit rng, choices)
      words = clean_words(message)
      phrases = world.phrases(built_in, words)
      var other = copy unasked, asked = copy desk
      (usual, reply) = (other.reply(message), asked.reply(message))
      if world.is_new_request(choices, phrases, words) {
        expect (message, reply, asked.reply("1")) == (message, usual, other.reply("1"))
        continue
      }

      // An answer that could be a trip has no usual refusal, so its reason is left to the examples.
      is_trip = not world.parses(phrases, words).is_empty()
      reason = if is_trip { reply.lines[..reply.lines.size - 1] } else { usual.lines[..] }
      expect (message, reply) == (message, world.reply_to(choices, phrases, words, reason))
      expect world.choices_listed(edit asked, question.lines) == choices
    }
  }
}
