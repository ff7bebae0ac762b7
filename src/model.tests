// Compares the whole server with a slow model, which is written from the owner's words and calls
// none of the program's code. This is what checks the SQL around the proved functions.
import json { Json }
import keys
import server/scenarios
import ./scenes {
  Person, correct_as, join, join_household, look_up, organizer, rooting, with_server,
}

with scenarios
with keys.Keys, KeyChecks = scenes.fake_keys()

// ## Histories

table Place         | typed: Str               | meant: Str {
  ambrogio          | "Sant'Ambrogio"          | "ambrogio"
  ambrogio_by_phone | "SANT’ AMBROGIO\u{200b}" | "ambrogio"
  studi             | "Città Studi"            | "studi"
  pasted_studi      | "città\u{a0} studi"      | "studi"
  unaccented        | "Citta Studi"            | "elsewhere"
}

table Regular | place: Place       | has_room: Bool {
  anna        | :ambrogio          | true
  bruno       | :studi             | true
  carla       | :ambrogio_by_phone | false
}

table Word      | typed: Str          | meant: Str {
  arp           | "Arp"               | "arp"
  quoted_arp    | "'ARP'"             | "arp"
  padded_arp    | "A\u{1f}rp\u{2800}" | "arp"
  thyme         | "İzmir kekiği"      | "thyme"
  upper_thyme   | "IZMIR KEKİĞİ"      | "thyme"
  gorizia       | "Gorizia"           | "gorizia"
  hybrid        | "Mentha × piperita" | "peppermint"
  hybrid_with_x | "MENTHA X PIPERITA" | "peppermint"
}

// This stands for one of the pots, identifications or requests so far, counting around.
type Pick = Int where 0 <= it < 36

type Link = cutting | division | sowing
type Outside = acquired | sowing  // It has no parent in the exchange.

data NewPot { by: Regular, link: Link, parent: Pick, variety: Word?, can_spare: Bool }

type Piece = cutting | division
type Answer = promised | declined | cancelled | received

// A request, which may go on to be promised and then received.
data Wish { by: Regular, pot: Pick, piece: Piece, gets_to: Progress, replaces: Pick? = none }
type Progress = asked | promised | received

type Change =
  | lose
  | revive
  | root
  | unroot
  | rename(Word?)
  | spare(Bool)
  | correct(Link, Pick)
  | detach(Outside)

type Action =
  | grow(NewPot)
  | strike(NewPot)  // It's recorded as rooting.
  | ask(Wish)
  | make_good(Pick, Pick)  // A pot dies, and a piece of a spare copy replaces it and roots.
  | answer(Pick, Answer, Regular?)  // With nobody named, the right household sends it.
  | bring(Regular, Outside, Word?)
  | change(Pick, Change)
  | meddle(Regular, Pick, Change)  // The pot needn't be theirs.
  | step_in(Pick, Change)          // The organizer tries it.
  | erase_contact(Regular)
  | identify(Regular, Pick, Word)
  | withdraw(Pick, Regular?)  // With nobody named, its author does.
  | name_or_dismiss_expert(Regular)
  | make_or_fill_room(Regular)
  | leave_or_return(Regular)

// A household that has room, and can spare a cutting of one of the copies of Anna's first plant.
data Newcomer { place: Place, parent: Pick }

// With a crowd, there are more households than fit in a list of replacements or of suggestions.
data Story {
  first_pots: [NewPot; 5],
  crowd: [Newcomer; 21]?,
  first_wishes: [Wish; 4],
  then: List<Action>,
} where then.size <= 16

// ## The model
// A household's id, a pot's and a request's are their position plus one.

data Home {
  person: Person,
  place: Place,
  contact: Text,
  has_room: Bool,
  is_expert: Bool = true,
  is_away: Bool = false,
}

data Pot {
  home: Int,
  origin: Text,
  parent: Int? = none,
  variety: Word? = none,
  can_spare: Bool = true,
  is_dead: Bool = false,
  has_roots: Bool = true,
}

data Opinion { id: Int, expert: Int, pot: Int, word: Word }

data Ask {
  home: Int,
  pot: Int,
  origin: Text,
  replaces: Int?,
  status: Text = "asked",
  new_pot: Int? = none,
}

fn Ask.is_open(self) -> Bool { @status == "asked" or @status == "promised" }

data Model {
  homes: List<Home> = [],
  pots: List<Pot> = [],
  opinions: List<Opinion> = [],
  asks: List<Ask> = [],
}

fn Model.status_of(self, at: Int) -> Text {
  if @pots[at].is_dead { return "dead" }
  if @homes[@pots[at].home].is_away { return "departed" }
  if @pots[at].has_roots { "alive" } else { "rooting" }
}

fn Model.is_kept(self, at: Int) -> Bool { @status_of(at) == "alive" }

// Two pots are the same plant if their cuttings and divisions go back to the same one.
fn Model.first_of(self, at: Int) -> Int {
  if @pots[at].parent is some(parent) and @pots[at].origin != "sowing" {
    @first_of(parent)
  } else {
    at
  }
}

fn Model.comes_from(self, at: Int, ancestor: Int) -> Bool {
  at == ancestor or (@pots[at].parent is some(parent) and @comes_from(parent, ancestor))
}

fn positions(count: Int) -> List<Int> { List.filled_by(count, at => at) }

fn Model.copies_of(self, at: Int) -> List<Int> {
  positions(@pots.size).filter(other => @first_of(other) == @first_of(at))
}

// The ids of the households that have one of these pots, in order.
fn Model.homes_of(self, pots: [Int]) -> List<Int> {
  positions(@homes.size)
    .filter(home => pots.any(at => @pots[at].home == home))
    .map(home => home + 1)
}

fn Model.keepers_of(self, at: Int) -> List<Int> {
  @homes_of(@copies_of(at).filter(other => @is_kept(other)))
}

fn Model.safety_of(self, at: Int) -> Text {
  match @keepers_of(at).size {
    0 => "lost"
    1 => "at_risk"
    else => "safe"
  }
}

fn Model.rescuers_of(self, at: Int) -> List<Int> {
  copies = @copies_of(at)
  keepers = @keepers_of(at)
  positions(@homes.size)
    .filter(home => {
      copies.any(pot => @pots[pot].home == home and @status_of(pot) == "rooting")
        or @asks.any(ask => ask.home == home and ask.is_open() and copies.has(ask.pot))
    })
    .map(home => home + 1)
    .filter(id => not keepers.has(id))
}

fn Model.spares_in(self, at: Int) -> List<Int> {
  @copies_of(at).filter(other => @is_kept(other) and @pots[other].can_spare)
}

fn Model.replacement_of(self, lost: Int) -> Int? {
  if not @pots[lost].is_dead { return none }
  @copies_of(lost)
    .filter(at => @is_kept(at) and @asks.any(ask => ask.new_pot == at and ask.replaces == lost))
    .min()
}

// The pots from one copy to another: up to the nearest that both come from, and then down.
fn Model.way(self, from: Int, to: Int) -> List<Int> {
  if from == to { return [from] }
  if @comes_from(to, from) { return @way(to, from).reversed() }
  [from] + @way(@pots[from].parent else panic("copies come from one pot"), to)
}

fn Model.opinions_of(self, at: Int) -> List<Opinion> {
  @opinions.filter(opinion => @first_of(opinion.pot) == @first_of(at))
}

fn Model.identified_as(self, at: Int) -> Text? {
  opinions = @opinions_of(at)
  first = try opinions.first()
  if opinions.all(other => other.word.meant == first.word.meant) {
    copy first.word.typed
  } else {
    none
  }
}

// Each name is given by what it means, and everything is in order.
fn Model.names_of(self, at: Int) -> List<Usage> {
  kept = @copies_of(at).filter(other => @is_kept(other))
  opinions = @opinions_of(at)
  meanings = Set.of(Word.all.map(word => copy word.meant)).keys().sorted()
  meanings
    .map(name => Usage {
      expert_ids: positions(@homes.size)
        .filter(home => opinions.any(one => one.expert == home and one.word.meant == name))
        .map(home => @homes[home].person.id),
      plant_ids: kept
        .filter(pot => @pots[pot].variety is some(word) and word.meant == name)
        .map(pot => pot + 1),
      name,
    })
    .filter(usage => usage.expert_ids.size + usage.plant_ids.size > 0)
}

fn Model.has_clash(self, at: Int) -> Bool { @names_of(at).size > 1 }

fn Model.suggestions_for(self, at: Int) -> List<Suggestion> {
  [keeper_id] = @keepers_of(at) else return []
  near = @homes[keeper_id - 1].place.meant
  rescuers = @rescuers_of(at)
  positions(@homes.size)
    .filter(home => @homes[home].has_room and home + 1 != keeper_id and not rescuers.has(home + 1))
    .map(home => Suggestion {
      household: WithId { id: home + 1 },
      has_lost_it_before: @copies_of(at).any(pot => @pots[pot].home == home),
      is_near_keeper: @homes[home].place.meant == near,
      living_plants: positions(@pots.size).count(pot => @pots[pot].home == home and @is_kept(pot)),
    })
    .sorted_by(one => (one.has_lost_it_before, not one.is_near_keeper, one.living_plants))
    .first_items(10)
}

// ## Acting on both the model and the server

// Expects the usual status, unless the caller's household has left. Returns true if it was done.
fn Model.expect_status(self, home: Int, reply: scenarios.Reply, usual: Int) -> Bool {
  expect reply.status() == if @homes[home].is_away { 401 } else { usual }
  reply.status() < 300
}

fn variety_json(variety: Word?) -> Text { json.encode(variety.map(word => copy word.typed)) }

fn Model.admit(edit self, name: Str, place: Place, has_room: Bool) {
  @homes.push(Home {
    person: join(name, place.typed, has_room, is_expert: true),
    place,
    contact: "{name}@example.org",
    has_room,
  })
}

fn Model.add(edit self, pot: Pot) {
  more = "\"variety\":{variety_json(pot.variety)},\"can_spare\":{pot.can_spare}"
    + if pot.has_roots { "" } else { ",{rooting}" }
  reply = @homes[pot.home].person.record(pot.origin, pot.parent.map(at => at + 1), more)
  usual = if pot.has_roots {
    201
  } else if pot.origin == "sowing" {
    400
  } else if pot.can_spare {
    409
  } else {
    201
  }

  if @expect_status(pot.home, reply, usual) { @pots.push(pot) }
}

fn Model.welcome(edit self, newcomer: Newcomer) {
  home = @homes.size
  @admit("newcomer{home}", newcomer.place, true)
  copies = @copies_of(0)
  @add(Pot { home, origin: "cutting", parent: copies[newcomer.parent % copies.size] })
}

// With no household, the organizer tries it.
fn Model.change(edit self, by: Int?, at: Int, change: Change) {
  client = if by is some(home) { @homes[home].person.client } else { organizer() }
  path = "/plants/{at + 1}"
  var pot = copy @pots[at], is_refused = false
  reply = match change {
    :lose => {
      pot = Pot { ..pot, is_dead: true, can_spare: false }
      client.put("{path}/death", `{}`)
    }
    :revive => {
      pot.is_dead = false
      client.delete("{path}/death")
    }
    :root => {
      pot.has_roots = true
      is_refused = pot.is_dead
      client.put("{path}/rooted", "")
    }
    :unroot => {
      is_piece = pot.origin == "cutting" or pot.origin == "division"
      is_refused = pot.is_dead or (pot.has_roots and not is_piece)
      pot = Pot { ..pot, has_roots: false, can_spare: false }
      client.delete("{path}/rooted")
    }
    :rename(variety) => {
      pot.variety = variety
      client.patch(path, "\{\"variety\":{variety_json(variety)}}")
    }
    :spare(can_spare) => {
      pot.can_spare = can_spare
      is_refused = can_spare and (pot.is_dead or not pot.has_roots)
      client.patch(path, "\{\"can_spare\":{can_spare}}")
    }
    :correct(link, pick) => {
      parent = pick % @pots.size
      pot = Pot { ..pot, origin: link.name, parent }
      is_refused = @comes_from(parent, at)
      correct_as(client, at + 1, link.name, parent + 1)
    }
    :detach(origin) => {
      pot = Pot { ..pot, origin: origin.name, parent: none }
      correct_as(client, at + 1, origin.name)
    }
  }

  if_allowed = if is_refused { 409 } else { 200 }
  if by is some(home) {
    _ = @expect_status(home, reply, if pot.home == home { if_allowed } else { 404 })
  } else {
    is_allowed = @homes[pot.home].is_away and change is :correct(_, _) | :detach(_)
    expect reply.status() == if is_allowed { if_allowed } else { 403 }
  }

  if reply.status() != 200 { return }
  for edit ask in @asks {
    if pot.is_dead and ask.pot == at and ask.status == "asked" { ask.status = "lapsed" }
  }

  @pots[at] = pot
}

// Returns true if the request was made.
fn Model.ask(edit self, home: Int, pot: Int, piece: Piece, replaces: Int?) -> Bool {
  body = json.object()
    .put("label", "sprig")
    .put("origin", piece.name)
    .put("replaces_id", replaces.map(lost => lost + 1))
    .finish()

  reply = @homes[home].person.request(pot + 1, body)
  refusal: Str? = if @pots[pot].home == home {
    "own_plant"
  } else if not @spares_in(pot).has(pot) {
    "not_spare"
  } else if @asks.any(ask => ask.home == home and ask.pot == pot and ask.is_open()) {
    "already_asked"
  } else {
    none
  }

  if reply.status() == 409 { expect refusal == reply.text_at("code") }
  if reply.status() == 400 { expect reply.text_at("field") == "replaces_id" }
  usual = if refusal is not none {
    409
  } else if replaces is some(lost)
      and not (@pots[lost].is_dead and @pots[lost].home == home and @copies_of(pot).has(lost)) {
    400
  } else {
    201
  }

  if not @expect_status(home, reply, usual) { return false }
  @asks.push(Ask { home, pot, origin: piece.name, replaces })
  true
}

fn Model.answer(edit self, at: Int, answer: Answer, by: Int? = none) {
  ask = copy @asks[at]
  giver = @pots[ask.pot].home
  (sender, is_in_time) = match answer {
    :promised => (giver, ask.status == "asked")
    :declined => (giver, ask.is_open())
    :cancelled => (ask.home, ask.is_open())
    :received => (ask.home, ask.status == "promised")
  }

  home = by else sender
  is_repeat = ask.status == answer.name
  usual = if home == sender {
    if is_in_time or is_repeat { 200 } else { 409 }
  } else {
    if home == giver or home == ask.home { 403 } else { 404 }
  }

  reply = @homes[home].person.answer(at + 1, answer.name)
  if not @expect_status(home, reply, usual) or is_repeat { return }
  @asks[at].status = answer.name
  if answer is not :received { return }
  @asks[at].new_pot = @pots.size
  variety = @pots[ask.pot].variety
  @pots.push(Pot {
    home,
    origin: ask.origin,
    parent: ask.pot,
    variety,
    can_spare: false,
    has_roots: false,
  })
}

// By chance alone, few requests would name a pot that they can replace.
fn Model.make_good(edit self, lost: Int, pick: Pick) {
  home = @pots[lost].home
  @change(home, lost, :lose)
  spares = @spares_in(lost).filter(at => @pots[at].home != home)
  if spares.is_empty() or not @ask(home, spares[pick % spares.size], :cutting, lost) { return }
  @answer(@asks.size - 1, :promised)
  @answer(@asks.size - 1, :received)
  @change(home, @pots.size - 1, :root)
}

fn Model.identify(edit self, expert: Int, pot: Int, word: Word) {
  reply = @homes[expert].person.identify(pot + 1, word.typed)
  if not @expect_status(expert, reply, if @homes[expert].is_expert { 200 } else { 403 }) { return }
  if @opinions.find_where(opinion => opinion.expert == expert and opinion.pot == pot) is some(at) {
    @opinions[at].word = word
  } else {
    @opinions.push(Opinion { id: reply.int_at("id"), expert, pot, word })
  }
}

fn Model.withdraw(edit self, home: Int, at: Int) {
  reply = @homes[home].person.client.delete("/identifications/{@opinions[at].id}")
  if @expect_status(home, reply, if @opinions[at].expert == home { 204 } else { 404 }) {
    _ = @opinions.remove(at)
  }
}

fn Model.leave_or_return(edit self, home: Int) {
  if @homes[home].is_away {
    @homes[home].person.come_back()
    @homes[home].is_away = false
    return
  }

  @homes[home].person.leave()
  @homes[home].is_away = true
  @homes[home].has_room = false
  for edit pot in @pots {
    if pot.home == home { pot.can_spare = false }
  }

  for edit ask in @asks {
    if ask.is_open() and (ask.home == home or @pots[ask.pot].home == home) { ask.status = "lapsed" }
  }
}

fn Model.act(edit self, action: Action) {
  match action {
    :grow(new) | :strike(new) => {
      NewPot { by, link, parent, variety, can_spare } = new
      @add(Pot {
        home: Int(by),
        origin: link.name,
        parent: parent % @pots.size,
        variety,
        can_spare,
        has_roots: action is :grow(_),
      })
    }
    :ask(wish) => {
      replaces = wish.replaces.map(pick => pick % @pots.size)
      if not @ask(Int(wish.by), wish.pot % @pots.size, wish.piece, replaces) { return }
      if wish.gets_to is not :asked { @answer(@asks.size - 1, :promised) }
      if wish.gets_to is :received { @answer(@asks.size - 1, :received) }
    }
    :make_good(lost, pick) => @make_good(lost % @pots.size, pick)
    :answer(pick, answer, by) => if @asks.size > 0 {
      @answer(pick % @asks.size, answer, by.map(regular => Int(regular)))
    }
    :bring(by, origin, variety) => @add(Pot { home: Int(by), origin: origin.name, variety })
    :change(pick, change) => {
      // By chance alone, few revivals would find a dead pot, and few rootings one without roots.
      fitting = positions(@pots.size).filter(at => {
        (change is :revive and @pots[at].is_dead) or (change is :root and not @pots[at].has_roots)
      })

      at = if fitting.size > 0 { fitting[pick % fitting.size] } else { pick % @pots.size }
      @change(@pots[at].home, at, change)
    }
    :meddle(by, pick, change) => @change(Int(by), pick % @pots.size, change)
    :step_in(pick, change) => @change(none, pick % @pots.size, change)
    :erase_contact(who) => {
      edit home = @homes[Int(who)]
      reply = organizer().patch("/households/{Int(who) + 1}", `{"contact":"erased"}`)
      expect reply.status() == if home.is_away { 200 } else { 403 }
      if home.is_away { home.contact = "erased" }
    }
    :identify(by, pick, word) => @identify(Int(by), pick % @pots.size, word)
    :withdraw(pick, by) => if @opinions.size > 0 {
      at = pick % @opinions.size
      @withdraw(by.map(regular => Int(regular)) else @opinions[at].expert, at)
    }
    :name_or_dismiss_expert(who) => {
      edit home = @homes[Int(who)]
      home.is_expert = not home.is_expert
      reply = organizer().patch("/members/{home.person.id}", "\{\"is_expert\":{home.is_expert}}")
      expect reply.status() == 200
    }
    :make_or_fill_room(who) => {
      home = Int(who)
      has_room = not @homes[home].has_room
      reply =
        @homes[home].person.client.patch("/households/{home + 1}", "\{\"has_room\":{has_room}}")
      if @expect_status(home, reply, 200) { @homes[home].has_room = has_room }
    }
    :leave_or_return(who) => @leave_or_return(Int(who))
  }
}

// ## Comparing their answers

// The parts of the replies that the model has an answer for.

data WithId is Json { id: Int }
data Household is Json { contact: Text?, has_room: Bool, has_left: Bool }
data Summary is Json { safety: Text, identified_as: Text?, has_clash: Bool }
data Usage is Json { name: Text, expert_ids: List<Int>, plant_ids: List<Int> }
data Identification is Json { id: Int, plant_id: Int, expert_id: Int, name: Text }
data Replacement is Json { plant: WithId, household: WithId, via: List<Int> }

data Plant is Json {
  id: Int,
  household_id: Int,
  origin: Text,
  parent_id: Int?,
  variety: Text?,
  status: Text,
  can_spare: Bool,
  line_id: Int,
  line: Summary,
  replaced_by: Int?,
}

data Line is Json {
  id: Int,
  safety: Text,
  keepers: List<Int>,
  rescuers: List<Int>,
  living_plants: Int,
  identified_as: Text?,
  identifications: List<Identification>,
  has_clash: Bool,
  names: List<Usage>,
}

data Request is Json {
  id: Int,
  plant_id: Int,
  giver_id: Int,
  asker_id: Int,
  origin: Text,
  status: Text,
  new_plant_id: Int?,
  replaces_id: Int?,
}

data Suggestion is Json {
  household: WithId,
  has_lost_it_before: Bool,
  is_near_keeper: Bool,
  living_plants: Int,
}

data NewKeepers is Json { safety: Text, spare_plant_ids: List<Int>, items: List<Suggestion> }

fn items_at<T: Json + Owned>(path: Str) -> List<T> {
  json.decode<List<T>>(look_up(path).json_at("items"))
}

fn Model.expect_households(self) {
  expect items_at<Household>("/households") == @homes.map(home => {
    Household { contact: home.contact, has_room: home.has_room, has_left: home.is_away }
  })

  reader = @homes.first_where(home => not home.is_away) else return
  shown = json.decode<List<Household>>(reader.person.client.get("/households").json_at("items"))
  expect shown.map(household => household.contact)
    == @homes.map(home => if home.is_away { none } else { some(home.contact) })
}

fn Model.expect_plants(self) {
  listed = items_at<Plant>("/plants")
  expect listed.size == @pots.size
  for at, pot in @pots {
    expect listed[at] == Plant {
      id: at + 1,
      household_id: pot.home + 1,
      origin: pot.origin,
      parent_id: pot.parent.map(parent => parent + 1),
      variety: pot.variety.map(word => copy word.typed),
      status: @status_of(at),
      can_spare: pot.can_spare,
      line_id: @first_of(at) + 1,
      line: Summary {
        safety: @safety_of(at),
        identified_as: @identified_as(at),
        has_clash: @has_clash(at),
      },
      replaced_by: @replacement_of(at).map(piece => piece + 1),
    }
  }
}

fn Model.expect_requests(self) {
  expect items_at<Request>("/requests") == positions(@asks.size).map(at => {
    ask = @asks[at]
    Request {
      id: at + 1,
      plant_id: ask.pot + 1,
      giver_id: @pots[ask.pot].home + 1,
      asker_id: ask.home + 1,
      origin: ask.origin,
      status: ask.status,
      new_plant_id: ask.new_pot.map(pot => pot + 1),
      replaces_id: ask.replaces.map(pot => pot + 1),
    }
  })
}

// Nothing says which of two equally near copies comes first, so either will do.
fn Model.expect_replacements(self, lost: Int) {
  ways = @spares_in(lost).filter(spare => spare != lost).map(spare => @way(spare, lost))
  var nearest = Map<Int, Int>()  // The size of the shortest way, by household.
  for way in ways.sorted_by(way => way.size) {
    _ = nearest.get_or_insert(@pots[way[0]].home, way.size)
  }

  offers = items_at<Replacement>("/plants/{lost + 1}/replacements")
  expect offers.map(offer => offer.via.size) == nearest.values().first_items(20)
  for offer in offers {
    way = offer.via.map(id => id - 1)
    expect ways.has(way) and offer.plant.id == way[0] + 1
    expect offer.household.id == @pots[way[0]].home + 1
    expect nearest.swap_remove(offer.household.id - 1) == way.size
  }
}

fn Model.expect_line(self, first: Int, line: Line) {
  names = line.names.map(usage => Usage {
    name: (Word.all.first_where(word => word.typed == usage.name)
      else panic("nobody typed that")).meant,
    expert_ids: usage.expert_ids.sorted(),
    plant_ids: usage.plant_ids.sorted(),
  })

  expect Line { ..line, names: names.sorted_by(usage => usage.name[..]) } == Line {
    id: first + 1,
    safety: @safety_of(first),
    keepers: @keepers_of(first),
    rescuers: @rescuers_of(first),
    living_plants: @copies_of(first).count(at => @is_kept(at)),
    identified_as: @identified_as(first),
    identifications: @opinions_of(first).map(one => Identification {
      id: one.id,
      plant_id: one.pot + 1,
      expert_id: @homes[one.expert].person.id,
      name: one.word.typed,
    }),
    has_clash: @has_clash(first),
    names: @names_of(first),
  }

  found = json.decode<NewKeepers>(look_up("/lines/{first + 1}/new-keepers").body)
  expect found.safety == @safety_of(first) and found.items == @suggestions_for(first)
  expect found.spare_plant_ids.sorted() == @spares_in(first).map(at => at + 1)
}

fn Model.expect_lines(self) {
  firsts = positions(@pots.size).filter(at => @first_of(at) == at)
  listed = items_at<Line>("/lines")
  expect listed.size == firsts.size
  for at, first in firsts { @expect_line(first, listed[at]) }

  for safety in ["", "lost", "at_risk", "safe"] {
    for has_clash in ["", "true", "false"] {
      for has_rescuers in ["", "true", "false"] {
        query = "safety={safety}&has_clash={has_clash}&has_rescuers={has_rescuers}"
        expect items_at<Line>("/lines?{query}") == listed.filter(line => {
          (safety == "" or safety == line.safety)
            and (has_clash == "" or has_clash == "{line.has_clash}")
            and (has_rescuers == "" or has_rescuers == "{line.rescuers.size > 0}")
        })
      }
    }
  }
}

// The three regulars, who are all experts, and one plant of Anna's.
fn Model.start() -> Model {
  var model = Model {}
  for regular in Regular.all {
    model.admit(regular.name, regular.place, regular.has_room)

    // So members' ids aren't households'.
    _ = join_household("{regular.name}'s partner", model.homes.size)
  }

  model.act(:bring(:anna, :acquired, none))
  model
}

fn Model.expect_same(self) {
  @expect_households()
  @expect_plants()
  @expect_requests()
  for at in 0..@pots.size { @expect_replacements(at) }
  @expect_lines()
}

test "the server agrees with a plain list of pots" (story: Story) {
  set_time_limit(5m)
  with_server(() => {
    var model = Model.start()
    for pot in story.first_pots { model.act(:grow(pot)) }
    if story.crowd is some(crowd) {
      for newcomer in crowd { model.welcome(newcomer) }
    }

    // These name no lost pot, since none has died yet and they'd all be refused.
    for wish in story.first_wishes { model.act(:ask(Wish { ..wish, replaces: none })) }
    for action in story.then {
      model.expect_plants()
      model.act(action)
    }

    model.expect_same()
  })
}

// A plain `stet test` generates only a few histories, so these four have every kind of action.
const eventful: List<Action> = [
  :grow(NewPot { by: :bruno, link: :cutting, parent: 0, variety: :arp, can_spare: true }),
  :grow(NewPot { by: :carla, link: :division, parent: 1, variety: :quoted_arp, can_spare: true }),
  :grow(NewPot { by: :carla, link: :sowing, parent: 2, variety: :gorizia, can_spare: true }),
  :grow(NewPot { by: :anna, link: :cutting, parent: 3, variety: none, can_spare: false }),
  :identify(:bruno, 2, :quoted_arp),
  :identify(:carla, 0, :gorizia),
  :identify(:anna, 4, :arp),
  :change(1, :lose),
  :change(1, :spare(true)),
  :meddle(:anna, 1, :revive),
  :change(0, :revive),
  :change(4, :spare(true)),
  :change(2, :rename(:gorizia)),
  :identify(:carla, 0, :arp),
  :change(2, :rename(none)),
  :name_or_dismiss_expert(:bruno),
  :identify(:bruno, 2, :gorizia),
  :withdraw(0, :carla),
  :withdraw(0, none),
  :change(0, :correct(:cutting, 4)),
  :change(1, :detach(:acquired)),
  :change(3, :correct(:division, 0)),
  :bring(:bruno, :sowing, :arp),
  :make_or_fill_room(:carla),
  :leave_or_return(:carla),
  :grow(NewPot { by: :carla, link: :cutting, parent: 0, variety: none, can_spare: true }),
  :change(1, :lose),
  :step_in(3, :correct(:sowing, 0)),
  :step_in(3, :correct(:cutting, 4)),
  :step_in(3, :rename(:hybrid)),
  :step_in(4, :detach(:acquired)),
  :erase_contact(:carla),
  :erase_contact(:anna),
  :leave_or_return(:carla),
  :change(3, :rename(:hybrid_with_x)),
  :identify(:anna, 4, :hybrid),
  :leave_or_return(:bruno),
  :step_in(1, :correct(:cutting, 3)),
  :step_in(1, :revive),
]

const rescues: List<Action> = [
  :change(0, :rename(:arp)),
  :ask(Wish { by: :anna, pot: 0, piece: :cutting, gets_to: :asked }),
  :ask(Wish { by: :bruno, pot: 0, piece: :division, gets_to: :asked }),
  :ask(Wish { by: :bruno, pot: 0, piece: :cutting, gets_to: :asked }),
  :answer(0, :promised, :bruno),
  :answer(0, :cancelled, :carla),
  :answer(0, :received, none),
  :answer(0, :promised, none),
  :ask(Wish { by: :carla, pot: 0, piece: :cutting, gets_to: :asked }),
  :change(0, :lose),
  :answer(0, :received, none),
  :answer(0, :received, none),
  :change(0, :revive),
  :change(1, :rename(:gorizia)),
  :change(1, :spare(true)),
  :ask(Wish { by: :carla, pot: 1, piece: :cutting, gets_to: :asked }),
  :step_in(1, :root),
  :leave_or_return(:bruno),
  :leave_or_return(:bruno),
  :change(0, :root),
  :change(1, :spare(true)),
  :ask(Wish { by: :anna, pot: 1, piece: :cutting, gets_to: :promised }),
  :change(1, :correct(:sowing, 0)),
  :answer(2, :declined, none),
  :ask(Wish { by: :carla, pot: 1, piece: :cutting, gets_to: :received }),
  :ask(Wish { by: :anna, pot: 1, piece: :cutting, gets_to: :promised }),
  :change(2, :lose),
  :change(0, :root),
  :leave_or_return(:bruno),
  :strike(NewPot { by: :carla, link: :sowing, parent: 0, variety: none, can_spare: false }),
  :strike(NewPot { by: :carla, link: :cutting, parent: 0, variety: none, can_spare: true }),
  :strike(NewPot { by: :carla, link: :cutting, parent: 0, variety: :hybrid, can_spare: false }),
  :change(3, :detach(:acquired)),
]

const losses: List<Action> = [
  :change(0, :rename(:arp)),
  :grow(NewPot { by: :bruno, link: :cutting, parent: 0, variety: :gorizia, can_spare: false }),
  :grow(NewPot { by: :carla, link: :cutting, parent: 0, variety: none, can_spare: true }),
  :grow(NewPot { by: :anna, link: :sowing, parent: 0, variety: none, can_spare: true }),
  :ask(Wish { by: :bruno, pot: 0, piece: :cutting, gets_to: :asked, replaces: 1 }),
  :change(1, :lose),
  :ask(Wish { by: :carla, pot: 0, piece: :cutting, gets_to: :asked, replaces: 1 }),
  :ask(Wish { by: :bruno, pot: 3, piece: :cutting, gets_to: :asked, replaces: 1 }),
  :ask(Wish { by: :bruno, pot: 2, piece: :division, gets_to: :received, replaces: 1 }),
  :make_good(1, 0),
  :change(0, :root),
  :change(2, :correct(:sowing, 0)),
  :change(2, :correct(:cutting, 0)),
  :make_good(4, 0),
  :leave_or_return(:bruno),
  :step_in(1, :detach(:acquired)),
  :leave_or_return(:bruno),
  :change(1, :correct(:cutting, 2)),
  :change(0, :revive),
]

const mistakes: List<Action> = [
  :grow(NewPot { by: :bruno, link: :division, parent: 0, variety: :gorizia, can_spare: true }),
  :grow(NewPot { by: :carla, link: :cutting, parent: 1, variety: :arp, can_spare: true }),
  :make_good(2, 0),
  :ask(Wish { by: :anna, pot: 1, piece: :cutting, gets_to: :promised }),
  :ask(Wish { by: :carla, pot: 1, piece: :cutting, gets_to: :asked }),
  :change(0, :unroot),
  :change(2, :unroot),
  :meddle(:anna, 1, :unroot),
  :change(1, :unroot),
  :change(3, :unroot),
  :answer(1, :received, none),
  :answer(2, :promised, none),
  :change(1, :spare(true)),
  :leave_or_return(:bruno),
  :step_in(1, :unroot),
  :leave_or_return(:bruno),
  :change(1, :detach(:sowing)),
  :change(1, :unroot),
  :change(0, :root),
  :change(1, :unroot),
]

test "the server agrees with it after each kind of action" {
  set_time_limit(5m)
  actions = [eventful, rescues, losses, mistakes][each(0..4)]
  with_server(() => {
    var model = Model.start()
    for action in actions {
      model.act(action)
      model.expect_same()
    }
  })
}

test "the server agrees with it as a crowd fills the lists, and then overflows them" {
  set_time_limit(5m)
  with_server(() => {
    var model = Model.start()
    model.act(:bring(:carla, :acquired, none))
    model.act(:grow(NewPot {
      by: :bruno,
      link: :cutting,
      parent: 1,
      variety: none,
      can_spare: true,
    }))

    model.act(:change(2, :lose))

    // The first are a long chain, far from Carla. So the nearest, and the likeliest, come last.
    for at in 0..22 {
      model.welcome(Newcomer {
        place: if at < 15 { :studi } else { :ambrogio },
        parent: if at < 15 { at } else { at % 3 },
      })

      model.expect_replacements(0)
      model.expect_lines()
    }

    model.expect_same()
    expect items_at<Replacement>("/plants/1/replacements").size == 20
    expect items_at<Suggestion>("/lines/2/new-keepers").size == 10
  })
}
