// Compares the whole server with a slow model, which is written from SPEC.md and NOTES.md and calls
// none of the program's code. This is what checks the SQL around the proved functions.
import json
import keys
import server/scenarios { TestClient }
import ./scenes { Person, ints_in, join, organizer, with_server }

with scenarios
with keys.Keys, KeyChecks = scenes.fake_keys()

// ## Histories

table Regular | has_room: Bool {
  anna        | true
  bruno       | true
  carla       | false
}

table Word   | typed: Str | meant: Str {
  arp        | "Arp"      | "arp"
  quoted_arp | "'ARP'"    | "arp"
  gorizia    | "Gorizia"  | "gorizia"
}

// This stands for one of the pots or identifications so far, counting around.
type Pick = Int where 0 <= it < 12

type Link = cutting | division | sowing
type Outside = acquired | sowing  // It has no parent in the exchange.

data NewPot { by: Regular, link: Link, parent: Pick, variety: Word?, can_spare: Bool }

type Change = lose | revive | rename(Word?) | spare(Bool) | correct(Link, Pick) | detach(Outside)

type Action =
  | grow(NewPot)
  | bring(Regular, Outside, Word?)
  | change(Pick, Change)
  | meddle(Regular, Pick, Change)  // The pot needn't be theirs.
  | identify(Regular, Pick, Word)
  | withdraw(Pick, Regular?)  // With nobody named, its author does.
  | name_or_dismiss_expert(Regular)
  | make_or_fill_room(Regular)
  | leave_or_return(Regular)

data Story { first_pots: [NewPot; 5], then: List<Action> } where then.size <= 16

// ## The model
// A household, its one member and a pot each have their position plus one as their id.

data Home { person: Person, has_room: Bool, is_expert: Bool = true, is_away: Bool = false }

data Pot {
  home: Int,
  origin: Text,
  parent: Int? = none,
  variety: Word? = none,
  can_spare: Bool = true,
  is_dead: Bool = false,
}

data Opinion { id: Int, expert: Int, pot: Int, word: Word }

data Model { homes: List<Home>, pots: List<Pot> = [], opinions: List<Opinion> = [] }

fn Model.is_kept(self, at: Int) -> Bool {
  not @pots[at].is_dead and not @homes[@pots[at].home].is_away
}

// Two pots are the same plant if their cuttings and divisions go back to the same one.
fn Model.first_of(self, at: Int) -> Int {
  if @pots[at].parent is some(parent) and @pots[at].origin != "sowing" {
    @first_of(parent)
  } else {
    at
  }
}

fn Model.comes_from(self, at: Int, ancestor: Int) -> Bool {
  at == ancestor or (@pots[at].parent is some(parent) and @comes_from(parent, ancestor))
}

fn positions(count: Int) -> List<Int> { List.filled_by(count, at => at) }

fn Model.copies_of(self, at: Int) -> List<Int> {
  positions(@pots.size).filter(other => @first_of(other) == @first_of(at))
}

// The ids of the households that have one of these pots, in order.
fn Model.homes_of(self, pots: [Int]) -> List<Int> {
  positions(@homes.size)
    .filter(home => pots.any(at => @pots[at].home == home))
    .map(home => home + 1)
}

fn Model.keepers_of(self, at: Int) -> List<Int> {
  @homes_of(@copies_of(at).filter(other => @is_kept(other)))
}

fn Model.safety_of(self, at: Int) -> Text {
  match @keepers_of(at).size {
    0 => "lost"
    1 => "at_risk"
    else => "safe"
  }
}

fn Model.expert_names(self, at: Int) -> List<Text> {
  @opinions
    .filter(opinion => @first_of(opinion.pot) == @first_of(at))
    .map(opinion => copy opinion.word.meant)
}

fn Model.has_clash(self, at: Int) -> Bool {
  kept = @copies_of(at).filter(other => @is_kept(other))
  varieties = kept.filter_map(other => @pots[other].variety.map(word => copy word.meant))
  Set.of(varieties + @expert_names(at)).size > 1
}

// ## Acting on both the model and the server

// Expects the usual status, unless the caller's household has left. Returns true if it was done.
fn Model.expect_status(self, home: Int, reply: scenarios.Reply, usual: Int) -> Bool {
  expect reply.status() == if @homes[home].is_away { 401 } else { usual }
  reply.status() < 300
}

fn variety_json(variety: Word?) -> Text { json.encode(variety.map(word => copy word.typed)) }

fn Model.add(edit self, pot: Pot) {
  more = "\"variety\":{variety_json(pot.variety)},\"can_spare\":{pot.can_spare}"
  reply = @homes[pot.home].person.record(pot.origin, pot.parent.map(at => at + 1), more)
  if @expect_status(pot.home, reply, 201) { @pots.push(pot) }
}

fn Model.change(edit self, home: Int, at: Int, change: Change) {
  person = @homes[home].person
  path = "/plants/{at + 1}"
  var pot = copy @pots[at], is_refused = false
  reply = match change {
    :lose => {
      pot = Pot { ..pot, is_dead: true, can_spare: false }
      person.client.put("{path}/death", `{}`)
    }
    :revive => {
      pot.is_dead = false
      person.client.delete("{path}/death")
    }
    :rename(variety) => {
      pot.variety = variety
      person.client.patch(path, "\{\"variety\":{variety_json(variety)}}")
    }
    :spare(can_spare) => {
      pot.can_spare = can_spare
      is_refused = can_spare and pot.is_dead
      person.client.patch(path, "\{\"can_spare\":{can_spare}}")
    }
    :correct(link, pick) => {
      parent = pick % @pots.size
      pot = Pot { ..pot, origin: link.name, parent }
      is_refused = @comes_from(parent, at)
      person.correct(at + 1, link.name, parent + 1)
    }
    :detach(origin) => {
      pot = Pot { ..pot, origin: origin.name, parent: none }
      person.correct(at + 1, origin.name)
    }
  }

  usual = if pot.home != home { 404 } else if is_refused { 409 } else { 200 }
  if @expect_status(home, reply, usual) { @pots[at] = pot }
}

fn Model.identify(edit self, expert: Int, pot: Int, word: Word) {
  reply = @homes[expert].person.identify(pot + 1, word.typed)
  if not @expect_status(expert, reply, if @homes[expert].is_expert { 200 } else { 403 }) { return }
  if @opinions.find_where(opinion => opinion.expert == expert and opinion.pot == pot) is some(at) {
    @opinions[at].word = word
  } else {
    @opinions.push(Opinion { id: reply.int_at("id"), expert, pot, word })
  }
}

fn Model.withdraw(edit self, home: Int, at: Int) {
  reply = @homes[home].person.client.delete("/identifications/{@opinions[at].id}")
  if @expect_status(home, reply, if @opinions[at].expert == home { 204 } else { 404 }) {
    _ = @opinions.remove(at)
  }
}

fn Model.leave_or_return(edit self, home: Int) {
  path = "/households/{home + 1}/departure"
  if @homes[home].is_away {
    expect organizer().delete(path).status() == 204
    @homes[home].is_away = false
    return
  }

  expect organizer().put(path, "").status() == 204
  @homes[home].is_away = true
  @homes[home].has_room = false
  for edit pot in @pots {
    if pot.home == home { pot.can_spare = false }
  }
}

fn Model.act(edit self, action: Action) {
  match action {
    :grow(NewPot { by, link, parent, variety, can_spare }) => {
      @add(Pot {
        home: Int(by),
        origin: link.name,
        parent: parent % @pots.size,
        variety,
        can_spare,
      })
    }
    :bring(by, origin, variety) => @add(Pot { home: Int(by), origin: origin.name, variety })
    :change(pick, change) => {
      // By chance alone, few revivals would find a dead pot.
      dead = positions(@pots.size).filter(at => @pots[at].is_dead)
      at = if change is :revive and dead.size > 0 {
        dead[pick % dead.size]
      } else {
        pick % @pots.size
      }

      @change(@pots[at].home, at, change)
    }
    :meddle(by, pick, change) => @change(Int(by), pick % @pots.size, change)
    :identify(by, pick, word) => @identify(Int(by), pick % @pots.size, word)
    :withdraw(pick, by) => if @opinions.size > 0 {
      at = pick % @opinions.size
      @withdraw(by.map(regular => Int(regular)) else @opinions[at].expert, at)
    }
    :name_or_dismiss_expert(who) => {
      edit home = @homes[Int(who)]
      home.is_expert = not home.is_expert
      reply = organizer().patch("/members/{Int(who) + 1}", "\{\"is_expert\":{home.is_expert}}")
      expect reply.status() == 200
    }
    :make_or_fill_room(who) => {
      home = Int(who)
      has_room = not @homes[home].has_room
      reply =
        @homes[home].person.client.patch("/households/{home + 1}", "\{\"has_room\":{has_room}}")
      if @expect_status(home, reply, 200) { @homes[home].has_room = has_room }
    }
    :leave_or_return(who) => @leave_or_return(Int(who))
  }
}

// ## Comparing their answers

fn Model.expect_plants(self, reader: TestClient) {
  listed = reader.get("/plants")
  for at in 0..@pots.size {
    expect listed.int_at("items.{at}.line_id") == @first_of(at) + 1
    expect listed.text_at("items.{at}.line.safety") == @safety_of(at)
    expect listed.json_at("items.{at}.line.has_clash") == "{@has_clash(at)}"
    names = Set.of(@expert_names(at)).keys()
    expect listed.json_at("items.{at}.line.identified_as").replace("'", "").lower_ascii()
      == if names.size == 1 { "\"{names[0]}\"" } else { "null" }

    spares =
      @copies_of(at).filter(other => other != at and @is_kept(other) and @pots[other].can_spare)
    offers = reader.get("/plants/{at + 1}/replacements")
    expect ints_in(offers, "items", "household.id").sorted() == @homes_of(spares)
    expect ints_in(offers, "items", "plant.id").all(id => spares.has(id - 1))
  }
}

fn Model.expect_lines(self, reader: TestClient) {
  ids = positions(@pots.size).filter(at => @first_of(at) == at).map(at => at + 1)
  for safety in ["lost", "at_risk", "safe"] {
    expect ints_in(reader.get("/lines?safety={safety}"), "items", "id")
      == ids.filter(id => @safety_of(id - 1) == safety)
  }

  expect ints_in(reader.get("/lines?has_clash=true"), "items", "id")
    == ids.filter(id => @has_clash(id - 1))

  with_room = positions(@homes.size).filter(home => @homes[home].has_room).map(home => home + 1)
  for id in ids {
    keepers = @keepers_of(id - 1)
    expect ints_in(reader.get("/lines/{id}/new-keepers"), "items", "household.id").sorted()
      == with_room.filter(home => keepers.size == 1 and not keepers.has(home))
  }
}

// The three regulars, who are all experts, and one plant of Anna's.
fn Model.start() -> Model {
  var model = Model {
    homes: Regular.all.map(regular => Home {
      person: join(regular.name, has_room: regular.has_room, is_expert: true),
      has_room: regular.has_room,
    }),
  }

  model.act(:bring(:anna, :acquired, none))
  model
}

fn Model.expect_same(self) {
  @expect_plants(organizer())
  @expect_lines(organizer())
}

test "the server agrees with a plain list of pots" (story: Story) {
  set_time_limit(5m)
  with_server(() => {
    var model = Model.start()
    for pot in story.first_pots { model.act(:grow(pot)) }
    for action in story.then { model.act(action) }
    model.expect_same()
  })
}

// A plain `stet test` generates only a few histories, so this one has every kind of action.
const eventful: List<Action> = [
  :grow(NewPot { by: :bruno, link: :cutting, parent: 0, variety: :arp, can_spare: true }),
  :grow(NewPot { by: :carla, link: :division, parent: 1, variety: :quoted_arp, can_spare: true }),
  :grow(NewPot { by: :carla, link: :sowing, parent: 2, variety: :gorizia, can_spare: true }),
  :grow(NewPot { by: :anna, link: :cutting, parent: 3, variety: none, can_spare: false }),
  :identify(:bruno, 2, :quoted_arp),
  :identify(:carla, 0, :gorizia),
  :identify(:anna, 4, :arp),
  :change(1, :lose),
  :change(1, :spare(true)),
  :meddle(:anna, 1, :revive),
  :change(0, :revive),
  :change(4, :spare(true)),
  :change(2, :rename(:gorizia)),
  :identify(:carla, 0, :arp),
  :change(2, :rename(none)),
  :name_or_dismiss_expert(:bruno),
  :identify(:bruno, 2, :gorizia),
  :withdraw(0, :carla),
  :withdraw(0, none),
  :change(0, :correct(:cutting, 4)),
  :change(1, :detach(:acquired)),
  :change(3, :correct(:division, 0)),
  :bring(:bruno, :sowing, :arp),
  :make_or_fill_room(:carla),
  :leave_or_return(:carla),
  :grow(NewPot { by: :carla, link: :cutting, parent: 0, variety: none, can_spare: true }),
  :change(1, :lose),
  :leave_or_return(:carla),
]

test "the server agrees with it after each kind of action" {
  set_time_limit(5m)
  with_server(() => {
    var model = Model.start()
    for action in eventful {
      model.act(action)
      model.expect_same()
    }
  })
}
