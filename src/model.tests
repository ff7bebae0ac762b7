// Compares the whole server with a slow model, which is written from SPEC.md and NOTES.md and calls
// none of the program's code. This is what checks the SQL around the proved functions.
import keys
import server/scenarios { TestClient }
import ./scenes { Person, ints_in, join, organizer, with_server }

with scenarios
with keys.Keys, KeyChecks = scenes.fake_keys()

table Home | has_room: Bool {
  anna     | true
  bruno    | true
  carla    | false
}

table Word   | typed: Str | meant: Str {
  arp        | "Arp"      | "arp"
  quoted_arp | "'ARP'"    | "arp"
  gorizia    | "Gorizia"  | "gorizia"
}

type Link = cutting | division | sowing

// This stands for one of the pots so far, counting around.
type Pick = Int where 0 <= it < 12

data NewPot { home: Home, link: Link, parent: Pick, variety: Word?, can_spare: Bool }

type Action =
  | grow(NewPot)
  | lose(Pick)
  | identify(Home, Pick, Word)
  | correct(Pick, Link, Pick)
  | leave_or_return(Home)

data Story { first_pots: [NewPot; 5], then: List<Action> } where then.size <= 10

// A pot's id is its position plus one.
data Pot {
  home: Home,
  source: (Link, Int)? = none,
  variety: Word? = none,
  can_spare: Bool = true,
  is_dead: Bool = false,
}

data Model { pots: List<Pot>, opinions: Map<(Home, Int), Word> = Map(), away: Set<Home> = Set() }

fn Model.is_kept(self, at: Int) -> Bool { not @pots[at].is_dead and not @away.has(@pots[at].home) }

// Two pots are the same plant if their cuttings and divisions go back to the same one.
fn Model.first_of(self, at: Int) -> Int {
  if @pots[at].source is some((link, parent)) and link != :sowing { @first_of(parent) } else { at }
}

fn Model.comes_from(self, at: Int, ancestor: Int) -> Bool {
  at == ancestor or (@pots[at].source is some((_, parent)) and @comes_from(parent, ancestor))
}

fn Model.positions(self) -> List<Int> { List.filled_by(@pots.size, at => at) }

fn Model.copies_of(self, at: Int) -> List<Int> {
  @positions().filter(other => @first_of(other) == @first_of(at))
}

// The ids of the households that have one of these pots, in order.
fn Model.homes_of(self, pots: [Int]) -> List<Int> {
  Home.all.filter(home => pots.any(at => @pots[at].home == home)).map(home => Int(home) + 1)
}

fn Model.keepers_of(self, at: Int) -> List<Int> {
  @homes_of(@copies_of(at).filter(other => @is_kept(other)))
}

fn Model.safety_of(self, at: Int) -> Text {
  match @keepers_of(at).size {
    0 => "lost"
    1 => "at_risk"
    else => "safe"
  }
}

fn Model.expert_names(self, at: Int) -> List<Text> {
  @opinions.filter_map((key, word) => if @copies_of(at).has(key.1) {
    copy word.meant
  } else {
    none
  })
}

fn Model.has_clash(self, at: Int) -> Bool {
  kept = @copies_of(at).filter(other => @is_kept(other))
  varieties = kept.filter_map(other => @pots[other].variety.map(word => copy word.meant))
  Set.of(varieties + @expert_names(at)).size > 1
}

fn Model.status_for(self, home: Home, usual: Int) -> Int {
  if @away.has(home) { 401 } else { usual }
}

// Takes the action in both the model and the server.
fn Model.act(edit self, people: [Person], action: Action) {
  match action {
    :grow(NewPot { home, link, parent, variety, can_spare }) => {
      from = parent % @pots.size
      typed = if variety is some(word) { "\"{word.typed}\"" } else { "null" }
      more = "\"variety\":{typed},\"can_spare\":{can_spare}"
      expect people[Int(home)].record(link.name, from + 1, more).status() == @status_for(home, 201)
      if not @away.has(home) {
        @pots.push(Pot { home, source: (link, from), variety, can_spare })
      }
    }
    :lose(pick) => {
      at = pick % @pots.size
      home = @pots[at].home
      reply = people[Int(home)].client.put("/plants/{at + 1}/death", `{}`)
      expect reply.status() == @status_for(home, 200)
      if not @away.has(home) { @pots[at].is_dead = true }
    }
    :identify(home, pick, word) => {
      at = pick % @pots.size
      expect people[Int(home)].identify(at + 1, word.typed).status() == @status_for(home, 200)
      if not @away.has(home) { @opinions[(home, at)] = word }
    }
    :correct(pick, link, parent) => {
      (at, from) = (pick % @pots.size, parent % @pots.size)
      home = @pots[at].home
      status = @status_for(home, if @comes_from(from, at) { 409 } else { 200 })
      expect people[Int(home)].correct(at + 1, link.name, from + 1).status() == status
      if status == 200 { @pots[at].source = (link, from) }
    }
    :leave_or_return(home) => {
      path = "/households/{Int(home) + 1}/departure"
      if @away.swap_remove(home) {
        expect organizer().delete(path).status() == 204
        expect people[Int(home)].client.patch(
          "/households/{Int(home) + 1}",
          "\{\"has_room\":{home.has_room}}",
        ).status() == 200
      } else {
        expect organizer().put(path, "").status() == 204
        @away.add(home)
        for edit pot in @pots {
          if pot.home == home { pot.can_spare = false }
        }
      }
    }
  }
}

fn Model.expect_plants(self, reader: TestClient) {
  listed = reader.get("/plants")
  for at in @positions() {
    expect listed.int_at("items.{at}.line_id") == @first_of(at) + 1
    expect listed.text_at("items.{at}.line.safety") == @safety_of(at)
    expect listed.json_at("items.{at}.line.has_clash") == "{@has_clash(at)}"
    names = Set.of(@expert_names(at)).keys()
    expect listed.json_at("items.{at}.line.identified_as").replace("'", "").lower_ascii()
      == if names.size == 1 { "\"{names[0]}\"" } else { "null" }

    spares =
      @copies_of(at).filter(other => other != at and @is_kept(other) and @pots[other].can_spare)
    offers = reader.get("/plants/{at + 1}/replacements")
    expect ints_in(offers, "items", "household.id").sorted() == @homes_of(spares)
    expect ints_in(offers, "items", "plant.id").all(id => spares.has(id - 1))
  }
}

fn Model.expect_lines(self, reader: TestClient) {
  ids = @positions().filter(at => @first_of(at) == at).map(at => at + 1)
  for safety in ["lost", "at_risk", "safe"] {
    expect ints_in(reader.get("/lines?safety={safety}"), "items", "id")
      == ids.filter(id => @safety_of(id - 1) == safety)
  }

  expect ints_in(reader.get("/lines?has_clash=true"), "items", "id")
    == ids.filter(id => @has_clash(id - 1))

  with_room =
    Home.all.filter(home => home.has_room and not @away.has(home)).map(home => Int(home) + 1)
  for id in ids {
    keepers = @keepers_of(id - 1)
    expect ints_in(reader.get("/lines/{id}/new-keepers"), "items", "household.id").sorted()
      == with_room.filter(home => keepers.size == 1 and not keepers.has(home))
  }
}

test "the server agrees with a plain list of pots" (story: Story) {
  set_time_limit(5m)
  with_server(() => {
    people = Home.all.map(home => join(home.name, has_room: home.has_room, is_expert: true))
    _ = people[0].grow("acquired", more: scenes.spare)
    var model = Model { pots: [Pot { home: :anna }] }
    for pot in story.first_pots { model.act(people, :grow(pot)) }
    for action in story.then { model.act(people, action) }
    model.expect_plants(organizer())
    model.expect_lines(organizer())
  })
}
