// Does each action to both the server and the model, and checks that the server accepts or refuses
// it as the model says.
import json
import server/scenarios
import ../scenes { correct_as, join, join_household, organizer, rooting }
import ./histories { Action, Answer, Change, NewPot, Newcomer, Piece, Place, Regular, Word }
import ./model { Ask, Home, Model, Opinion, Pot, positions }

// The three regulars, who are all experts, and one plant of Anna's.
pub fn start() -> Model {
  var model = Model {}
  for regular in Regular.all {
    model.admit(regular.name, regular.place, regular.has_room)

    // So members' ids aren't households'.
    _ = join_household("{regular.name}'s partner", model.homes.size)
  }

  act(edit model, :bring(:anna, :acquired, none))
  model
}

pub fn welcome(edit model: Model, newcomer: Newcomer) {
  home = model.homes.size
  model.admit("newcomer{home}", newcomer.place, true)
  copies = model.copies_of(0)
  model.add(Pot { home, origin: "cutting", parent: copies[newcomer.parent % copies.size] })
}

pub fn act(edit model: Model, action: Action) {
  match action {
    :grow(new) | :strike(new) => {
      NewPot { by, link, parent, variety, can_spare } = new
      model.add(Pot {
        home: Int(by),
        origin: link.name,
        parent: parent % model.pots.size,
        variety,
        can_spare,
        has_roots: action is :grow(_),
      })
    }
    :ask(wish) => {
      replaces = wish.replaces.map(pick => pick % model.pots.size)
      if not model.ask(Int(wish.by), wish.pot % model.pots.size, wish.piece, replaces) { return }
      if wish.gets_to is not :asked { model.answer(model.asks.size - 1, :promised) }
      if wish.gets_to is :received { model.answer(model.asks.size - 1, :received) }
    }
    :make_good(lost, source) => model.make_good(lost % model.pots.size, source % model.pots.size)
    :answer(pick, answer, by) => if model.asks.size > 0 {
      model.answer(pick % model.asks.size, answer, by.map(regular => Int(regular)))
    }
    :bring(by, origin, variety) => model.add(Pot { home: Int(by), origin: origin.name, variety })
    :change(pick, change) => {
      at = pick % model.pots.size
      model.change(model.pots[at].home, at, change)
    }
    :meddle(by, pick, change) => model.change(Int(by), pick % model.pots.size, change)
    :step_in(pick, change) => model.change(none, pick % model.pots.size, change)
    :erase_contact(who) => {
      edit home = model.homes[Int(who)]
      reply = organizer().patch("/households/{Int(who) + 1}", `{"contact":"erased"}`)
      expect reply.status() == if home.is_away { 200 } else { 403 }
      if home.is_away { home.contact = "erased" }
    }
    :identify(by, pick, word) => model.identify(Int(by), pick % model.pots.size, word)
    :withdraw(pick, by) => if model.opinions.size > 0 {
      at = pick % model.opinions.size
      model.withdraw(by.map(regular => Int(regular)) else model.opinions[at].expert, at)
    }
    :name_or_dismiss_expert(who) => {
      edit home = model.homes[Int(who)]
      home.is_expert = not home.is_expert
      reply = organizer().patch("/members/{home.person.id}", "\{\"is_expert\":{home.is_expert}}")
      expect reply.status() == 200
    }
    :make_or_fill_room(who) => {
      home = Int(who)
      has_room = not model.homes[home].has_room
      reply = model.homes[home].person.client.patch(
        "/households/{home + 1}",
        "\{\"has_room\":{has_room}}",
      )
      if model.expect_status(home, reply, 200) { model.homes[home].has_room = has_room }
    }
    :leave_or_return(who) => model.leave_or_return(Int(who))
  }
}

// For a generated action. By chance alone, few revivals would find a dead pot, few rootings one
// without roots, and few losses a spare copy. So here those picks count among the pots that fit.
pub fn aim_and_act(edit model: Model, action: Action) {
  match action {
    :change(pick, change) => {
      fitting = positions(model.pots.size).filter(at => {
        (change is :revive and model.pots[at].is_dead)
          or (change is :root and not model.pots[at].has_roots)
      })

      if fitting.is_empty() { return act(edit model, action) }
      at = fitting[pick % fitting.size]
      model.change(model.pots[at].home, at, change)
    }
    :make_good(lost_pick, pick) => {
      lost = lost_pick % model.pots.size
      fitting = model.spares_in(lost).filter(at => model.pots[at].home != model.pots[lost].home)
      if fitting.is_empty() { return act(edit model, :change(lost_pick, :lose)) }
      model.make_good(lost, fitting[pick % fitting.size])
    }
    else => act(edit model, action)
  }
}

// ## Each kind of action

// Expects the usual status, unless the caller's household has left. Returns true if it was done.
fn Model.expect_status(self, home: Int, reply: scenarios.Reply, usual: Int) -> Bool {
  expect reply.status() == if @homes[home].is_away { 401 } else { usual }
  reply.status() < 300
}

fn variety_json(variety: Word?) -> Text { json.encode(variety.map(word => copy word.typed)) }

fn Model.admit(edit self, name: Str, place: Place, has_room: Bool) {
  @homes.push(Home {
    person: join(name, place.typed, has_room, is_expert: true),
    place,
    contact: "{name}@example.org",
    has_room,
  })
}

fn Model.add(edit self, pot: Pot) {
  more = "\"variety\":{variety_json(pot.variety)},\"can_spare\":{pot.can_spare}"
    + if pot.has_roots { "" } else { ",{rooting}" }
  reply = @homes[pot.home].person.record(pot.origin, pot.parent.map(at => at + 1), more)
  usual = if pot.has_roots {
    201
  } else if pot.origin == "sowing" {
    400
  } else if pot.can_spare {
    409
  } else {
    201
  }

  if @expect_status(pot.home, reply, usual) { @pots.push(pot) }
}

// With no household, the organizer tries it.
fn Model.change(edit self, by: Int?, at: Int, change: Change) {
  client = if by is some(home) { @homes[home].person.client } else { organizer() }
  path = "/plants/{at + 1}"
  var pot = copy @pots[at], is_refused = false
  reply = match change {
    :lose => {
      pot = Pot { ..pot, is_dead: true, can_spare: false }
      client.put("{path}/death", `{}`)
    }
    :revive => {
      pot.is_dead = false
      client.delete("{path}/death")
    }
    :root => {
      pot.has_roots = true
      is_refused = pot.is_dead
      client.put("{path}/rooted", "")
    }
    :unroot => {
      is_piece = pot.origin == "cutting" or pot.origin == "division"
      is_refused = pot.is_dead or (pot.has_roots and not is_piece)
      pot = Pot { ..pot, has_roots: false, can_spare: false }
      client.delete("{path}/rooted")
    }
    :rename(variety) => {
      pot.variety = variety
      client.patch(path, "\{\"variety\":{variety_json(variety)}}")
    }
    :spare(can_spare) => {
      pot.can_spare = can_spare
      is_refused = can_spare and (pot.is_dead or not pot.has_roots)
      client.patch(path, "\{\"can_spare\":{can_spare}}")
    }
    :correct(link, pick) => {
      parent = pick % @pots.size
      pot = Pot { ..pot, origin: link.name, parent }
      is_refused = @comes_from(parent, at)
      correct_as(client, at + 1, link.name, parent + 1)
    }
    :detach(origin) => {
      pot = Pot { ..pot, origin: origin.name, parent: none }
      correct_as(client, at + 1, origin.name)
    }
  }

  if_allowed = if is_refused { 409 } else { 200 }
  if by is some(home) {
    _ = @expect_status(home, reply, if pot.home == home { if_allowed } else { 404 })
  } else {
    is_allowed = @homes[pot.home].is_away and change is :correct(_, _) | :detach(_)
    expect reply.status() == if is_allowed { if_allowed } else { 403 }
  }

  if reply.status() != 200 { return }
  for edit ask in @asks {
    if pot.is_dead and ask.pot == at and ask.status == "asked" { ask.status = "lapsed" }
  }

  @pots[at] = pot
}

// Returns true if the request was made.
fn Model.ask(edit self, home: Int, pot: Int, piece: Piece, replaces: Int?) -> Bool {
  body = json.object()
    .put("label", "sprig")
    .put("origin", piece.name)
    .put("replaces_id", replaces.map(lost => lost + 1))
    .finish()

  reply = @homes[home].person.request(pot + 1, body)
  refusal: Str? = if @pots[pot].home == home {
    "own_plant"
  } else if not @spares_in(pot).has(pot) {
    "not_spare"
  } else if @asks.any(ask => ask.home == home and ask.pot == pot and ask.is_open()) {
    "already_asked"
  } else {
    none
  }

  if reply.status() == 409 { expect refusal == reply.text_at("code") }
  if reply.status() == 400 { expect reply.text_at("field") == "replaces_id" }
  usual = if refusal is not none {
    409
  } else if replaces is some(lost)
      and not (@pots[lost].is_dead and @pots[lost].home == home and @copies_of(pot).has(lost)) {
    400
  } else {
    201
  }

  if not @expect_status(home, reply, usual) { return false }
  @asks.push(Ask { home, pot, origin: piece.name, replaces })
  true
}

fn Model.answer(edit self, at: Int, answer: Answer, by: Int? = none) {
  ask = copy @asks[at]
  giver = @pots[ask.pot].home
  (sender, is_in_time) = match answer {
    :promised => (giver, ask.status == "asked")
    :declined => (giver, ask.is_open())
    :cancelled => (ask.home, ask.is_open())
    :received => (ask.home, ask.status == "promised")
  }

  home = by else sender
  is_repeat = ask.status == answer.name
  usual = if home == sender {
    if is_in_time or is_repeat { 200 } else { 409 }
  } else {
    if home == giver or home == ask.home { 403 } else { 404 }
  }

  reply = @homes[home].person.answer(at + 1, answer.name)
  if not @expect_status(home, reply, usual) or is_repeat { return }
  @asks[at].status = answer.name
  if answer is not :received { return }
  @asks[at].new_pot = @pots.size
  variety = @pots[ask.pot].variety
  @pots.push(Pot {
    home,
    origin: ask.origin,
    parent: ask.pot,
    variety,
    can_spare: false,
    has_roots: false,
  })
}

fn Model.make_good(edit self, lost: Int, source: Int) {
  home = @pots[lost].home
  @change(home, lost, :lose)
  if not @ask(home, source, :cutting, lost) { return }
  @answer(@asks.size - 1, :promised)
  @answer(@asks.size - 1, :received)
  @change(home, @pots.size - 1, :root)
}

fn Model.identify(edit self, expert: Int, pot: Int, word: Word) {
  reply = @homes[expert].person.identify(pot + 1, word.typed)
  if not @expect_status(expert, reply, if @homes[expert].is_expert { 200 } else { 403 }) { return }
  if @opinions.find_where(opinion => opinion.expert == expert and opinion.pot == pot) is some(at) {
    @opinions[at].word = word
  } else {
    @opinions.push(Opinion { id: reply.int_at("id"), expert, pot, word })
  }
}

fn Model.withdraw(edit self, home: Int, at: Int) {
  reply = @homes[home].person.client.delete("/identifications/{@opinions[at].id}")
  if @expect_status(home, reply, if @opinions[at].expert == home { 204 } else { 404 }) {
    _ = @opinions.remove(at)
  }
}

fn Model.leave_or_return(edit self, home: Int) {
  if @homes[home].is_away {
    @homes[home].person.come_back()
    @homes[home].is_away = false
    return
  }

  @homes[home].person.leave()
  @homes[home].is_away = true
  @homes[home].has_room = false
  for edit pot in @pots {
    if pot.home == home { pot.can_spare = false }
  }

  for edit ask in @asks {
    if ask.is_open() and (ask.home == home or @pots[ask.pot].home == home) { ask.status = "lapsed" }
  }
}
