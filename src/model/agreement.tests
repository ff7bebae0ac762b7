// Tests the whole server against a slow model, which is what checks the SQL around the proved
// functions. histories.tests says what can happen, and model.tests what should come of it.
// driver.tests makes it happen, and comparison.tests reads the server's answers back.
import keys
import server/scenarios
import ../scenes { with_server }
import ./comparison {
  Replacement, expect_lines, expect_plants, expect_replacements, expect_same, items_at,
}
import ./driver { act, start, welcome }
import ./histories { Action, NewPot, Newcomer, Story, Wish }
import ./model { Suggestion }

with scenarios
with keys.Keys, KeyChecks = scenes.fake_keys()

test "the server agrees with a plain list of pots" (story: Story) {
  set_time_limit(5m)
  with_server(() => {
    var model = start()
    for pot in story.first_pots { act(edit model, :grow(pot)) }
    if story.crowd is some(crowd) {
      for newcomer in crowd { welcome(edit model, newcomer) }
    }

    // These name no lost pot, since none has died yet and they'd all be refused.
    for wish in story.first_wishes { act(edit model, :ask(Wish { ..wish, replaces: none })) }
    for action in story.then {
      expect_plants(model)
      act(edit model, action)
    }

    expect_same(model)
  })
}

// A plain `stet test` generates only a few histories, so these four have every kind of action.
const eventful: List<Action> = [
  :grow(NewPot { by: :bruno, link: :cutting, parent: 0, variety: :arp, can_spare: true }),
  :grow(NewPot { by: :carla, link: :division, parent: 1, variety: :quoted_arp, can_spare: true }),
  :grow(NewPot { by: :carla, link: :sowing, parent: 2, variety: :gorizia, can_spare: true }),
  :grow(NewPot { by: :anna, link: :cutting, parent: 3, variety: none, can_spare: false }),
  :identify(:bruno, 2, :quoted_arp),
  :identify(:carla, 0, :gorizia),
  :identify(:anna, 4, :arp),
  :change(1, :lose),
  :change(1, :spare(true)),
  :meddle(:anna, 1, :revive),
  :change(0, :revive),
  :change(4, :spare(true)),
  :change(2, :rename(:gorizia)),
  :identify(:carla, 0, :arp),
  :change(2, :rename(none)),
  :name_or_dismiss_expert(:bruno),
  :identify(:bruno, 2, :gorizia),
  :withdraw(0, :carla),
  :withdraw(0, none),
  :change(0, :correct(:cutting, 4)),
  :change(1, :detach(:acquired)),
  :change(3, :correct(:division, 0)),
  :bring(:bruno, :sowing, :arp),
  :make_or_fill_room(:carla),
  :leave_or_return(:carla),
  :grow(NewPot { by: :carla, link: :cutting, parent: 0, variety: none, can_spare: true }),
  :change(1, :lose),
  :step_in(3, :correct(:sowing, 0)),
  :step_in(3, :correct(:cutting, 4)),
  :step_in(3, :rename(:hybrid)),
  :step_in(4, :detach(:acquired)),
  :erase_contact(:carla),
  :erase_contact(:anna),
  :leave_or_return(:carla),
  :change(3, :rename(:hybrid_with_x)),
  :identify(:anna, 4, :hybrid),
  :leave_or_return(:bruno),
  :step_in(1, :correct(:cutting, 3)),
  :step_in(1, :revive),
]

const rescues: List<Action> = [
  :change(0, :rename(:arp)),
  :ask(Wish { by: :anna, pot: 0, piece: :cutting, gets_to: :asked }),
  :ask(Wish { by: :bruno, pot: 0, piece: :division, gets_to: :asked }),
  :ask(Wish { by: :bruno, pot: 0, piece: :cutting, gets_to: :asked }),
  :answer(0, :promised, :bruno),
  :answer(0, :cancelled, :carla),
  :answer(0, :received, none),
  :answer(0, :promised, none),
  :ask(Wish { by: :carla, pot: 0, piece: :cutting, gets_to: :asked }),
  :change(0, :lose),
  :answer(0, :received, none),
  :answer(0, :received, none),
  :change(0, :revive),
  :change(1, :rename(:gorizia)),
  :change(1, :spare(true)),
  :ask(Wish { by: :carla, pot: 1, piece: :cutting, gets_to: :asked }),
  :step_in(1, :root),
  :leave_or_return(:bruno),
  :leave_or_return(:bruno),
  :change(0, :root),
  :change(1, :spare(true)),
  :ask(Wish { by: :anna, pot: 1, piece: :cutting, gets_to: :promised }),
  :change(1, :correct(:sowing, 0)),
  :answer(2, :declined, none),
  :ask(Wish { by: :carla, pot: 1, piece: :cutting, gets_to: :received }),
  :ask(Wish { by: :anna, pot: 1, piece: :cutting, gets_to: :promised }),
  :change(2, :lose),
  :change(0, :root),
  :leave_or_return(:bruno),
  :strike(NewPot { by: :carla, link: :sowing, parent: 0, variety: none, can_spare: false }),
  :strike(NewPot { by: :carla, link: :cutting, parent: 0, variety: none, can_spare: true }),
  :strike(NewPot { by: :carla, link: :cutting, parent: 0, variety: :hybrid, can_spare: false }),
  :change(3, :detach(:acquired)),
]

const losses: List<Action> = [
  :change(0, :rename(:arp)),
  :grow(NewPot { by: :bruno, link: :cutting, parent: 0, variety: :gorizia, can_spare: false }),
  :grow(NewPot { by: :carla, link: :cutting, parent: 0, variety: none, can_spare: true }),
  :grow(NewPot { by: :anna, link: :sowing, parent: 0, variety: none, can_spare: true }),
  :ask(Wish { by: :bruno, pot: 0, piece: :cutting, gets_to: :asked, replaces: 1 }),
  :change(1, :lose),
  :ask(Wish { by: :carla, pot: 0, piece: :cutting, gets_to: :asked, replaces: 1 }),
  :ask(Wish { by: :bruno, pot: 3, piece: :cutting, gets_to: :asked, replaces: 1 }),
  :ask(Wish { by: :bruno, pot: 2, piece: :division, gets_to: :received, replaces: 1 }),
  :make_good(1, 0),
  :change(0, :root),
  :change(2, :correct(:sowing, 0)),
  :change(2, :correct(:cutting, 0)),
  :make_good(4, 0),
  :leave_or_return(:bruno),
  :step_in(1, :detach(:acquired)),
  :leave_or_return(:bruno),
  :change(1, :correct(:cutting, 2)),
  :change(0, :revive),
]

const mistakes: List<Action> = [
  :grow(NewPot { by: :bruno, link: :division, parent: 0, variety: :gorizia, can_spare: true }),
  :grow(NewPot { by: :carla, link: :cutting, parent: 1, variety: :arp, can_spare: true }),
  :make_good(2, 0),
  :ask(Wish { by: :anna, pot: 1, piece: :cutting, gets_to: :promised }),
  :ask(Wish { by: :carla, pot: 1, piece: :cutting, gets_to: :asked }),
  :change(0, :unroot),
  :change(2, :unroot),
  :meddle(:anna, 1, :unroot),
  :change(1, :unroot),
  :change(3, :unroot),
  :answer(1, :received, none),
  :answer(2, :promised, none),
  :change(1, :spare(true)),
  :leave_or_return(:bruno),
  :step_in(1, :unroot),
  :leave_or_return(:bruno),
  :change(1, :detach(:sowing)),
  :change(1, :unroot),
  :change(0, :root),
  :change(1, :unroot),
]

test "the server agrees with it after each kind of action" {
  set_time_limit(5m)
  actions = [eventful, rescues, losses, mistakes][each(0..4)]
  with_server(() => {
    var model = start()
    for action in actions {
      act(edit model, action)
      expect_same(model)
    }
  })
}

test "the server agrees with it as a crowd fills the lists, and then overflows them" {
  set_time_limit(5m)
  with_server(() => {
    var model = start()
    act(edit model, :bring(:carla, :acquired, none))
    act(edit model, :grow(NewPot {
      by: :bruno,
      link: :cutting,
      parent: 1,
      variety: none,
      can_spare: true,
    }))

    act(edit model, :change(2, :lose))

    // The first are a long chain, far from Carla. So the nearest, and the likeliest, come last.
    for at in 0..22 {
      welcome(edit model, Newcomer {
        place: if at < 15 { :studi } else { :ambrogio },
        parent: if at < 15 { at } else { at % 3 },
      })

      expect_replacements(model, 0)
      expect_lines(model)
    }

    expect_same(model)
    expect items_at<Replacement>("/plants/1/replacements").size == 20
    expect items_at<Suggestion>("/lines/2/new-keepers").size == 10
  })
}
