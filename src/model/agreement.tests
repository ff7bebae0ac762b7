// Tests the whole server against a slow model, which is what checks the SQL around the proved
// functions. histories.tests says what can happen, and model.tests what should come of it.
// driver.tests makes it happen, and comparison.tests reads the server's answers back.
import keys
import server/scenarios
import ../scenes { with_server }
import ./comparison { Offer, expect_lines, expect_plants, expect_offers, expect_same, items_at }
import ./driver { act, aim_and_act, start, welcome }
import ./histories { Action, NewPot, Newcomer, Story, Wish }
import ./model { Suggestion }

with scenarios
with keys.Keys, KeyChecks = scenes.fake_keys()

test "the server and the model agree after any history" (story: Story) {
  set_time_limit(5m)
  with_server(() => {
    var model = start()
    for pot in story.first_pots { act(edit model, :grow(pot)) }
    if story.crowd is some(crowd) {
      for newcomer in crowd { welcome(edit model, newcomer) }
    }

    // These name no lost pot, since none has died yet and they'd all be refused.
    for wish in story.first_wishes { act(edit model, :ask(Wish { ..wish, replaces: none })) }
    for action in story.then {
      expect_plants(model)
      aim_and_act(edit model, action)
    }

    expect_same(model)
  })
}

// ## Scripts
// A plain `stet test` generates only a few histories, so between them these have every kind of
// action. Each begins by naming its pots and requests, in the order that they're made.

// Anna's, which every history starts with.
const mother = 0

fn expect_agreement_after_each(actions: [Action]) {
  with_server(() => {
    var model = start()
    for action in actions {
      act(edit model, action)
      expect_same(model)
    }
  })
}

test "they agree on names and lines, as experts differ, origins are corrected and households leave" {
  set_time_limit(5m)
  (cutting, division, seedling, seedlings_cutting) = (1, 2, 3, 4)
  brunos_identification = 0
  expect_agreement_after_each([
    :grow(NewPot { by: :bruno, link: :cutting, parent: mother, variety: :arp, can_spare: true }),
    :grow(NewPot {
      by: :carla,
      link: :division,
      parent: cutting,
      variety: :quoted_arp,
      can_spare: true,
    }),
    :grow(NewPot {
      by: :carla,
      link: :sowing,
      parent: division,
      variety: :gorizia,
      can_spare: true,
    }),
    :grow(NewPot { by: :anna, link: :cutting, parent: seedling, variety: none, can_spare: false }),

    // The experts disagree, and a pot dies between the two that they examined.
    :identify(:bruno, division, :quoted_arp),
    :identify(:carla, mother, :gorizia),
    :identify(:anna, seedlings_cutting, :arp),
    :change(cutting, :lose),
    :change(cutting, :spare(true)),
    :meddle(:anna, cutting, :revive),
    :change(cutting, :revive),
    :change(seedlings_cutting, :spare(true)),

    // The clash is cleared up. Bruno is no longer an expert, and can only withdraw what he said.
    :change(division, :rename(:gorizia)),
    :identify(:carla, mother, :arp),
    :change(division, :rename(none)),
    :name_or_dismiss_expert(:bruno),
    :identify(:bruno, division, :gorizia),
    :withdraw(brunos_identification, :carla),
    :withdraw(brunos_identification, none),

    // One correction would make a cycle, one splits a line, and one joins two.
    :change(mother, :correct(:cutting, seedlings_cutting)),
    :change(cutting, :detach(:acquired)),
    :change(seedling, :correct(:division, mother)),
    :bring(:bruno, :sowing, :arp),

    // While Carla is away, the organizer may correct her origins and her contact, and no more.
    :make_or_fill_room(:carla),
    :leave_or_return(:carla),
    :grow(NewPot { by: :carla, link: :cutting, parent: mother, variety: none, can_spare: true }),
    :change(cutting, :lose),
    :step_in(seedling, :correct(:sowing, mother)),
    :step_in(seedling, :correct(:cutting, seedlings_cutting)),
    :step_in(seedling, :rename(:hybrid)),
    :step_in(seedlings_cutting, :detach(:acquired)),
    :erase_contact(:carla),
    :erase_contact(:anna),
    :leave_or_return(:carla),

    // A hybrid gets two spellings. Bruno leaves a dead pot, which can be corrected but not revived.
    :change(seedling, :rename(:hybrid_with_x)),
    :identify(:anna, seedlings_cutting, :hybrid),
    :leave_or_return(:bruno),
    :step_in(cutting, :correct(:cutting, seedling)),
    :step_in(cutting, :revive),
  ])
}

test "they agree on requests and rescuers, from asking for a piece until it roots or dies" {
  set_time_limit(5m)
  (brunos_piece, carlas_piece, unrequested_piece) = (1, 2, 3)
  (brunos_request, annas_request) = (0, 2)  // Carla's comes between them.
  expect_agreement_after_each([
    // Nobody can ask for their own pot, ask twice, or answer out of turn.
    :change(mother, :rename(:arp)),
    :ask(Wish { by: :anna, pot: mother, piece: :cutting, gets_to: :asked }),
    :ask(Wish { by: :bruno, pot: mother, piece: :division, gets_to: :asked }),
    :ask(Wish { by: :bruno, pot: mother, piece: :cutting, gets_to: :asked }),
    :answer(brunos_request, :promised, :bruno),
    :answer(brunos_request, :cancelled, :carla),
    :answer(brunos_request, :received, none),
    :answer(brunos_request, :promised, none),

    // A death lapses Carla's request, but Bruno still receives what he was promised, once.
    :ask(Wish { by: :carla, pot: mother, piece: :cutting, gets_to: :asked }),
    :change(mother, :lose),
    :answer(brunos_request, :received, none),
    :answer(brunos_request, :received, none),
    :change(mother, :revive),

    // His piece makes no clash and can't be spared, until he says that it has rooted.
    :change(brunos_piece, :rename(:gorizia)),
    :change(brunos_piece, :spare(true)),
    :ask(Wish { by: :carla, pot: brunos_piece, piece: :cutting, gets_to: :asked }),
    :step_in(brunos_piece, :root),
    :leave_or_return(:bruno),
    :leave_or_return(:bruno),
    :change(brunos_piece, :root),
    :change(brunos_piece, :spare(true)),

    // Requests follow it into another line. Carla's piece dies unrooted, and Bruno leaves.
    :ask(Wish { by: :anna, pot: brunos_piece, piece: :cutting, gets_to: :promised }),
    :change(brunos_piece, :correct(:sowing, mother)),
    :answer(annas_request, :declined, none),
    :ask(Wish { by: :carla, pot: brunos_piece, piece: :cutting, gets_to: :received }),
    :ask(Wish { by: :anna, pot: brunos_piece, piece: :cutting, gets_to: :promised }),
    :change(carlas_piece, :lose),
    :change(carlas_piece, :root),
    :leave_or_return(:bruno),

    // A rooting pot can be recorded without a request, unless it's a seedling or is spare.
    :strike(NewPot { by: :carla, link: :sowing, parent: mother, variety: none, can_spare: false }),
    :strike(NewPot { by: :carla, link: :cutting, parent: mother, variety: none, can_spare: true }),
    :strike(NewPot {
      by: :carla,
      link: :cutting,
      parent: mother,
      variety: :hybrid,
      can_spare: false,
    }),
    :change(unrequested_piece, :detach(:acquired)),
  ])
}

test "they agree on which piece has made a loss good, through deaths, corrections and a departure" {
  set_time_limit(5m)
  (favorite, carlas_cutting, seedling, first_piece) = (1, 2, 3, 4)
  expect_agreement_after_each([
    :change(mother, :rename(:arp)),
    :grow(NewPot {
      by: :bruno,
      link: :cutting,
      parent: mother,
      variety: :gorizia,
      can_spare: false,
    }),
    :grow(NewPot { by: :carla, link: :cutting, parent: mother, variety: none, can_spare: true }),
    :grow(NewPot { by: :anna, link: :sowing, parent: mother, variety: none, can_spare: true }),

    // Bruno's favorite can't be named while it's alive, by Carla, or for a piece of another line.
    :ask(Wish { by: :bruno, pot: mother, piece: :cutting, gets_to: :asked, replaces: favorite }),
    :change(favorite, :lose),
    :ask(Wish { by: :carla, pot: mother, piece: :cutting, gets_to: :asked, replaces: favorite }),
    :ask(Wish { by: :bruno, pot: seedling, piece: :cutting, gets_to: :asked, replaces: favorite }),

    // He gets two pieces. The second roots sooner, and is shown until the first has too.
    :ask(Wish {
      by: :bruno,
      pot: carlas_cutting,
      piece: :division,
      gets_to: :received,
      replaces: favorite,
    }),
    :make_good(favorite, mother),
    :change(first_piece, :root),

    // The first is in another line for a while, and then dies and is made good itself.
    :change(carlas_cutting, :correct(:sowing, mother)),
    :change(carlas_cutting, :correct(:cutting, mother)),
    :make_good(first_piece, mother),

    // The favorite shows no piece while he's away, while it's in another line, or once it revives.
    :leave_or_return(:bruno),
    :step_in(favorite, :detach(:acquired)),
    :leave_or_return(:bruno),
    :change(favorite, :correct(:cutting, carlas_cutting)),
    :change(favorite, :revive),
  ])
}

test "they agree on which pots can be put back to rooting, and that requests for them stand" {
  set_time_limit(5m)
  (division, lost_cutting, carlas_piece) = (1, 2, 3)
  (annas_request, carlas_request) = (1, 2)  // The first is the one that makes the loss good.
  expect_agreement_after_each([
    :grow(NewPot {
      by: :bruno,
      link: :division,
      parent: mother,
      variety: :gorizia,
      can_spare: true,
    }),
    :grow(NewPot { by: :carla, link: :cutting, parent: division, variety: :arp, can_spare: true }),
    :make_good(lost_cutting, mother),
    :ask(Wish { by: :anna, pot: division, piece: :cutting, gets_to: :promised }),
    :ask(Wish { by: :carla, pot: division, piece: :cutting, gets_to: :asked }),

    // An acquired pot can't go back, nor a dead one or someone else's. The other two can.
    :change(mother, :unroot),
    :change(lost_cutting, :unroot),
    :meddle(:anna, division, :unroot),
    :change(division, :unroot),
    :change(carlas_piece, :unroot),

    // Its requests go on, but it can't be spared, and it's still rooting after a departure.
    :answer(annas_request, :received, none),
    :answer(carlas_request, :promised, none),
    :change(division, :spare(true)),
    :leave_or_return(:bruno),
    :step_in(division, :unroot),
    :leave_or_return(:bruno),

    // Corrected to a sowing, it stays rooting. Once it has rooted it can't go back.
    :change(division, :detach(:sowing)),
    :change(division, :unroot),
    :change(division, :root),
    :change(division, :unroot),
  ])
}

test "they agree as a crowd fills the lists, and then overflows them" {
  set_time_limit(5m)
  (carlas_plant, brunos_cutting) = (1, 2)
  with_server(() => {
    var model = start()
    act(edit model, :bring(:carla, :acquired, none))
    act(edit model, :grow(NewPot {
      by: :bruno,
      link: :cutting,
      parent: carlas_plant,
      variety: none,
      can_spare: true,
    }))

    act(edit model, :change(brunos_cutting, :lose))

    // The first are a long chain, far from Carla. So the nearest, and the likeliest, come last.
    for at in 0..22 {
      welcome(edit model, Newcomer {
        place: if at < 15 { :studi } else { :ambrogio },
        parent: if at < 15 { at } else { at % 3 },
      })

      expect_offers(model, mother)
      expect_lines(model)
    }

    expect_same(model)
    expect items_at<Offer>("/plants/{mother + 1}/replacements").size == 20
    expect items_at<Suggestion>("/lines/{carlas_plant + 1}/new-keepers").size == 10
  })
}
