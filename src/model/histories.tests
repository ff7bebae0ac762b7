// What can happen in a history that the model and the server both go through.

pub table Place     | typed: Str               | meant: Str {
  ambrogio          | "Sant'Ambrogio"          | "ambrogio"
  ambrogio_by_phone | "SANT’ AMBROGIO\u{200b}" | "ambrogio"
  studi             | "Città Studi"            | "studi"
  pasted_studi      | "città\u{a0} studi"      | "studi"
  unaccented        | "Citta Studi"            | "elsewhere"
}

pub table Regular | place: Place       | has_room: Bool {
  anna            | :ambrogio          | true
  bruno           | :studi             | true
  carla           | :ambrogio_by_phone | false
}

pub table Word  | typed: Str          | meant: Str {
  arp           | "Arp"               | "arp"
  quoted_arp    | "'ARP'"             | "arp"
  padded_arp    | "A\u{1f}rp\u{2800}" | "arp"
  thyme         | "İzmir kekiği"      | "thyme"
  upper_thyme   | "IZMIR KEKİĞİ"      | "thyme"
  gorizia       | "Gorizia"           | "gorizia"
  hybrid        | "Mentha × piperita" | "peppermint"
  hybrid_with_x | "MENTHA X PIPERITA" | "peppermint"
}

// One of the pots, requests or standing identifications, in the order that they were made. The
// first is 0, and past the last it counts around.
pub type Pick = Int where 0 <= it < 36

pub type Link = cutting | division | sowing
pub type Outside = acquired | sowing  // It has no parent in the exchange.

pub data NewPot { by: Regular, link: Link, parent: Pick, variety: Word?, can_spare: Bool }

pub type Piece = cutting | division
pub type Answer = promised | declined | cancelled | received

// A request, which may go on to be promised and then received.
pub data Wish { by: Regular, pot: Pick, piece: Piece, gets_to: Progress, replaces: Pick? = none }
pub type Progress = asked | promised | received

pub type Change =
  | lose
  | revive
  | root
  | unroot
  | rename(Word?)
  | spare(Bool)
  | correct(Link, Pick)
  | detach(Outside)

pub type Action =
  | grow(NewPot)
  | strike(NewPot)  // It's recorded as rooting.
  | ask(Wish)
  | make_good(Pick, Pick)  // The first pot dies, and a piece of the second replaces it and roots.
  | answer(Pick, Answer, Regular?)  // With nobody named, the right household sends it.
  | bring(Regular, Outside, Word?)
  | change(Pick, Change)
  | meddle(Regular, Pick, Change)  // The pot needn't be theirs.
  | step_in(Pick, Change)          // The organizer tries it.
  | erase_contact(Regular)
  | identify(Regular, Pick, Word)
  | withdraw(Pick, Regular?)  // With nobody named, its author does.
  | name_or_dismiss_expert(Regular)
  | make_or_fill_room(Regular)
  | leave_or_return(Regular)

// A household that has room, and can spare a cutting of one of the copies of Anna's first plant.
// `parent` counts among those copies.
pub data Newcomer { place: Place, parent: Pick }

// With a crowd, there are more households than fit in a list of offers or of suggestions.
pub data Story {
  first_pots: [NewPot; 5],
  crowd: [Newcomer; 21]?,
  first_wishes: [Wish; 4],
  then: List<Action>,
} where then.size <= 16
