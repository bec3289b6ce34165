// A long session of edits and hops, on the page and on a plain model that shares none of its code.
import random { Rng }
import test_tabs { BrowserTab, css, open_tab, wait }
import ../helpers { cards_shown, counts_shown, hops_shown, open_card, tally_shown }

with test_tabs

const names: List<Text> = ["A", "B", "C", "D", "E", "F", "G"]

data PlainCard {
  name: Text,
  turn: Int = 0,
  quarters: Int = 4,
  is_mirrored: Bool = false,
  bans: List<Text> = [],
}

// `played` has the name of the card behind each footprint.
data Model {
  cards: List<PlainCard>,
  past: List<List<PlainCard>> = [],
  future: List<List<PlainCard>> = [],
  played: List<Text> = [],
}

fn Model.change_to(edit self, take cards: List<PlainCard>) {
  if cards == @cards { return }
  self = Model { cards, past: @past + [@cards] }
}

fn Model.undo(edit self) {
  cards = @past.pop() else return
  self = Model { cards, past: @past, future: @future + [@cards] }
}

fn Model.redo(edit self) {
  cards = @future.pop() else return
  self = Model { cards, past: @past + [@cards], future: @future }
}

fn Model.stuck_cards(self) -> List<Text> {
  @cards.filter(card => @cards.all(next => card.bans.has(next.name))).map(card => card.name)
}

fn PlainCard.in_words(self) -> Text {
  var words = "Card {@name}: 1/2 of the way, "
  words += if @turn == 0 { "no turn" } else { "{@turn}° clockwise" }
  words += [", flat", ", 1/4 width", ", 1/2 width", ", 3/4 width", ""][@quarters]
  if @is_mirrored { words += ", mirrored" }
  for i, ban in @bans.sorted() {
    words += if i == 0 {
      ", never followed by "
    } else if i == @bans.size - 1 {
      " or "
    } else {
      ", "
    }

    words += ban
  }

  words
}

// Opens a card at random, and uses one of the controls that change the deck.
fn edit_a_card(tab: BrowserTab, edit model: Model, edit rng: Rng) {
  var cards = copy model.cards
  at = rng.below(cards.size)
  PlainCard { name, turn, quarters, is_mirrored, .. } = copy cards[at]
  open_card(tab, name)
  match rng.below(12) {
    0 => {
      cards[at].turn = 5 * rng.below(3)
      tab.type("Turn", "{cards[at].turn}")
    }
    1 if cards.size > 1 => {
      for edit card in cards { card = PlainCard { ..card, turn, quarters, is_mirrored } }
      tab.click("Same hop for all")
    }
    2 if cards.size < 7 => {
      free = names.first_where(it => cards.all(card => card.name != it)) else panic("there's room")
      cards.push(PlainCard { name: free, turn, quarters, is_mirrored })
      cards.sort_by(card => card.name[..])
      tab.click("Add a card")
    }
    3 if cards.size > 1 => {
      cards.remove(at)
      for edit card in cards { card.bans.retain(ban => ban != name) }
      tab.click("Remove")
    }
    4 => {
      cards[at].quarters = rng.below(5)
      tab.type("Width", "{cards[at].quarters}")
    }
    5 => {
      cards[at].is_mirrored = not is_mirrored
      tab.click("Mirror")
    }
    else => {
      next = copy cards[rng.below(cards.size)].name
      edit bans = cards[at].bans
      if bans.has(next) { bans.retain(ban => ban != next) } else { bans.push(next) }
      bans.sort()
      tab.click("{next} may follow {name}")
    }
  }

  model.change_to(cards)
}

// The flea may play any card that its last one allows, so the model learns which from the counts.
fn hop_once(tab: BrowserTab, edit model: Model) {
  tab.press("o")
  wait(1s)
  if not model.stuck_cards().is_empty() { return }
  counts = counts_shown(tab)
  for at, card in model.cards {
    if counts[at] == model.played.count(name => name == card.name) { continue }
    expect model.cards.all(it => model.played.last() != it.name or not it.bans.has(card.name))
    model.played.push(card.name)
    return
  }

  panic("no card's count went up")
}

// A key plays its card, unless that's missing or forbidden, or the flea would be stuck.
fn Model.may_pick(self, name: Text) -> Bool {
  @stuck_cards().is_empty()
    and @cards.any(card => card.name == name)
    and not @cards.any(card => @played.last() == card.name and card.bans.has(name))
}

// Presses a few cards' keys, too quickly for any hop to land between them.
fn pick_some(tab: BrowserTab, edit model: Model, edit rng: Rng) {
  for _ in 0..3 {
    name = names[rng.below(min(model.cards.size + 1, names.size))]
    tab.press(name.lower_ascii())
    if model.may_pick(name) { model.played.push(name) }
  }

  wait(1s)
}

fn expect_agreement(tab: BrowserTab, model: Model) {
  expect cards_shown(tab) == model.cards.map(card => card.in_words())
  expect tab.texts(css(".dead-end b")) == model.stuck_cards()
  expect tab.is_disabled("One hop") == not model.stuck_cards().is_empty()
  expect tab.texts(css(".picks button:enabled")) == names.filter(name => model.may_pick(name))
  expect tab.is_disabled("Undo") == model.past.is_empty()
  expect tab.is_disabled("Redo") == model.future.is_empty()
  if model.played.is_empty() {
    expect counts_shown(tab) == [] and tally_shown(tab) == []
  } else {
    counts = model.cards.map(card => Int(model.played.count(name => name == card.name)))
    expect counts_shown(tab) == counts and tally_shown(tab) == counts
    expect hops_shown(tab) == model.played.size
  }
}

fn take_a_step(tab: BrowserTab, edit model: Model, edit rng: Rng) {
  match rng.below(12) {
    0 => {
      tab.press("ctrl+z")
      model.undo()
    }
    1 => {
      tab.press("ctrl+shift+z")
      model.redo()
    }
    2..=5 => edit_a_card(tab, edit model, edit rng)
    6 | 7 => pick_some(tab, edit model, edit rng)
    else => for _ in 0..2 { hop_once(tab, edit model) }
  }
}

fn first_model() -> Model { Model { cards: names[..3].map(name => PlainCard { name }) } }

test "the cards, flags, counts, picks and undo agree with a plain model" {
  set_time_limit(2m)
  var rng = random.new(each(1..=4))
  var model = first_model()
  tab = open_tab("/")
  tab.set_frame_rate(10)
  for step in 1..=200 {
    if step % 100 == 0 {
      tab.reload()
      model.played = []
    } else {
      take_a_step(tab, edit model, edit rng)
    }

    expect_agreement(tab, model)
  }
}

test "two tabs on one plate share its cards and its steps" {
  set_time_limit(2m)
  var rng = random.new(1)
  var models = [first_model(), first_model()]
  tabs = [open_tab("/"), open_tab("/")]
  for tab in tabs { tab.set_frame_rate(10) }
  for _ in 0..30 {
    busy = rng.below(2)
    idle = 1 - busy
    for _ in 0..3 {
      take_a_step(tabs[busy], edit models[busy], edit rng)
      if models[idle].cards != models[busy].cards {
        models[idle] = Model { ..models[busy], played: [] }
      }

      for at, tab in tabs { expect_agreement(tab, models[at]) }
    }
  }
}
