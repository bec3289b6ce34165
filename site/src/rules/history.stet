// The Undo and Redo steps of one leaf. Its cards are given as their code, and so is each step.
import json { Json }

const most_steps = 100

// `start` has the cards as they were when the latest change began. That change counts as a step
// only while the cards differ from them, so a drag that comes back costs nothing, and one that's
// cut off by a reload can still be undone. Both lists are oldest first.
pub data History { past: List<Text> = [], start: Text, future: List<Text> = [] }
History is Json

// The cards that Undo can bring back, oldest first.
spec fn History.behind(self, cards: Text) -> [Text] {
  if cards == @start { @past } else { last_hundred(@past + [@start]) }
}

// The cards that Redo can bring back, oldest first.
spec fn History.ahead(self, cards: Text) -> [Text] {
  if cards == @start { @future } else { [] }
}

spec fn last_hundred(steps: [Text]) -> [Text] { steps[max(steps.size - 100, 0)..] }

spec fn History.timeline(self, cards: Text) -> [Text] { @behind(cards) + [cards] + @ahead(cards) }

pub fn History.can_undo(self, cards: Text) -> Bool {
  claim result == (@behind(cards).size > 0)

  cards != @start or not @past.is_empty()
}

pub fn History.can_redo(self, cards: Text) -> Bool {
  claim result == (@ahead(cards).size > 0)

  cards == @start and not @future.is_empty()
}

// Call this before the cards change. Whatever they then become is one step from these.
pub fn History.begin_step(edit self, cards: Text) {
  // Cards that end as they began leave Undo and Redo as they were.
  claim @behind(cards) == (old self).behind(cards) and @ahead(cards) == (old self).ahead(cards)
  claim every changed: Text {
    changed == cards
      or (@behind(changed) == last_hundred((old self).behind(cards) + [cards])
        and @ahead(changed).size == 0)
  }

  if cards == @start { return }
  @past.push(@start)
  if @past.size > most_steps { @past.remove_range(0, @past.size - most_steps) }
  @start = cards
  @future.clear()
}

pub fn History.undo(edit self, edit cards: Text) {
  // It goes back by one if it can, and no cards are lost, made up or put out of order.
  claim @behind(cards).size == max((old self).behind(old cards).size - 1, 0)
  claim @timeline(cards) == (old self).timeline(old cards)

  @begin_step(cards)
  @start = @past.pop() else return
  @future.insert(0, cards)
  cards = @start
}

pub fn History.redo(edit self, edit cards: Text) {
  claim @ahead(cards).size == max((old self).ahead(old cards).size - 1, 0)
  claim @timeline(cards) == (old self).timeline(old cards)

  if not @can_redo(cards) { return }
  @past.push(cards)
  @start = @future.remove(0)
  cards = @start
}
