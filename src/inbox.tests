// The proofs stop at the store's `count` and `page`, so this compares those with a sorted list.
import ./question { Signature }

type Few = Int where 0 <= it <= 3  // With so few values, ties are common.

// One board's id is the start of the other's.
table Place | board: Str {
  creek     | "creek"
  creekside | "creekside"
}

data Entry { place: Place, supporters: Few, days_waited: Few, is_waiting: Bool }

fn Entry.question(self) -> Question {
  at = Moment.epoch() - 24h * @days_waited
  Question {
    text: "Why?",
    board: @place.board,
    step: :asked,
    signature: Signature { member: "ann", name: "ann", board: @place.board, at },
    first_asked: at,
    supporters: @supporters,
    fate: if @is_waiting { :waiting } else { :became(["other"]) },
  }
}

fn read_in_pages(questions: Questions, board: Str) -> List<Text> {
  var ids = List<Text>(), cursor = ""
  loop {
    page = inbox_of(questions, board).page<Text>(cursor, 2, (id, _) => id)
    ids.extend(page.items)
    cursor = page.next else return ids
  }
}

test "a question's rank is its place in the pages of its inbox" (
  entries: List<Entry>,
  place: Place,
) {
  var questions: Questions = store.Table(), left = List<(Text, Entry)>()
  for at, entry in entries {
    id = at.zero_pad(6)
    questions.insert(id, entry.question())
    if entry.is_waiting and entry.place == place { left.push((id, entry)) }
  }

  left.sort_by(((_, entry)) => -(entry.supporters + entry.days_waited))
  expect read_in_pages(questions, place.board) == left.map(((id, _)) => id)
  expect inbox_size(questions, place.board) == left.size
  for ahead, (id, entry) in left {
    expect rank_in_inbox(questions, id, entry.question()) == ahead + 1
  }
}
