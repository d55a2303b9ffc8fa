// A board's inbox: what's in it, in which order, and where one question stands.
import server/store
import ./question { InboxKey, Question, QuestionId, Questions, inbox_key }
import ./ranking { score_ms }

pub type InboxWalk = store.Iter<QuestionId, Question, store.InMemory, store.ByIndex<InboxKey>>

spec fn waiting_at(questions: Questions, board: Str) -> SpecMap<QuestionId, Question> {
  questions.contents()
    .filter((_, question) => question.fate is :waiting and question.board == board)
}

// Scores rise at one rate, so any moment will do to compare them at.
spec fn score(question: Question) -> Int {
  score_ms(question.supporters, question.first_asked, Moment.epoch())
}

pub fn inbox_of(questions: Questions, board: Str) -> InboxWalk {
  questions.all_by(it => it.inbox).under(board)
}

pub proof fn inbox_is_ranked(questions: Questions, board: Text) {
  spec listed = inbox_of(questions, board).keys()

  // It has every question that's waiting at the board, and no other.
  claim every id: Text { listed.has(id) == waiting_at(questions, board).has(id) }

  // The highest score comes first.
  claim every low in 0..listed.size {
    every high in 0..low {
      questions.row(listed[high]) is some(above)
        and questions.row(listed[low]) is some(below)
        and score(above) >= score(below)
    }
  }

  // Nobody is passed over for a question with fewer supporters that has waited less.
  claim every low in 0..listed.size {
    every high in 0..low {
      if questions.row(listed[high]) is some(above) and questions.row(listed[low]) is some(below) {
        above.supporters >= below.supporters or above.first_asked <= below.first_asked
      }
    }
  }
}

// The store doesn't tell a proof what `count` gives for a range of an index. So the next two claims
// suppose that it's the number of questions that the range lists, which inbox.tests tests.
spec fn is_count_of(count: Int, listed: [QuestionId]) -> Bool { count == SpecSet.of(listed).size() }

pub fn inbox_size(questions: Questions, board: Str) -> Int {
  spec walk = inbox_of(questions, board)
  claim if is_count_of(walk.count(), walk.keys()) {
    result == waiting_at(questions, board).size()
  } by {
    same_size(walk.keys(), waiting_at(questions, board))
  }

  inbox_of(questions, board).count()
}

// A question's place in its board's inbox, where 1 is the top.
pub fn rank_in_inbox(questions: Questions, id: Str, question: Question) -> Int {
  spec walk = before_key(questions, inbox_key(question))
  spec higher = higher_than(questions, question)
  claim if walk.keys() returns listed {
    if is_count_of(walk.count(), listed) {
      result == higher.size() + min(tied_through(questions, id, question).size(), 1 << 50)
    }
  } by {
    if walk.keys() returns listed {
      prove every other: Text { listed.has(other) == higher.has(other) } by {
        lists_lower_keys(questions, question.board, inbox_key(question).1, other)
      }

      same_size(listed, higher)
    }
  }

  before_key(questions, inbox_key(question)).count() + count_ties(questions, id, question)
}

spec fn higher_than(questions: Questions, question: Question) -> SpecMap<QuestionId, Question> {
  waiting_at(questions, question.board).filter((_, other) => score(other) > score(question))
}

fn before_key(questions: Questions, key: InboxKey) -> InboxWalk {
  inbox_of(questions, key.0).before(key)
}

proof fn lists_lower_keys(questions: Questions, board: Text, key: Int, id: Text) {
  spec listed = before_key(questions, (board, key)).keys()
  spec is_lower = questions.row(id) is some(other)
    and other.fate is :waiting
    and other.board == board
    and -score(other) < key
  claim if is_lower { listed.has(id) }
  claim if listed.has(id) { is_lower }
}

// Those in its inbox that have the same score and came no later, including itself.
spec fn tied_through(
  questions: Questions,
  id: Str,
  question: Question,
) -> SpecMap<QuestionId, Question> {
  waiting_at(questions, question.board)
    .filter((key, other) => score(other) == score(question) and key <= id)
}

fn count_ties(questions: Questions, id: Str, question: Question) -> Int {
  spec tied = tied_through(questions, id, question)
  claim result == min(tied.size(), 1 << 50)  // The store counts no higher.

  ties = questions.all_with_key(it => it.inbox, inbox_key(question)).through(id)
  prove every key: Text { ties.plan.rows.has(key) == tied.has(key) }
  prove ties.plan.rows.size() == tied.size()
  ties.count()
}

proof fn same_size(listed: [QuestionId], rows: SpecMap<QuestionId, Question>) {
  require every id: Text { listed.has(id) == rows.has(id) }
  claim SpecSet.of(listed).size() == rows.size()

  prove SpecSet.of(listed) == SpecSet.of(rows.keys())
}
