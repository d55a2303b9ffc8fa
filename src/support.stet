// Who stands behind a question. Support flows from a question to all that come from it, even if it
// was given after they were made.
import server/store
import ./board { MemberId }
import ./lineage { reach }
import ./question { Question, QuestionId, Questions }

pub type Support = asked | seconded

pub data SupportIndexes { asker: store.Index<MemberId>, seconder: store.Index<MemberId> }

pub SupportIndexes is store.Indexes<(QuestionId, MemberId), Support> {
  fn add_keys(edit self, key: (QuestionId, MemberId), support: Support) {
    match support {
      :asked => @asker.add(key.1)
      :seconded => @seconder.add(key.1)
    }
  }
}

// A row is under the very question that the grower asked or seconded.
pub type Supports = store.Table<(QuestionId, MemberId), Support, store.InMemory, SupportIndexes>

// The growers who asked or seconded any of these questions, or any question that they came from.
pub fn supporters_of(questions: Questions, supports: Supports, ids: [QuestionId]) -> Set<MemberId> {
  spec ancestry = reach(questions, ids, :to_sources)
  claim every grower: Text {
    result.has(grower) == any id in ancestry { supports.row((id, grower)) is not none }
  }

  var growers = Set<MemberId>()
  ancestors = reach(questions, ids, :to_sources).keys()
  for at, ancestor in ancestors {
    invariant every grower: Text {
      growers.has(grower) == any id in ancestors[..at] { supports.row((id, grower)) is not none }
    }

    growers.extend(direct_supporters(supports, ancestor))
  }

  growers
}

fn direct_supporters(supports: Supports, id: Str) -> List<MemberId> {
  claim every grower: Text {
    result.has(grower) == (supports.row((id, grower)) is not none)
  }

  supports.keys_in(:under(id)).map(((_, grower)) => grower)
}

// Adds a grower's second, and counts them wherever it's the first of their support to arrive.
pub fn add_second(edit questions: Questions, edit supports: Supports, id: Str, grower: Str) {
  gained = not_supported(questions, supports, id, grower)
  adjust_counts(edit questions, gained, 1)
  supports.insert((id, grower), :seconded)
}

// Removes a grower's second, and stops counting them wherever no other support of theirs arrives.
pub fn remove_second(edit questions: Questions, edit supports: Supports, id: Str, grower: Str) {
  supports.remove((id, grower))
  lost = not_supported(questions, supports, id, grower)
  adjust_counts(edit questions, lost, -1)
}

fn adjust_counts(edit questions: Questions, ids: Set<QuestionId>, change: Int) {
  claim every id: Text {
    is_adjusted((old questions).row(id), questions.row(id), if ids.has(id) { change } else { 0 })
  }

  for key in ids {
    _ = questions.update(key, question => { question.supporters += change })
  }
}

spec fn is_adjusted(was: Question?, now: Question?, change: Int) -> Bool {
  earlier = was else return now is none
  now is some(later)
    and later.supporters == earlier.supporters + change
    and later == Question { ..earlier, supporters: later.supporters }
}

// Of this question and all that came from it, those that the grower's support doesn't reach.
fn not_supported(
  questions: Questions,
  supports: Supports,
  id: Str,
  grower: Str,
) -> Set<QuestionId> {
  keys = supports.all_with_key(it => it.asker, grower).keys()
    + supports.all_with_key(it => it.seconder, grower).keys()
  supported = reach(questions, keys.map(key => key.0), :to_successors)
  reach(questions, [id], :to_successors).difference(supported)
}
