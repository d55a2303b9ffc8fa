// Who stands behind a question. Support flows from a question to all that come from it, even if it
// was given after they were made.
import server/store
import ./board { MemberId }
import ./lineage { reach }
import ./question { QuestionId, Questions }

pub type Support = asked | seconded

pub data SupportIndexes { asker: store.Index<MemberId>, seconder: store.Index<MemberId> }

pub SupportIndexes is store.Indexes<(QuestionId, MemberId), Support> {
  fn add_keys(edit self, key: (QuestionId, MemberId), support: Support) {
    match support {
      :asked => @asker.add(key.1)
      :seconded => @seconder.add(key.1)
    }
  }
}

// A row is under the very question that the grower asked or seconded.
pub type Supports = store.Table<(QuestionId, MemberId), Support, store.InMemory, SupportIndexes>

// The growers who asked or seconded any of these questions, or any question that they came from.
pub fn supporters_of(questions: Questions, supports: Supports, ids: [QuestionId]) -> Set<MemberId> {
  var growers = Set<MemberId>()
  for ancestor in reach(questions, ids, :to_sources) {
    for (_, grower) in supports.keys_in(:under(ancestor)) { growers.add(grower) }
  }

  growers
}

// Adds a grower's second, and counts them wherever it's the first of their support to arrive.
pub fn add_second(edit questions: Questions, edit supports: Supports, id: Str, grower: Str) {
  for gained in not_supported(questions, supports, id, grower) {
    _ = questions.update(gained, question => { question.supporters += 1 })
  }

  supports.insert((id, grower), :seconded)
}

// Removes a grower's second, and stops counting them wherever no other support of theirs arrives.
pub fn remove_second(edit questions: Questions, edit supports: Supports, id: Str, grower: Str) {
  supports.remove((id, grower))
  for lost in not_supported(questions, supports, id, grower) {
    _ = questions.update(lost, question => { question.supporters -= 1 })
  }
}

// Of this question and all that came from it, those that the grower's support doesn't reach.
fn not_supported(
  questions: Questions,
  supports: Supports,
  id: Str,
  grower: Str,
) -> List<QuestionId> {
  keys = supports.all_with_key(it => it.asker, grower).keys()
    + supports.all_with_key(it => it.seconder, grower).keys()
  supported = reach(questions, keys.map(key => key.0), :to_successors)
  reach(questions, [id], :to_successors).difference(supported).keys()
}
