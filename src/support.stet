// Who stands behind a question. Support flows from a question to all that come from it, even if it
// was given after they were made.
part proofs/counts

import server/store
import ./board { MemberId }
import ./lineage { leads_to, links_go_both_ways, only_grows, reach }
import ./question { Question, QuestionId, Questions }

pub type Support = asked | seconded

pub data SupportIndexes { asker: store.Index<MemberId>, seconder: store.Index<MemberId> }

pub SupportIndexes is store.Indexes<(QuestionId, MemberId), Support> {
  fn add_keys(edit self, key: (QuestionId, MemberId), support: Support) {
    match support {
      :asked => @asker.add(key.1)
      :seconded => @seconder.add(key.1)
    }
  }
}

// A row is under the very question that the grower asked or seconded.
pub type Supports = store.Table<(QuestionId, MemberId), Support, store.InMemory, SupportIndexes>

pub spec fn askers_are_kept(questions: Questions, supports: Supports) -> Bool {
  every id: Text {
    if questions.row(id) is some(question) and question.step is :asked {
      supports.row((id, question.signature.member)) is some(:asked)
    }
  }
}

pub type SupportWalk =
  store.Iter<(QuestionId, MemberId), Support, store.InMemory, store.ByIndex<(QuestionId, MemberId)>>

// The rows of the questions that a member has asked, newest first.
pub fn asked_by(supports: Supports, member: Str) -> SupportWalk {
  supports.all_with_key(it => it.asker, member).reversed()
}

pub proof fn own_list_is_whole(
  questions: Questions,
  supports: Supports,
  id: Text,
  question: Question,
) {
  require askers_are_kept(questions, supports),
    questions.row(id) == question,
    question.step is :asked
  claim asked_by(supports, question.signature.member).keys().has((id, question.signature.member))
}

// The grower asked or seconded this question, or one that it came from.
pub spec fn backs(questions: Questions, supports: Supports, grower: Str, id: Str) -> Bool {
  any origin: Text {
    leads_to(questions, id, origin, :to_sources) and supports.row((origin, grower)) is not none
  }
}

// The growers who back any of these questions. It's a set, so each is in it once.
pub spec fn backers(
  questions: Questions,
  supports: Supports,
  ids: [QuestionId],
) -> SpecSet<MemberId> {
  opaque

  claim every grower: Text {
    result.has(grower) == any id in ids { backs(questions, supports, grower, id) }
  }

  SpecSet.of(supports.contents().keys().map(key => key.1))
    .filter(grower => any id in ids { backs(questions, supports, grower, id) })
}

// Each stored count is the number of growers who back its question, and no support is for a
// question that isn't stored.
pub spec fn counts_are_right(questions: Questions, supports: Supports) -> Bool {
  every id: Text {
    if questions.row(id) is some(question) {
      question.supporters == backers(questions, supports, [id]).size()
    } else {
      every grower: Text { supports.row((id, grower)) is none }
    }
  }
}

// The growers who asked or seconded any of these questions, or any question that they came from.
pub fn supporters_of(questions: Questions, supports: Supports, ids: [QuestionId]) -> Set<MemberId> {
  spec ancestry = reach(questions, ids, :to_sources)
  claim every grower: Text {
    result.has(grower) == any id in ancestry { supports.row((id, grower)) is not none }
  }

  claim result.size == backers(questions, supports, ids).size() by {
    prove every grower: Text {
      result.has(grower) == backers(questions, supports, ids).has(grower)
    }

    prove SpecSet.of(result.keys()) == backers(questions, supports, ids)
  }

  var growers = Set<MemberId>()
  ancestors = reach(questions, ids, :to_sources).keys()
  for at, ancestor in ancestors {
    invariant every grower: Text {
      growers.has(grower) == any id in ancestors[..at] { supports.row((id, grower)) is not none }
    }

    growers.extend(direct_supporters(supports, ancestor))
  }

  growers
}

fn direct_supporters(supports: Supports, id: Str) -> List<MemberId> {
  claim every grower: Text {
    result.has(grower) == (supports.row((id, grower)) is not none)
  }

  supports.keys_in(:under(id)).map(((_, grower)) => grower)
}

// Adds a grower's second, and counts them wherever it's the first of their support to arrive.
pub fn add_second(edit questions: Questions, edit supports: Supports, id: Str, grower: Str) {
  proved require questions.row(id) is not none
  claim if links_go_both_ways(old questions) and counts_are_right(old questions, old supports) {
    counts_are_right(questions, supports)
  }

  gained = not_supported(questions, supports, id, grower)
  adjust_counts(edit questions, gained, 1)
  supports.insert((id, grower), :seconded)
  prove every key: Text {
    if links_go_both_ways(old questions)
        and counts_are_right(old questions, old supports)
        and questions.row(key) is some(question) {
      question.supporters == backers(questions, supports, [key]).size()
    }
  } by {
    one_more_backer(old questions, old supports, supports, id, grower, key)
    growth_keeps_backers(old questions, questions, supports, key)
  }
}

// Removes a grower's second, and stops counting them wherever no other support of theirs arrives.
pub fn remove_second(edit questions: Questions, edit supports: Supports, id: Str, grower: Str) {
  proved require supports.row((id, grower)) is not none
  claim if links_go_both_ways(old questions) and counts_are_right(old questions, old supports) {
    counts_are_right(questions, supports)
  }

  supports.remove((id, grower))
  lost = not_supported(questions, supports, id, grower)
  adjust_counts(edit questions, lost, -1)
  prove every key: Text {
    if links_go_both_ways(old questions)
        and counts_are_right(old questions, old supports)
        and questions.row(key) is some(question) {
      question.supporters == backers(questions, supports, [key]).size()
    }
  } by {
    one_more_backer(old questions, supports, old supports, id, grower, key)
    growth_keeps_backers(old questions, questions, supports, key)
  }
}

fn adjust_counts(edit questions: Questions, ids: Set<QuestionId>, change: Int) {
  claim every id: Text {
    is_adjusted((old questions).row(id), questions.row(id), if ids.has(id) { change } else { 0 })
  }

  for key in ids {
    _ = questions.update(key, question => { question.supporters += change })
  }
}

spec fn is_adjusted(was: Question?, now: Question?, change: Int) -> Bool {
  earlier = was else return now is none
  now is some(later)
    and later.supporters == earlier.supporters + change
    and later == Question { ..earlier, supporters: later.supporters }
}

// Of this question and all that came from it, those that the grower's support doesn't reach.
fn not_supported(
  questions: Questions,
  supports: Supports,
  id: Str,
  grower: Str,
) -> Set<QuestionId> {
  claim if links_go_both_ways(questions) {
    every key: Text {
      result.has(key)
        == (leads_to(questions, key, id, :to_sources)
          and not backs(questions, supports, grower, key))
    }
  } by {
    lineage.paths_go_both_ways(questions)
  }

  reach(questions, [id], :to_successors).difference(backed_by(questions, supports, grower))
}

// Every question that the grower's support reaches.
pub fn backed_by(questions: Questions, supports: Supports, grower: Str) -> Set<QuestionId> {
  claim if links_go_both_ways(questions) {
    every id: Text { result.has(id) == backs(questions, supports, grower, id) }
  }

  origins = directly_supported(supports, grower)
  prove if links_go_both_ways(questions) {
    every id: Text {
      every origin: Text {
        leads_to(questions, origin, id, :to_successors)
          == leads_to(questions, id, origin, :to_sources)
      }
    }
  } by {
    lineage.paths_go_both_ways(questions)
  }

  reach(questions, origins, :to_successors)
}

fn directly_supported(supports: Supports, grower: Str) -> List<QuestionId> {
  claim every id: Text { result.has(id) == (supports.row((id, grower)) is not none) }

  keys = supports.all_with_key(it => it.asker, grower).keys()
    + supports.all_with_key(it => it.seconder, grower).keys()
  keys.map(key => key.0)
}
