// Who stands behind a question. Support flows from a question to all that carry it, even if it
// was given after they were made.
part proofs/counts

import server/store
import ./board { MemberId }
import ./carrying {
  Share, Shares, carried_by, carriers_of, carries, grows_soundly, is_sound, shares_are_carried,
}
import ./lineage { only_grows }
import ./question { Question, QuestionId, Questions }

pub type Support = asked | seconded

pub data SupportIndexes { asker: store.Index<MemberId>, seconder: store.Index<MemberId> }

pub SupportIndexes is store.Indexes<(QuestionId, MemberId), Support> {
  fn add_keys(edit self, key: (QuestionId, MemberId), support: Support) {
    match support {
      :asked => @asker.add(key.1)
      :seconded => @seconder.add(key.1)
    }
  }
}

// A row is under the very question that the grower asked or seconded.
pub type Supports = store.Table<(QuestionId, MemberId), Support, store.InMemory, SupportIndexes>

pub spec fn askers_are_kept(questions: Questions, supports: Supports) -> Bool {
  every id: Text {
    if questions.row(id) is some(question) and question.step is :asked {
      supports.row((id, question.signature.member)) is some(:asked)
    }
  }
}

pub type SupportWalk =
  store.Iter<(QuestionId, MemberId), Support, store.InMemory, store.ByIndex<(QuestionId, MemberId)>>

// The rows of the questions that a member has asked, newest first.
pub fn asked_by(supports: Supports, member: Str) -> SupportWalk {
  supports.all_with_key(it => it.asker, member).reversed()
}

pub proof fn own_list_is_whole(
  questions: Questions,
  supports: Supports,
  id: Text,
  question: Question,
) {
  require askers_are_kept(questions, supports),
    questions.row(id) == question,
    question.step is :asked
  claim asked_by(supports, question.signature.member).keys().has((id, question.signature.member))
}

// The grower asked or seconded this question, or one that it carries.
pub spec fn backs(
  questions: Questions,
  shares: Shares,
  supports: Supports,
  grower: Str,
  id: Str,
) -> Bool {
  any origin: Text {
    carries(questions, shares, id, origin) and supports.row((origin, grower)) is not none
  }
}

// The growers who back any of these questions. It's a set, so each is in it once.
pub spec fn backers(
  questions: Questions,
  shares: Shares,
  supports: Supports,
  ids: [QuestionId],
) -> SpecSet<MemberId> {
  opaque

  claim every grower: Text {
    result.has(grower) == any id in ids { backs(questions, shares, supports, grower, id) }
  }

  SpecSet.of(supports.contents().keys().map(key => key.1))
    .filter(grower => any id in ids { backs(questions, shares, supports, grower, id) })
}

// The growers who asked or seconded one of these very questions.
pub spec fn direct_backers(supports: Supports, ids: Set<QuestionId>) -> SpecSet<MemberId> {
  opaque

  claim every grower: Text {
    result.has(grower) == any id in ids { supports.row((id, grower)) is not none }
  }

  SpecSet.of(supports.contents().keys().map(key => key.1))
    .filter(grower => any id in ids { supports.row((id, grower)) is not none })
}

// Each stored count is the number of growers who back its question, and no support is for a
// question that isn't stored.
pub spec fn counts_are_right(questions: Questions, shares: Shares, supports: Supports) -> Bool {
  every id: Text {
    if questions.row(id) is some(question) {
      question.supporters == backers(questions, shares, supports, [id]).size()
    } else {
      every grower: Text { supports.row((id, grower)) is none }
    }
  }
}

// How many growers asked or seconded anything that one of these questions carries.
pub fn count_supporters(
  questions: Questions,
  shares: Shares,
  supports: Supports,
  ids: [QuestionId],
) -> Size {
  claim if is_sound(questions, shares) {
    result == backers(questions, shares, supports, ids).size()
  }

  var growers = Set<MemberId>()
  carried = carried_by(questions, shares, ids).keys()
  for at, id in carried {
    invariant every grower: Text {
      growers.has(grower) == any key in carried[..at] { supports.row((key, grower)) is not none }
    }

    growers.extend(direct_supporters(supports, id))
  }

  prove if is_sound(questions, shares) {
    SpecSet.of(growers.keys()) == backers(questions, shares, supports, ids)
  } by {
    prove every grower: Text {
      growers.has(grower) == backers(questions, shares, supports, ids).has(grower)
    }
  }

  growers.size
}

// Which of some questions each grower asked or seconded. A division reads that once for all of its
// parts, since they may have much the same thousands.
pub type Backing = Map<MemberId, Set<QuestionId>>

pub spec fn is_backing_of(backing: Backing, supports: Supports, ids: [QuestionId]) -> Bool {
  every grower: Text {
    every id: Text {
      (backing.get(grower) is some(backed) and backed.has(id))
        == (ids.has(id) and supports.row((id, grower)) is not none)
    }
  }
}

pub fn backing_of(supports: Supports, ids: [QuestionId]) -> Backing {
  claim is_backing_of(result, supports, ids)

  var backing: Backing = Map()
  for at, id in ids {
    invariant is_backing_of(backing, supports, ids[..at])

    growers = direct_supporters(supports, id)
    for done, grower in growers {
      invariant every member: Text {
        every key: Text {
          (backing.get(member) is some(backed) and backed.has(key))
            == ((ids[..at].has(key) and supports.row((key, member)) is not none)
              or (key == id and growers[..done].has(member)))
        }
      }

      backing.get_or_insert(grower, Set()).add(id)
    }
  }

  backing
}

pub spec fn backers_in(backing: Backing, ids: Set<QuestionId>) -> SpecSet<MemberId> {
  opaque

  claim every grower: Text {
    result.has(grower) == (backing.get(grower) is some(backed) and backed.has_any(ids))
  }

  SpecSet.of(backing.keys())
    .filter(grower => backing.get(grower) is some(backed) and backed.has_any(ids))
}

// How many growers asked or seconded any of `ids`, which `backing` has to cover.
pub fn count_backing(backing: Backing, ids: Set<QuestionId>) -> Size {
  claim result == backers_in(backing, ids).size()

  growers = Set.of(backing.keys())
    .filter(grower => backing.get(grower) is some(backed) and backed.has_any(ids))
  prove every grower: Text { growers.has(grower) == backers_in(backing, ids).has(grower) }
  prove SpecSet.of(growers.keys()) == backers_in(backing, ids)
  growers.size
}

fn direct_supporters(supports: Supports, id: Str) -> List<MemberId> {
  claim every grower: Text {
    result.has(grower) == (supports.row((id, grower)) is not none)
  }

  supports.keys_in(:under(id)).map(((_, grower)) => grower)
}

// Adds a grower's second, and counts them wherever it's the first of their support to arrive.
pub fn add_second(
  edit questions: Questions,
  shares: Shares,
  edit supports: Supports,
  id: Str,
  grower: Str,
) {
  proved require questions.row(id) is not none
  claim if is_sound(old questions, shares)
      and counts_are_right(old questions, shares, old supports) {
    counts_are_right(questions, shares, supports)
  }

  gained = not_supported(questions, shares, supports, id, grower)
  adjust_counts(edit questions, gained, 1)
  supports.insert((id, grower), :seconded)
  prove every key: Text {
    if is_sound(old questions, shares)
        and counts_are_right(old questions, shares, old supports)
        and questions.row(key) is some(question) {
      question.supporters == backers(questions, shares, supports, [key]).size()
    }
  } by {
    one_more_backer(old questions, shares, old supports, supports, id, grower, key)
    growth_keeps_backers(old questions, questions, shares, supports, key)
  }
}

// Removes a grower's second, and stops counting them wherever no other support of theirs arrives.
pub fn remove_second(
  edit questions: Questions,
  shares: Shares,
  edit supports: Supports,
  id: Str,
  grower: Str,
) {
  proved require supports.row((id, grower)) is not none
  claim if is_sound(old questions, shares)
      and counts_are_right(old questions, shares, old supports) {
    counts_are_right(questions, shares, supports)
  }

  supports.remove((id, grower))
  lost = not_supported(questions, shares, supports, id, grower)
  adjust_counts(edit questions, lost, -1)
  prove every key: Text {
    if is_sound(old questions, shares)
        and counts_are_right(old questions, shares, old supports)
        and questions.row(key) is some(question) {
      question.supporters == backers(questions, shares, supports, [key]).size()
    }
  } by {
    one_more_backer(old questions, shares, supports, old supports, id, grower, key)
    growth_keeps_backers(old questions, questions, shares, supports, key)
  }
}

fn adjust_counts(edit questions: Questions, ids: Set<QuestionId>, change: Int) {
  claim every id: Text {
    is_adjusted((old questions).row(id), questions.row(id), if ids.has(id) { change } else { 0 })
  }

  for key in ids {
    _ = questions.update(key, question => { question.supporters += change })
  }
}

spec fn is_adjusted(was: Question?, now: Question?, change: Int) -> Bool {
  earlier = was else return now is none
  now is some(later)
    and later.supporters == earlier.supporters + change
    and later == Question { ..earlier, supporters: later.supporters }
}

// Of the questions that carry this one, those that the grower's support doesn't reach.
fn not_supported(
  questions: Questions,
  shares: Shares,
  supports: Supports,
  id: Str,
  grower: Str,
) -> Set<QuestionId> {
  claim if is_sound(questions, shares) {
    every key: Text {
      result.has(key)
        == (carries(questions, shares, key, id)
          and not backs(questions, shares, supports, grower, key))
    }
  }

  carriers_of(questions, shares, [id]).difference(backed_by(questions, shares, supports, grower))
}

// Every question that the grower's support reaches.
pub fn backed_by(
  questions: Questions,
  shares: Shares,
  supports: Supports,
  grower: Str,
) -> Set<QuestionId> {
  claim if is_sound(questions, shares) {
    every id: Text {
      result.has(id) == backs(questions, shares, supports, grower, id)
    }
  }

  carriers_of(questions, shares, directly_supported(supports, grower))
}

fn directly_supported(supports: Supports, grower: Str) -> List<QuestionId> {
  claim every id: Text { result.has(id) == (supports.row((id, grower)) is not none) }

  keys = supports.all_with_key(it => it.asker, grower).keys()
    + supports.all_with_key(it => it.seconder, grower).keys()
  keys.map(key => key.0)
}
