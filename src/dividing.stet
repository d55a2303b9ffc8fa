// Dividing a question. `share_out` chooses what each part carries, `draft_parts` gives each the
// support and the wait that follow from that, and `divide` stores them.
import error
import server/saved_state { Tx }
import ./blank { is_blank }
import ./carrying {
  Share, Shares, carried_by, carriers_of, carries, is_for, is_sound, originals_of,
}
import ./delegating { add, derive, retire, sign_for }
import ./lineage { reach_back }
import ./question { NewQuestionText, Question, QuestionId, Questions, stored, time_asked }
import ./state { State }
import ./support { Supports, backing_of, count_backing, direct_backers }

const max_parts = 20

// A list with an item for each part of one division.
pub type PerPart<Item> = List<Item> where 2 <= it.size <= max_parts

// Some of a division's parts, as a bit for each.
type PartBits = u32

claim max_parts <= 32  // With more parts, PartBits would have to be wider.

pub type Named = List<QuestionId> where not it.is_empty(), "can't be empty"

// A part is for the questions that it names, which the divided question has to carry.
pub data Part { text: NewQuestionText, named: Named }

pub fn divide(edit state: State, edit tx: Tx, id: Str, parts: PerPart<Part>) -> List<QuestionId> {
  signature = sign_for(state, tx, id)

  // `whole` is never stored. It's what a part for everyone would be, and each part starts as a copy
  // with its own words. Deriving it counts all of the supporters, which is too slow to do for each.
  whole = derive(state, [id], :divided, signature, stored(state.questions, id).text)
  shares = share_out(state.questions, state.shares, id, parts.map(part => part.named))
  drafts = draft_parts(state.questions, state.supports, whole, parts, shares)
  var ids = List<QuestionId>()
  for at, draft in drafts {
    invariant ids.size == at
    invariant every i in 0..at {
      (old state).questions.row(ids[i]) is none
        and state.questions.row(ids[i]) is some(part)
        and part == drafts[i]
        and if shares[i] is not none {
          (old state).shares.row(ids[i]) is none and identical(state.shares.row(ids[i]), shares[i])
        } else {
          identical(state.shares.row(ids[i]), (old state).shares.row(ids[i]))
        }
    }

    invariant every key: Text {
      ids.has(key)
        or (state.questions.row(key) == (old state).questions.row(key)
          and identical(state.shares.row(key), (old state).shares.row(key)))
    }

    key = add(edit state, edit tx, draft)
    if shares[at] is some(share) { state.shares.insert(key, share) }
    ids.push(key)
  }

  retire(edit state.questions, id, ids)
  ids
}

// Takes the ids that each part of `id` names, and returns each part's share, or none if it keeps
// all that `id` carries. Fails for an id that can't be named, or if anything would have no part.
fn share_out(
  questions: Questions,
  shares: Shares,
  id: Str,
  named: [List<QuestionId>],
) -> List<Frozen<Share>?> {
  claim if succeeds { result.size == named.size }

  // A part carries nothing that the divided question doesn't.
  claim if succeeds and is_sound(questions, shares) {
    every given in result {
      every earlier: Text {
        if given is some(share) and share.carried.has(earlier) {
          carries(questions, shares, id, earlier)
        }
      }
    }
  }

  // Nobody is left without a part.
  claim if succeeds and is_sound(questions, shares) and named.size > 0 {
    every earlier: Text {
      if carries(questions, shares, id, earlier) {
        any at in 0..named.size { is_kept(result[at], earlier) }
      }
    }
  }

  // Of the originals, a part keeps just those that it names.
  claim if succeeds and is_sound(questions, shares) {
    every at in 0..named.size {
      every original: Text {
        if is_for(questions, shares, id, original) {
          is_kept(result[at], original)
            == any key in named[at] { is_for(questions, shares, key, original) }
        }
      }
    }
  }

  // Whatever a part keeps carries, or is carried by, a question that it names.
  claim if succeeds and is_sound(questions, shares) {
    every at in 0..named.size {
      every earlier: Text {
        if carries(questions, shares, id, earlier) and is_kept(result[at], earlier) {
          is_in_line(questions, shares, named[at], earlier)
        }
      }
    }
  }

  // It names only what the divided question carries.
  claim if succeeds and is_sound(questions, shares) {
    every ids in named {
      every key in ids { carries(questions, shares, id, key) }
    }
  }

  if named.all(ids => ids == [id]) { return List.filled(named.size, none) }

  carried = carried_by(questions, shares, [id])
  check_named(questions, carried, named)

  originals = originals_of(questions, shares, id)
  kept = carried_by_parts(questions, shares, id, carried, originals, named)
  left_out = carried.filter(earlier => not kept.any(share => share.has(earlier)))
  if left_out.keys().min() is some(oldest) {
    fail error.conflict(error.any_text("no part is for the question {oldest}"), code: "left_out")
  }

  kept.map(share => if share.has_all(carried) { none } else { Frozen.of(Share { carried: share }) })
}

// What each part keeps of all that `id` carries: the originals that it names, and those steps on
// their ways here that are in line with a question that it names.
fn carried_by_parts(
  questions: Questions,
  shares: Shares,
  id: Str,
  carried: Set<QuestionId>,
  originals: Set<QuestionId>,
  named: [List<QuestionId>],
) -> List<Set<QuestionId>> {
  claim result.size == named.size
  claim every at in 0..named.size {
    every earlier: Text {
      if result[at].has(earlier) { carried.has(earlier) }
    }
  }

  claim every at in 0..named.size {
    every original: Text {
      if is_sound(questions, shares) and originals.has(original) and carried.has(original) {
        result[at].has(original)
          == any key in named[at] { carries(questions, shares, key, original) }
      }
    }
  }

  claim every at in 0..named.size {
    every earlier: Text {
      if is_sound(questions, shares) and result[at].has(earlier) {
        is_in_line(questions, shares, named[at], earlier)
      }
    }
  }

  behind = named.map(ids => carried_by(questions, shares, ids))
  ahead = named.map(ids => carriers_of(questions, shares, ids))
  passed = on_ways(questions, shares, id, behind.map(ids => originals.intersection(ids)))
  List.filled_by(named.size, at => carried.filter(earlier => {
    if originals.has(earlier) { return behind[at].has(earlier) }
    passed[at].has(earlier) and (behind[at].has(earlier) or ahead[at].has(earlier))
  }))
}

spec fn is_kept(given: Frozen<Share>?, earlier: Str) -> Bool {
  share = given else return true
  share.carried.has(earlier)
}

spec fn is_in_line(questions: Questions, shares: Shares, ids: [QuestionId], other: Str) -> Bool {
  any key in ids {
    carries(questions, shares, other, key) or carries(questions, shares, key, other)
  }
}

// Each id has to be one that the divided question carries.
fn check_named(questions: Questions, carried: Set<QuestionId>, named: [List<QuestionId>]) {
  strays = named.flat_map(ids => ids.filter(key => not carried.has(key)))
  if strays.any(key => not questions.has(key)) { fail error.not_found() }
  if not strays.is_empty() {
    fail error.conflict("a part is for a question that isn't behind this one", code: "not_behind")
  }
}

// The divided question, or one in its ancestry. Stops are numbered from oldest to newest, so each
// comes after its sources, and the divided question is last. Numbers keep thousands of walks quick.
data Stop {
  id: QuestionId,
  share: Frozen<Share>?,
  successors: List<Int>,
  parts: PartBits = 0,      // The parts that have an original whose way passes here.
  reached_by: Int? = none,  // The latest original to get here.
  left_by: Int? = none,     // The latest to go on from here to the divided question.
}

// Takes each part's originals, and returns for each part the questions on their ways. A way is some
// steps that lead to the divided question, and are all for one original. It needn't carry them.
fn on_ways(
  questions: Questions,
  shares: Shares,
  divided: Str,
  originals: [Set<QuestionId>],
) -> List<Set<QuestionId>> {
  ids = Set.of(reach_back(questions, [divided]).keys().sorted())
  var stops = ids.map(id => Stop {
    id,
    share: shares.get(id),
    successors: stored(questions, id).successors().filter_map(next => ids.position(next)),
  })

  for start, id in ids.keys() {
    var parts: PartBits = 0
    for at, own in originals {
      if own.has(id) { parts |= 1 << at }
    }

    if parts != 0 { mark_ways(edit stops, start, id, parts) }
  }

  List.filled_by(originals.size, at => {
    Set.of(stops.filter_map(stop => if (stop.parts & (1 << at)) != 0 { stop.id } else { none }))
  })
}

// Finds the stops that are for this original, and then marks those from which it gets to the last.
fn mark_ways(edit stops: [Stop], start: Int, original: Str, parts: PartBits) {
  var line: List<Int> = [], pending: List<Int> = [start]
  while pending.pop() is some(at) {
    edit stop = stops[at]
    if stop.reached_by == start { continue }
    stop.reached_by = start
    if stop.share is some(share) and not share.carried.has(original) { continue }
    line.push(at)
    pending.extend(stop.successors)
  }

  line.sort()
  for at in reverse line {
    if at == stops.size - 1 or stops[at].successors.any(next => stops[next].left_by == start) {
      stops[at].left_by = start
      stops[at].parts |= parts
    }
  }
}

// Makes each part out of `whole`, which is what a part for everyone would be.
fn draft_parts(
  questions: Questions,
  supports: Supports,
  whole: Question,
  parts: [Part],
  shares: [Frozen<Share>?],
) -> List<Question> {
  claim result.size == parts.size
  claim every at in 0..parts.size {
    is_draft(questions, supports, whole, result[at], shares.get(at) else none)
  }

  in_shares = in_any_share(shares)
  backing = backing_of(supports, in_shares)
  var drafts = List<Question>()
  for at, part in parts {
    var draft = Question { ..whole, text: part.text }
    if shares[at] is some(share) {
      draft.first_asked = oldest_wait(questions, share)
      draft.supporters = count_backing(backing, share.carried)
      proof support.backing_is_counted(backing, supports, in_shares, share.carried)
    }

    drafts.push(draft)
  }

  drafts
}

// A part with a share has its own supporters and wait, and any other has those of `whole`.
spec fn is_draft(
  questions: Questions,
  supports: Supports,
  whole: Question,
  draft: Question,
  given: Frozen<Share>?,
) -> Bool {
  not is_blank(draft.text)
    and if given is some(share) {
      draft == Question {
        ..whole,
        text: draft.text,
        first_asked: draft.first_asked,
        supporters: draft.supporters,
      }
        and draft.supporters == direct_backers(supports, share.carried).size()
        and is_oldest_wait(questions, share, draft.first_asked)
    } else {
      draft == Question { ..whole, text: draft.text }
    }
}

fn in_any_share(shares: [Frozen<Share>?]) -> List<QuestionId> {
  claim every given in shares {
    if given is some(share) {
      every id in share.carried { result.has(id) }
    }
  }

  var ids = Set<QuestionId>()
  for at, given in shares {
    invariant every earlier in shares[..at] {
      if earlier is some(share) {
        every id in share.carried { ids.has(id) }
      }
    }

    if given is some(share) { ids.add_all(share.carried) }
  }

  ids.keys()
}

spec fn is_oldest_wait(questions: Questions, share: Share, since: Moment) -> Bool {
  (any id in share.carried {
    questions.row(id) is some(row) and row.step is :asked and row.first_asked == since
  })
    and every id in share.carried {
      if questions.row(id) is some(row) and row.step is :asked { since <= row.first_asked }
    }
}

fn oldest_wait(questions: Questions, share: Share) -> Moment {
  claim is_oldest_wait(questions, share, result)

  waits = share.carried.keys().filter_map(id => time_asked(questions, id))
  waits.min() else panic("every part is for an original")
}
