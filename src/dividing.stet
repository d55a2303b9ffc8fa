// Whose each part of a division is.
import error
import ./carrying {
  Share, Shares, carried_by, carriers_of, carries, is_for, is_sound, originals_of,
}
import ./question { QuestionId, Questions }
import ./ways

// Takes the ids that each part of `id` names, and returns each part's share, or none if it keeps
// all that `id` carries. Fails for an id that can't be named, or if anything would have no part.
pub fn share_out(
  questions: Questions,
  shares: Shares,
  id: Str,
  named: [List<QuestionId>],
) -> List<Frozen<Share>?> {
  claim if succeeds { result.size == named.size }

  // A part carries nothing that the divided question doesn't.
  claim if succeeds and is_sound(questions, shares) {
    every given in result {
      every earlier: Text {
        if given is some(share) and share.carried.has(earlier) {
          carries(questions, shares, id, earlier)
        }
      }
    }
  }

  // Nobody is left without a part.
  claim if succeeds and is_sound(questions, shares) and named.size > 0 {
    every earlier: Text {
      if carries(questions, shares, id, earlier) {
        any at in 0..named.size { is_kept(result[at], earlier) }
      }
    }
  }

  // Of the originals, a part keeps just those that it names.
  claim if succeeds and is_sound(questions, shares) {
    every at in 0..named.size {
      every original: Text {
        if is_for(questions, shares, id, original) {
          is_kept(result[at], original)
            == any key in named[at] { is_for(questions, shares, key, original) }
        }
      }
    }
  }

  // Whatever a part keeps carries, or is carried by, a question that it names.
  claim if succeeds and is_sound(questions, shares) {
    every at in 0..named.size {
      every earlier: Text {
        if carries(questions, shares, id, earlier) and is_kept(result[at], earlier) {
          is_in_line(questions, shares, named[at], earlier)
        }
      }
    }
  }

  // It names only what the divided question carries.
  claim if succeeds and is_sound(questions, shares) {
    every ids in named {
      every key in ids { carries(questions, shares, id, key) }
    }
  }

  if named.all(ids => ids == [id]) { return List.filled(named.size, none) }

  carried = carried_by(questions, shares, [id])
  check_named(questions, carried, named)

  originals = originals_of(questions, shares, id)
  kept = carried_by_parts(questions, shares, id, carried, originals, named)
  left_out = carried.filter(earlier => not kept.any(share => share.has(earlier)))
  if left_out.keys().min() is some(oldest) {
    fail error.conflict(error.any_text("no part is for the question {oldest}"), code: "left_out")
  }

  kept.map(share => if share.has_all(carried) { none } else { Frozen.of(Share { carried: share }) })
}

// What each part keeps of all that `id` carries: the originals that it names, and those steps on
// their ways here that are in line with a question that it names.
fn carried_by_parts(
  questions: Questions,
  shares: Shares,
  id: Str,
  carried: Set<QuestionId>,
  originals: Set<QuestionId>,
  named: [List<QuestionId>],
) -> List<Set<QuestionId>> {
  claim result.size == named.size
  claim every at in 0..named.size {
    every earlier: Text {
      if result[at].has(earlier) { carried.has(earlier) }
    }
  }

  claim every at in 0..named.size {
    every original: Text {
      if is_sound(questions, shares) and originals.has(original) and carried.has(original) {
        result[at].has(original)
          == any key in named[at] { carries(questions, shares, key, original) }
      }
    }
  }

  claim every at in 0..named.size {
    every earlier: Text {
      if is_sound(questions, shares) and result[at].has(earlier) {
        is_in_line(questions, shares, named[at], earlier)
      }
    }
  }

  behind = named.map(ids => carried_by(questions, shares, ids))
  ahead = named.map(ids => carriers_of(questions, shares, ids))
  between = ways.between(questions, shares, id, behind.map(ids => originals.intersection(ids)))
  List.filled_by(named.size, at => carried.filter(earlier => {
    if originals.has(earlier) { return behind[at].has(earlier) }
    between[at].has(earlier) and (behind[at].has(earlier) or ahead[at].has(earlier))
  }))
}

spec fn is_kept(given: Frozen<Share>?, earlier: Str) -> Bool {
  share = given else return true
  share.carried.has(earlier)
}

spec fn is_in_line(questions: Questions, shares: Shares, ids: [QuestionId], other: Str) -> Bool {
  any key in ids {
    carries(questions, shares, other, key) or carries(questions, shares, key, other)
  }
}

// Each id has to be one that the divided question carries.
fn check_named(questions: Questions, carried: Set<QuestionId>, named: [List<QuestionId>]) {
  strays = named.flat_map(ids => ids.filter(key => not carried.has(key)))
  if strays.any(key => not questions.has(key)) { fail error.not_found() }
  if not strays.is_empty() {
    fail error.conflict("a part is for a question that isn't behind this one", code: "not_behind")
  }
}
