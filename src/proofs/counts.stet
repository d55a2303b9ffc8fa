// Why every count of supporters stays right, as questions are made and seconds come and go.
part of support

// A change that only makes questions, and starts each with the right count. One that's asked has
// just its asker, one with a share has those behind that, and any other has its sources' backers.
pub spec fn only_makes_questions(
  before: Questions,
  shared: Shares,
  had: Supports,
  after: Questions,
  shares: Shares,
  has: Supports,
  asker: Str,
) -> Bool {
  every id: Text {
    if before.row(id) is none and after.row(id) is some(new) and new.sources.is_empty() {
      new.supporters == 1 and has.row((id, asker)) is not none and every grower: Text {
        grower == asker or has.row((id, grower)) == had.row((id, grower))
      }
    } else {
      (every grower: Text { has.row((id, grower)) == had.row((id, grower)) })
        and match (before.row(id), after.row(id)) {
          (some(was), some(now)) => now.supporters == was.supporters
          (none, some(new)) => if shares.row(id) is some(share) {
            new.supporters == direct_backers(had, share.carried).size()
          } else {
            new.supporters == backers(before, shared, had, new.sources).size()
          }
          (_, none) => true
        }
    }
  }
}

pub proof fn making_keeps_counts(
  before: Questions,
  shared: Shares,
  had: Supports,
  after: Questions,
  shares: Shares,
  has: Supports,
  asker: Str,
) {
  require grows_soundly(before, shared, after, shares), counts_are_right(before, shared, had)
  require only_makes_questions(before, shared, had, after, shares, has, asker)
  claim counts_are_right(after, shares, has)

  prove every id: Text {
    every grower: Text {
      if before.row(id) is not none {
        backs(after, shares, has, grower, id) == backs(before, shared, had, grower, id)
      }
    }
  } by {
    prove every origin: Text {
      carries(after, shares, id, origin) == carries(before, shared, id, origin)
        and (not carries(after, shares, id, origin)
          or has.row((origin, grower)) == had.row((origin, grower)))
    } by {
      carrying.growth_keeps_carried(before, shared, after, shares, id, origin)
    }
  }

  prove every id: Text {
    if after.row(id) is some(question) {
      question.supporters == backers(after, shares, has, [id]).size()
    }
  } by {
    if before.row(id) is not none {
      prove backers(after, shares, has, [id]) == backers(before, shared, had, [id])
    } else if shares.row(id) is some(share)
        and after.row(id) is some(new)
        and new.sources.size > 0 {
      prove every key in share.carried { before.row(key) is not none } by {
        prove every source in new.sources {
          if carries(before, shared, source, key) { before.row(key) is not none }
        } by {
          carrying.growth_keeps_carried(before, shared, after, shares, source, key)
        }
      }

      carrying.growth_keeps_shares(before, shared, after, shares)
      backing_is_shared(had, after, shares, has, id, share)
    } else if after.row(id) is some(new) {
      backing_is_inherited(after, shares, has, id, new)
      if new.sources.is_empty() {
        prove backers(after, shares, has, [id]) == SpecSet<MemberId>().with_key(asker)
      } else {
        prove backers(after, shares, has, [id]) == backers(before, shared, had, new.sources)
      }
    }
  }
}

// A new part carries just itself and its share, and nobody has seconded it yet.
proof fn backing_is_shared(
  had: Supports,
  after: Questions,
  shares: Shares,
  has: Supports,
  id: Str,
  share: Share,
) {
  require shares_are_carried(after, shares),
    shares.row(id) is some(row) and identical(row.carried, share.carried)
  require every grower: Text { has.row((id, grower)) is none }
  require every key in share.carried {
    every grower: Text { has.row((key, grower)) == had.row((key, grower)) }
  }

  claim backers(after, shares, has, [id]) == direct_backers(had, share.carried)

  prove every origin: Text {
    carries(after, shares, id, origin) == (id == origin or share.carried.has(origin))
  } by {
    carrying.split_carrying(after, shares, id, origin)
  }

  prove every grower: Text {
    backers(after, shares, has, [id]).has(grower) == direct_backers(had, share.carried).has(grower)
  }
}

proof fn backing_is_inherited(
  questions: Questions,
  shares: Shares,
  supports: Supports,
  id: Str,
  question: Question,
) {
  require questions.row(id) is some(row) and row.sources == question.sources
  require shares.row(id) is none or question.sources.is_empty()
  claim every grower: Text {
    backs(questions, shares, supports, grower, id)
      == (supports.row((id, grower)) is not none
        or any source in question.sources { backs(questions, shares, supports, grower, source) })
  }

  prove every origin: Text {
    carries(questions, shares, id, origin)
      == (id == origin
        or any source in question.sources { carries(questions, shares, source, origin) })
  } by {
    carrying.split_carrying(questions, shares, id, origin)
  }
}

// `more` is `fewer` with this grower's support for this question.
spec fn has_one_more(fewer: Supports, more: Supports, id: Str, grower: Str) -> Bool {
  more.row((id, grower)) is not none and every key: Text {
    every other: Text {
      (key == id and other == grower) or more.row((key, other)) == fewer.row((key, other))
    }
  }
}

// One more support adds a backer to just the questions that it's the first of that grower's to
// reach.
proof fn one_more_backer(
  questions: Questions,
  shares: Shares,
  fewer: Supports,
  more: Supports,
  id: Str,
  grower: Str,
  key: Str,
) {
  require has_one_more(fewer, more, id, grower)

  spec is_first =
    carries(questions, shares, key, id) and not backs(questions, shares, fewer, grower, key)
  claim backers(questions, shares, more, [key]).size()
    == backers(questions, shares, fewer, [key]).size() + Int(is_first)

  // Only this grower's backing can differ, so the set gains them or stays as it was.
  prove every other: Text {
    backs(questions, shares, more, other, key)
      == (backs(questions, shares, fewer, other, key) or (other == grower and is_first))
  }

  if is_first {
    prove backers(questions, shares, more, [key])
      == backers(questions, shares, fewer, [key]).with_key(grower)
  } else {
    prove backers(questions, shares, more, [key]) == backers(questions, shares, fewer, [key])
  }
}

proof fn growth_keeps_backers(
  before: Questions,
  after: Questions,
  shares: Shares,
  supports: Supports,
  id: Str,
) {
  require only_grows(before, after), is_sound(before, shares), before.row(id) is not none
  claim backers(after, shares, supports, [id]).size()
    == backers(before, shares, supports, [id]).size()

  prove every origin: Text {
    carries(after, shares, id, origin) == carries(before, shares, id, origin)
  } by {
    carrying.growth_keeps_carried(before, shares, after, shares, id, origin)
  }

  prove backers(after, shares, supports, [id]) == backers(before, shares, supports, [id])
}

pub proof fn backing_is_counted(
  backing: Backing,
  supports: Supports,
  covered: [QuestionId],
  ids: Set<QuestionId>,
) {
  require is_backing_of(backing, supports, covered), every id in ids { covered.has(id) }
  claim backers_in(backing, ids) == direct_backers(supports, ids)

  prove every grower: Text {
    backers_in(backing, ids).has(grower) == direct_backers(supports, ids).has(grower)
  }
}
