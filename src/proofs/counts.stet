// Why every count of supporters stays right, as questions are made and seconds come and go.
part of support

// A change that only makes questions, and starts each with the right count. One that's asked has
// just its asker, and any other has those who backed its sources.
pub spec fn only_makes_questions(
  before: Questions,
  had: Supports,
  after: Questions,
  has: Supports,
  asker: Str,
) -> Bool {
  every id: Text {
    if before.row(id) is none and after.row(id) is some(new) and new.sources.is_empty() {
      new.supporters == 1 and has.row((id, asker)) is not none and every grower: Text {
        grower == asker or has.row((id, grower)) == had.row((id, grower))
      }
    } else {
      (every grower: Text { has.row((id, grower)) == had.row((id, grower)) })
        and match (before.row(id), after.row(id)) {
          (some(was), some(now)) => now.supporters == was.supporters
          (none, some(new)) => new.supporters == backers(before, had, new.sources).size()
          (_, none) => true
        }
    }
  }
}

pub proof fn making_keeps_counts(
  before: Questions,
  had: Supports,
  after: Questions,
  has: Supports,
  asker: Str,
) {
  require links_go_both_ways(before), counts_are_right(before, had)
  require only_grows(before, after), only_makes_questions(before, had, after, has, asker)
  claim counts_are_right(after, has)

  prove every id: Text {
    every grower: Text {
      if before.row(id) is not none {
        backs(after, has, grower, id) == backs(before, had, grower, id)
      }
    }
  } by {
    prove every origin: Text {
      leads_to(after, id, origin, :to_sources) == leads_to(before, id, origin, :to_sources)
        and (not leads_to(after, id, origin, :to_sources)
          or has.row((origin, grower)) == had.row((origin, grower)))
    } by {
      lineage.growth_keeps_ancestry(before, after, id, origin)
    }
  }

  prove every id: Text {
    if after.row(id) is some(question) { question.supporters == backers(after, has, [id]).size() }
  } by {
    if before.row(id) is not none {
      prove backers(after, has, [id]) == backers(before, had, [id])
    } else if after.row(id) is some(new) {
      backing_is_inherited(after, has, id, new)
      if new.sources.is_empty() {
        prove backers(after, has, [id]) == SpecSet<MemberId>().with_key(asker)
      } else {
        prove backers(after, has, [id]) == backers(before, had, new.sources)
      }
    }
  }
}

proof fn backing_is_inherited(
  questions: Questions,
  supports: Supports,
  id: Str,
  question: Question,
) {
  require questions.row(id) is some(row) and row.sources == question.sources
  claim every grower: Text {
    backs(questions, supports, grower, id)
      == (supports.row((id, grower)) is not none
        or any source in question.sources { backs(questions, supports, grower, source) })
  }

  prove every origin: Text {
    leads_to(questions, id, origin, :to_sources)
      == (id == origin
        or any source in question.sources { leads_to(questions, source, origin, :to_sources) })
  } by {
    lineage.split_path(questions, id, origin, :to_sources)
  }
}

// `more` is `fewer` with this grower's support for this question.
spec fn has_one_more(fewer: Supports, more: Supports, id: Str, grower: Str) -> Bool {
  more.row((id, grower)) is not none and every key: Text {
    every other: Text {
      (key == id and other == grower) or more.row((key, other)) == fewer.row((key, other))
    }
  }
}

// One more support adds a backer to just the questions that it's the first of that grower's to
// reach.
proof fn one_more_backer(
  questions: Questions,
  fewer: Supports,
  more: Supports,
  id: Str,
  grower: Str,
  key: Str,
) {
  require has_one_more(fewer, more, id, grower)

  spec is_first =
    leads_to(questions, key, id, :to_sources) and not backs(questions, fewer, grower, key)
  claim backers(questions, more, [key]).size()
    == backers(questions, fewer, [key]).size() + Int(is_first)

  // Only this grower's backing can differ, so the set gains them or stays as it was.
  prove every other: Text {
    backs(questions, more, other, key)
      == (backs(questions, fewer, other, key) or (other == grower and is_first))
  }

  if is_first {
    prove backers(questions, more, [key]) == backers(questions, fewer, [key]).with_key(grower)
  } else {
    prove backers(questions, more, [key]) == backers(questions, fewer, [key])
  }
}

proof fn growth_keeps_backers(before: Questions, after: Questions, supports: Supports, id: Str) {
  require only_grows(before, after), links_go_both_ways(before), before.row(id) is not none
  claim backers(after, supports, [id]).size() == backers(before, supports, [id]).size()

  prove every origin: Text {
    leads_to(after, id, origin, :to_sources) == leads_to(before, id, origin, :to_sources)
  } by {
    lineage.growth_keeps_ancestry(before, after, id, origin)
  }

  prove backers(after, supports, [id]) == backers(before, supports, [id])
}
