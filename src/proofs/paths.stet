// Lemmas about the paths between questions. Each whose name ends in `_within` is an induction on a
// path's length.
part of lineage

proof fn has_path(questions: Questions, start: Str, end: Str, direction: Direction, steps: Steps) {
  require leads_within(questions, start, end, direction, steps.count)
  claim leads_to(questions, start, end, direction)
}

pub proof fn empty_path(questions: Questions, id: Str, direction: Direction) {
  claim leads_to(questions, id, id, direction)
}

proof fn add_first_link(
  questions: Questions,
  start: Str,
  next: Str,
  end: Str,
  direction: Direction,
) {
  require is_linked(questions, start, next, direction), leads_to(questions, next, end, direction)
  claim leads_to(questions, start, end, direction)

  prove every steps: Steps {
    if leads_within(questions, next, end, direction, steps.count) {
      leads_to(questions, start, end, direction)
    }
  } by {
    has_path(questions, start, end, direction, Steps { count: max(steps.count, 0) + 1 })
  }
}

// A path is empty, or it's a link and then a path.
pub proof fn split_path(questions: Questions, start: Str, end: Str, direction: Direction) {
  claim leads_to(questions, start, end, direction)
    == (start == end or any next: Text {
      is_linked(questions, start, next, direction) and leads_to(questions, next, end, direction)
    })

  prove every next: Text {
    if is_linked(questions, start, next, direction) and leads_to(questions, next, end, direction) {
      leads_to(questions, start, end, direction)
    }
  } by {
    add_first_link(questions, start, next, end, direction)
  }
}

pub proof fn add_last_link(
  questions: Questions,
  start: Str,
  end: Str,
  last: Str,
  direction: Direction,
) {
  require is_linked(questions, end, last, direction)
  claim if leads_to(questions, start, end, direction) {
    leads_to(questions, start, last, direction)
  }

  prove every steps: Steps {
    if leads_within(questions, start, end, direction, steps.count) {
      leads_to(questions, start, last, direction)
    }
  } by {
    add_last_within(questions, start, end, last, direction, steps.count)
  }
}

proof fn add_last_within(
  questions: Questions,
  start: Str,
  end: Str,
  last: Str,
  direction: Direction,
  steps: Int,
) {
  require is_linked(questions, end, last, direction),
    leads_within(questions, start, end, direction, steps)
  decreases max(steps, 0)
  claim leads_to(questions, start, last, direction)

  if start == end {
    add_first_link(questions, start, last, last, direction)
  } else {
    prove every next: Text {
      if is_linked(questions, start, next, direction)
          and leads_within(questions, next, end, direction, steps - 1) {
        leads_to(questions, start, last, direction)
      }
    } by {
      add_last_within(questions, next, end, last, direction, steps - 1)
    }
  }
}

proof fn path_stays_inside(
  questions: Questions,
  ids: Set<QuestionId>,
  start: Str,
  end: Str,
  direction: Direction,
) {
  require is_closed(questions, ids, [], direction),
    ids.has(start),
    leads_to(questions, start, end, direction)
  claim ids.has(end)

  prove every steps: Steps {
    if leads_within(questions, start, end, direction, steps.count) { ids.has(end) }
  } by {
    stays_within(questions, ids, start, end, direction, steps.count)
  }
}

proof fn stays_within(
  questions: Questions,
  ids: Set<QuestionId>,
  start: Str,
  end: Str,
  direction: Direction,
  steps: Int,
) {
  require is_closed(questions, ids, [], direction),
    ids.has(start),
    leads_within(questions, start, end, direction, steps)
  decreases max(steps, 0)
  claim ids.has(end)

  if start != end {
    prove every next: Text {
      if is_linked(questions, start, next, direction)
          and leads_within(questions, next, end, direction, steps - 1) {
        ids.has(end)
      }
    } by {
      stays_within(questions, ids, next, end, direction, steps - 1)
    }
  }
}

spec fn keeps_links(one: Questions, other: Questions, direction: Direction) -> Bool {
  every id: Text {
    every next: Text {
      if is_linked(one, id, next, direction) { is_linked(other, id, next, direction) }
    }
  }
}

proof fn path_is_kept(
  one: Questions,
  other: Questions,
  start: Str,
  end: Str,
  direction: Direction,
) {
  require keeps_links(one, other, direction), leads_to(one, start, end, direction)
  claim leads_to(other, start, end, direction)

  prove every steps: Steps {
    if leads_within(one, start, end, direction, steps.count) {
      leads_to(other, start, end, direction)
    }
  } by {
    kept_within(one, other, start, end, direction, steps.count)
  }
}

proof fn kept_within(
  one: Questions,
  other: Questions,
  start: Str,
  end: Str,
  direction: Direction,
  steps: Int,
) {
  require keeps_links(one, other, direction), leads_within(one, start, end, direction, steps)
  decreases max(steps, 0)
  claim leads_to(other, start, end, direction)

  if start != end {
    prove every next: Text {
      if is_linked(one, start, next, direction)
          and leads_within(one, next, end, direction, steps - 1) {
        leads_to(other, start, end, direction)
      }
    } by {
      kept_within(one, other, next, end, direction, steps - 1)
      add_first_link(other, start, next, end, direction)
    }
  }
}

pub proof fn paths_go_both_ways(questions: Questions) {
  require links_go_both_ways(questions)
  claim every early: Text {
    every late: Text {
      leads_to(questions, early, late, :to_successors)
        == leads_to(questions, late, early, :to_sources)
    }
  } by {
    reverse_path(questions, early, late)
  }
}

proof fn reverse_path(questions: Questions, early: Str, late: Str) {
  require links_go_both_ways(questions)
  claim leads_to(questions, early, late, :to_successors)
    == leads_to(questions, late, early, :to_sources)

  prove every steps: Steps {
    if leads_within(questions, early, late, :to_successors, steps.count) {
      leads_to(questions, late, early, :to_sources)
    }
  } by {
    reverse_within(questions, early, late, :to_successors, :to_sources, steps.count)
  }

  prove every steps: Steps {
    if leads_within(questions, late, early, :to_sources, steps.count) {
      leads_to(questions, early, late, :to_successors)
    }
  } by {
    reverse_within(questions, late, early, :to_sources, :to_successors, steps.count)
  }
}

proof fn reverse_within(
  questions: Questions,
  start: Str,
  end: Str,
  forth: Direction,
  back: Direction,
  steps: Int,
) {
  require links_go_both_ways(questions),
    forth != back,
    leads_within(questions, start, end, forth, steps)
  decreases max(steps, 0)
  claim leads_to(questions, end, start, back)

  if start != end {
    prove every next: Text {
      if is_linked(questions, start, next, forth)
          and leads_within(questions, next, end, forth, steps - 1) {
        leads_to(questions, end, start, back)
      }
    } by {
      reverse_within(questions, next, end, forth, back, steps - 1)
      add_last_link(questions, end, next, start, back)
    }
  }
}
