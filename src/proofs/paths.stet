// Lemmas about the paths between questions. Each whose name ends in `_within` is an induction on a
// path's length.
part of lineage

proof fn has_path(questions: Questions, start: Str, end: Str, direction: Direction, steps: Steps) {
  require leads_within(questions, start, end, direction, steps.count)
  claim leads_to(questions, start, end, direction)
}

pub proof fn empty_path(questions: Questions, id: Str, direction: Direction) {
  claim leads_to(questions, id, id, direction)
}

proof fn add_first_link(
  questions: Questions,
  start: Str,
  next: Str,
  end: Str,
  direction: Direction,
) {
  require is_linked(questions, start, next, direction), leads_to(questions, next, end, direction)
  claim leads_to(questions, start, end, direction)

  prove every steps: Steps {
    if leads_within(questions, next, end, direction, steps.count) {
      leads_to(questions, start, end, direction)
    }
  } by {
    has_path(questions, start, end, direction, Steps { count: max(steps.count, 0) + 1 })
  }
}

pub proof fn add_last_link(
  questions: Questions,
  start: Str,
  end: Str,
  last: Str,
  direction: Direction,
) {
  require is_linked(questions, end, last, direction)
  claim if leads_to(questions, start, end, direction) {
    leads_to(questions, start, last, direction)
  }

  prove every steps: Steps {
    if leads_within(questions, start, end, direction, steps.count) {
      leads_to(questions, start, last, direction)
    }
  } by {
    add_last_within(questions, start, end, last, direction, steps.count)
  }
}

proof fn add_last_within(
  questions: Questions,
  start: Str,
  end: Str,
  last: Str,
  direction: Direction,
  steps: Int,
) {
  require is_linked(questions, end, last, direction),
    leads_within(questions, start, end, direction, steps)
  decreases max(steps, 0)
  claim leads_to(questions, start, last, direction)

  if start == end {
    add_first_link(questions, start, last, last, direction)
  } else {
    prove every next: Text {
      if is_linked(questions, start, next, direction)
          and leads_within(questions, next, end, direction, steps - 1) {
        leads_to(questions, start, last, direction)
      }
    } by {
      add_last_within(questions, next, end, last, direction, steps - 1)
    }
  }
}

proof fn path_stays_inside(
  questions: Questions,
  ids: Set<QuestionId>,
  start: Str,
  end: Str,
  direction: Direction,
) {
  require is_closed(questions, ids, [], direction),
    ids.has(start),
    leads_to(questions, start, end, direction)
  claim ids.has(end)

  prove every steps: Steps {
    if leads_within(questions, start, end, direction, steps.count) { ids.has(end) }
  } by {
    stays_within(questions, ids, start, end, direction, steps.count)
  }
}

proof fn stays_within(
  questions: Questions,
  ids: Set<QuestionId>,
  start: Str,
  end: Str,
  direction: Direction,
  steps: Int,
) {
  require is_closed(questions, ids, [], direction),
    ids.has(start),
    leads_within(questions, start, end, direction, steps)
  decreases max(steps, 0)
  claim ids.has(end)

  if start != end {
    prove every next: Text {
      if is_linked(questions, start, next, direction)
          and leads_within(questions, next, end, direction, steps - 1) {
        ids.has(end)
      }
    } by {
      stays_within(questions, ids, next, end, direction, steps - 1)
    }
  }
}
