// The ways by which originals came to a question that's being divided. A part carries only what
// lies on the ways of its own originals.
import ./carrying { Share, Shares }
import ./lineage { reach }
import ./question { QuestionId, Questions, stored }

// The divided question, or one in its ancestry. Stops are numbered from oldest to newest, so each
// comes after its sources, and the divided question is last. Numbers keep thousands of walks quick.
data Stop {
  id: QuestionId,
  share: Frozen<Share>?,
  successors: List<Int>,
  groups: u32 = 0,          // A bit for each group that has an original whose way passes here.
  reached_by: Int? = none,  // The latest original to get here.
  left_by: Int? = none,     // The latest to go on from here to the divided question.
}

// For each of up to 32 groups of the divided question's originals, this returns the questions from
// which steps lead to it that are all for one original of the group. It needn't carry those steps.
pub fn between(
  questions: Questions,
  shares: Shares,
  divided: Str,
  groups: [Set<QuestionId>],
) -> List<Set<QuestionId>> {
  ids = Set.of(reach(questions, [divided], :to_sources).keys().sorted())
  var stops = ids.map(id => Stop {
    id,
    share: shares.get(id),
    successors: stored(questions, id).successors().filter_map(next => ids.position(next)),
  })

  for start, id in ids.keys() {
    var bits: u32 = 0
    for at, group in groups {
      if group.has(id) { bits |= 1 << at }
    }

    if bits != 0 { mark_ways(edit stops, start, id, bits) }
  }

  List.filled_by(groups.size, at => {
    Set.of(stops.filter_map(stop => if (stop.groups & (1 << at)) != 0 { stop.id } else { none }))
  })
}

// Finds the stops that are for this original, and then marks those from which it gets to the last.
fn mark_ways(edit stops: [Stop], start: Int, original: Str, groups: u32) {
  var line: List<Int> = [], pending: List<Int> = [start]
  while pending.pop() is some(at) {
    edit stop = stops[at]
    if stop.reached_by == start { continue }
    stop.reached_by = start
    if stop.share is some(share) and not share.carried.has(original) { continue }
    line.push(at)
    pending.extend(stop.successors)
  }

  line.sort()
  for at in reverse line {
    if at == stops.size - 1 or stops[at].successors.any(next => stops[next].left_by == start) {
      stops[at].left_by = start
      stops[at].groups |= groups
    }
  }
}
