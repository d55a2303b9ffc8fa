// Compares long runs of growers' and delegates' actions with a plain model of SPEC.md. The model
// has no shares and no stored counts: each question lists all that lie behind it, and the originals
// that it's for.
import random
import server/saved_state
import ./asking
import ./board { Board, Seat, Tier, Uplink }
import ./carrying { carriers_of, originals_of }
import ./dividing { Part, divide }
import ./inbox { inbox_size, rank_in_inbox }
import ./progress { Status, parts_of }

// Boards 0 and 1 are local, 2 is regional and 3 is national.
const national = 3
const weekly_limit = 2
const growers = 5

// Dee is a delegate on every board, and Lou on just these.
const lous_boards: List<Int> = [0, national]

fn parent_of(board: Int) -> Int { max(board + 1, 2) }

data Entry {
  id: Text,
  board: Int,
  hour: Int,
  behind: Set<Int>,  // Itself and its whole ancestry, by position in the model.
  sources: List<Int> = [],
  originals: Set<Int>,  // Those that it's for.
  carried: Set<Int>,
  asker: Int? = none,
  seconders: Set<Int> = Set(),
  is_replaced: Bool = false,
  answer: Text? = none,
}

fn Entry.is_answered(self) -> Bool { @answer is not none }
fn Entry.is_waiting(self) -> Bool { not @is_replaced and not @is_answered() }

// Hour 0 is the start of a Monday. `sends` has a board and a week for each question that was sent.
// `unseated` has a local board and a grower for each seat that the office has taken away.
data Model {
  hour: Int = 0,
  entries: List<Entry> = [],
  sends: List<(Int, Int)> = [],
  unseated: Set<(Int, Int)> = Set(),
}

fn Model.supporters(self, entry: Entry) -> Int {
  List.filled_by(growers, grower => grower).count(grower => {
    entry.carried.any(at => @entries[at].asker == grower or @entries[at].seconders.has(grower))
  })
}

fn Model.score_in_hours(self, entry: Entry) -> Int {
  waited = entry.originals.map(at => @hour - @entries[at].hour).max() else panic("it's for someone")
  @supporters(entry) * 24 + waited
}

fn Model.parts(self, at: Int) -> List<Entry> {
  @entries.filter(entry => entry.carried.has(at) and not entry.is_replaced)
}

fn Model.status(self, at: Int) -> Status {
  parts = @parts(at)
  if parts.all(part => part.is_answered()) { return :answered }
  if parts.any(part => part.is_answered()) { :partly_answered } else { :unanswered }
}

fn Model.waiting(self) -> List<Int> {
  List.filled_by(@entries.size, i => i).filter(i => @entries[i].is_waiting())
}

fn Model.originals_behind(self, questions: [Int]) -> Set<Int> {
  Set.of(questions.flat_map(at => @entries[at].originals.keys()))
}

// The originals that a question would be for, and the earlier questions that it would carry.
data Inherited { originals: Set<Int>, carried: Set<Int> }

// A question can carry one that its sources do, if steps lead here from that which are all for one
// same original.
fn Model.inherit(self, sources: [Int], originals: Set<Int>) -> Inherited {
  var carried = Set<Int>()
  for original in originals {
    var way = Set.of(sources)
    for at, entry in reverse @entries {
      if way.has(at) and entry.originals.has(original) {
        if sources.any(source => @entries[source].carried.has(at)) { carried.add(at) }
        way.extend(entry.sources)
      }
    }
  }

  Inherited { originals, carried }
}

// Of those, a part carries only what carries, or is carried by, a question that it names.
fn Model.part_for(self, whole: Int, named: [Int]) -> Inherited {
  var part = @inherit([whole], @originals_behind(named).intersection(@entries[whole].originals))
  part.carried.retain(at => named.any(name => {
    @entries[at].carried.has(name) or @entries[name].carried.has(at)
  }))

  part
}

fn Model.replace(edit self, sources: [Int], id: Str, board: Int) {
  carried = Set.of(sources.flat_map(source => @entries[source].carried.keys()))
  @add(sources, id, board, Inherited { originals: @originals_behind(sources), carried })
}

fn Model.add(edit self, sources: [Int], id: Str, board: Int, inherited: Inherited) {
  var behind = Set.of([@entries.size])
  for source in sources {
    behind.add_all(@entries[source].behind)
    @entries[source].is_replaced = true
  }

  (originals, carried) = (inherited.originals, inherited.carried.union(Set.of([@entries.size])))
  @entries.push(Entry { id, board, hour: @hour, behind, sources, originals, carried })
}

fn Model.tx(self, member: Str) -> Tx {
  saved_state.fake_tx(member, Moment.epoch() + 96h + 1h * @hour)
}

fn empty_boards() -> State {
  var state = State {}
  tiers: List<Tier> = [:local, :local, :regional, :national]
  for board, tier in tiers {
    uplink: Uplink? = if board == national {
      none
    } else {
      Uplink { parent: "{parent_of(board)}", weekly_limit }
    }

    state.boards.put("{board}", Board { name: "Board", tier, uplink })
    state.seats.put(("{board}", "dee"), Seat { name: "dee", role: :delegate })
    if lous_boards.has(board) {
      state.seats.put(("{board}", "lou"), Seat { name: "lou", role: :delegate })
    }

    if tier is not :local { continue }
    for grower in 0..growers {
      state.seats.put(("{board}", "{grower}"), Seat { name: "{grower}", role: :grower })
    }
  }

  state
}

fn act_as_grower(edit state: State, edit model: Model, edit rng: random.Rng, grower: Int) {
  if model.entries.is_empty() or rng.below(4) == 0 {
    ask_as(edit state, edit model, grower, rng.below(2))
  } else {
    toggle_second(edit state, edit model, grower, rng.below(model.entries.size))
  }
}

// Leaves a grower with a seat on both local boards, or else on one or neither.
fn reseat(edit state: State, edit model: Model, edit rng: random.Rng) {
  grower = rng.below(growers)
  for board in 0..2 {
    if rng.below(3) == 0 {
      state.seats.remove(("{board}", "{grower}"))
      model.unseated.add((board, grower))
    } else {
      state.seats.put(("{board}", "{grower}"), Seat { name: "{grower}", role: :grower })
      model.unseated.retain(seat => seat != (board, grower))
    }
  }
}

fn ask_as(edit state: State, edit model: Model, grower: Int, board: Int) {
  var tx = model.tx("{grower}")
  if model.unseated.has((board, grower)) {
    expect asking.ask(edit state, edit tx, "{board}", "Why?") fails error.Error { status: 403, .. }
    return
  }

  itself = Set.of([model.entries.size])
  model.entries.push(Entry {
    id: asking.ask(edit state, edit tx, "{board}", "Why?"),
    board,
    hour: model.hour,
    behind: itself,
    originals: itself,
    carried: itself,
    asker: grower,
  })
}

fn toggle_second(edit state: State, edit model: Model, grower: Int, at: Int) {
  tx = model.tx("{grower}")
  entry = model.entries[at]
  if entry.seconders.has(grower) {
    asking.withdraw_second(edit state, tx, entry.id)
    model.entries[at].seconders.retain(other => other != grower)
  } else if entry.board > 1 or model.unseated.has((entry.board, grower)) {
    expect asking.second(edit state, tx, entry.id) fails error.Error { status: 403, .. }
    expect asking.withdraw_second(edit state, tx, entry.id) fails error.Error { status: 403, .. }
  } else if entry.asker == grower or model.status(at) is :answered {
    expect asking.second(edit state, tx, entry.id) fails error.Error { status: 409, .. }
  } else {
    asking.second(edit state, tx, entry.id)
    model.entries[at].seconders.add(grower)
  }
}

fn plain_parts(id: Str, count: Int) -> List<Part> {
  List.filled(count, Part { text: "Part?", named: [id] })
}

// Mostly names what the question carries, but now and then its ancestry or any question at all.
fn divide_somehow(edit state: State, edit model: Model, edit rng: random.Rng, at: Int) {
  var tx = model.tx("dee")
  whole = model.entries[at]
  named = List.filled_by(2 + rng.below(2), _ => List.filled_by(1 + rng.below(3), _ => {
    pool = match rng.below(30) {
      0 => return rng.below(model.entries.size)
      1..=3 => whole.behind.keys()
      4..=16 => whole.carried.keys()
      else => whole.originals.keys()
    }

    rng.choice(pool) else panic("it's for someone")
  }))

  parts = named.map(ids => Part { text: "Part?", named: ids.map(i => model.entries[i].id) })
  inherited = named.map(ids => model.part_for(at, ids))
  is_stray = named.any(ids => ids.any(i => not whole.carried.has(i)))
  left_out = whole.carried.filter(earlier => not inherited.any(part => part.carried.has(earlier)))
  ids = divide(edit state, edit tx, whole.id, parts) catch e {
    expect e.code == if is_stray { "not_behind" } else { "left_out" }
    if is_stray { return }
    oldest = left_out.keys().min() else panic("nobody was left out")
    expect "{e}".contains(model.entries[oldest].id)
    return
  }

  expect not is_stray and left_out.is_empty()
  for i, id in ids { model.add([at], id, whole.board, inherited[i]) }
}

fn act_as_delegate(edit state: State, edit model: Model, edit rng: random.Rng) {
  var tx = model.tx("dee")
  waiting = model.waiting()
  at = rng.choice(waiting) else return
  Entry { id, board, .. } = model.entries[at]
  match rng.below(7) {
    0 => model.replace([at], reword(edit state, edit tx, id, "How?"), board)
    1 => if rng.below(2) == 0 {
      divide_somehow(edit state, edit model, edit rng, at)
    } else {
      for part in divide(edit state, edit tx, id, plain_parts(id, 3)) {
        model.replace([at], part, board)
      }
    }
    2 | 3 => {
      sources =
        waiting.filter(i => i == at or (model.entries[i].board == board and rng.below(2) == 0))
      if sources.size < 2 { return }
      combined = combine(edit state, edit tx, sources.map(i => model.entries[i].id), "All?")
      model.replace(sources, combined, board)
    }
    4 | 5 => {
      send = (board, model.hour / (7 * 24))
      if board == national or model.sends.count(earlier => earlier == send) == weekly_limit {
        expect send_up(edit state, edit tx, id) fails error.Error { status: 409, .. }
        return
      }

      model.replace([at], send_up(edit state, edit tx, id), parent_of(board))
      model.sends.push(send)
    }
    else => {
      answer(edit state, tx, id, "Because.")
      model.entries[at].answer = "Because."
    }
  }
}

// Dee or Lou tries to answer all of any question, in words that no other answer has.
fn answer_all_of_any(edit state: State, edit model: Model, edit rng: random.Rng) {
  if model.entries.is_empty() { return }
  (member, boards) = if rng.below(3) == 0 {
    ("dee", [0, 1, 2, 3][..])
  } else {
    ("lou", lous_boards[..])
  }

  (tx, text, before) = (model.tx(member), "At hour {model.hour}.", copy state)
  at = rng.below(model.entries.size)
  Entry { id, board, .. } = model.entries[at]
  waiting = model.parts(at).filter(part => part.is_waiting())
  own = waiting.filter(part => boards.has(part.board)).map(part => part.id)
  if boards.has(board) and waiting.is_empty() {
    expect answer_all(edit state, tx, id, text) fails error.Error { status: 409, .. }
  } else if not boards.has(board) or own.is_empty() {
    expect answer_all(edit state, tx, id, text) fails error.Error { status: 403, .. }
  } else {
    answer_all(edit state, tx, id, text)
    for edit entry in model.entries {
      if own.has(entry.id) { entry.answer = text }
    }
  }

  expect_allowed(before, state, tx)
}

// The rules on counts aren't proved to let every fair change through.
fn expect_allowed(before: State, after: State, take tx: Tx) {
  saved_state.run_rules(before, after, edit tx)
  expect tx.broken_rule is none
}

fn expect_same(state: State, model: Model) {
  State { questions, shares, .. } = state
  for at, entry in model.entries {
    expect stored(questions, entry.id).supporters == model.supporters(entry)
    fate = stored(questions, entry.id).fate
    expect entry.answer == if fate is :answered(given) { some(given.text) } else { none }
    parts = parts_of(questions, shares, entry.id)
    expect parts.status() == model.status(at)
    expect (parts.answered + parts.waiting).sorted() == model.parts(at).map(part => part.id)
    expect originals_of(questions, shares, entry.id)
      == Set.of(entry.originals.map(original => model.entries[original].id))
    expect carriers_of(questions, shares, [entry.id]).keys().sorted()
      == model.entries.filter(later => later.carried.has(at)).map(later => later.id)
  }

  for board in 0..=national {
    left = model.entries.filter(entry => entry.board == board and entry.is_waiting())
    expect inbox_size(questions, "{board}") == left.size
    for ahead, entry in left.sorted_by(waiting => -model.score_in_hours(waiting)) {
      expect rank_in_inbox(questions, entry.id, stored(questions, entry.id)) == ahead + 1
    }
  }
}

test "supporters, statuses, positions and limits agree with the model" (seed: u32) {
  set_time_limit(120s)
  var state = empty_boards(), model = Model {}, rng = random.new(seed)
  for _ in 0..12 {
    for _ in 0..10 {
      model.hour += 6 * (1 + rng.below(2))  // Coarse steps make ties in the ranking common.
      before = copy state
      if rng.below(5) < 3 {
        grower = rng.below(growers)
        act_as_grower(edit state, edit model, edit rng, grower)
        expect_allowed(before, state, model.tx("{grower}"))
      } else {
        act_as_delegate(edit state, edit model, edit rng)
        expect_allowed(before, state, model.tx("dee"))
      }
    }

    answer_all_of_any(edit state, edit model, edit rng)
    reseat(edit state, edit model, edit rng)
    expect_same(state, model)
  }
}

// The runs above seldom take a question through more than a division or two.
test "parts that are divided and combined again and again agree with the model" (seed: u32) {
  set_time_limit(120s)
  var state = empty_boards(), model = Model {}, rng = random.new(seed)
  for grower in 0..growers {
    ask_as(edit state, edit model, grower, 0)
    model.hour += 6
  }

  for _ in 0..40 {
    model.hour += 6
    var before = copy state, tx = model.tx("dee")
    var waiting = model.waiting()
    rng.shuffle(edit waiting)
    if waiting.size > 2 + rng.below(3) {
      sources = waiting[..2]
      combined = combine(edit state, edit tx, sources.map(i => model.entries[i].id), "All?")
      model.replace(sources, combined, 0)
    } else {
      divide_somehow(edit state, edit model, edit rng, waiting[0])
    }

    expect_allowed(before, state, model.tx("dee"))
    before = copy state
    grower = rng.below(growers)
    toggle_second(edit state, edit model, grower, rng.below(model.entries.size))
    expect_allowed(before, state, model.tx("{grower}"))
  }

  expect_same(state, model)
  for _ in 0..3 {
    model.hour += 6
    answer_all_of_any(edit state, edit model, edit rng)
  }

  expect_same(state, model)
}

test "a delegate writes at most 5,000 questions a week, and can still answer" {
  set_time_limit(120s)
  var state = empty_boards(), tx = Model {}.tx("dee")
  var waiting: List<Text> = [asking.ask(edit state, edit tx, "0", "Why?")]
  for at in 0..250 {
    waiting.append(divide(edit state, edit tx, waiting[at], plain_parts(waiting[at], 20)))
  }

  expect reword(edit state, edit tx, waiting[250], "How?") fails error.Error { status: 409, .. }
  answer(edit state, tx, waiting[251], "Because.")
  answer_all(edit state, tx, waiting[249], "Because.")
  tx = Model { hour: 7 * 24 }.tx("dee")
  _ = reword(edit state, edit tx, waiting[250], "How?")
}
