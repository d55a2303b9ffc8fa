// These tests break each rule in `State.rules` on purpose. The routes never do, so nothing else
// would notice if a rule were weakened or removed.
import ./board { Uplink }
import ./question { Answer, Fate, stored }
import ./resetting { Reset }

// Returns the name of the rule that refuses this member's edit, if one does.
fn broken_rule(before: State, member: Str, make_edit: fn(edit State)) -> Text? {
  role = if member == "office" { office_role } else { 0 }
  var after = copy before, tx = saved_state.fake_tx(member, Moment.epoch(), role)
  make_edit(edit after)
  saved_state.run_rules(before, after, edit tx)
  tx.broken_rule.map(rule => "{rule.text()}")
}

test "only the office changes boards and seats" {
  rule = "only the office changes boards and seats"
  nation = Board { name: "Nation", tier: :national, uplink: none }
  expect broken_rule(State {}, "office", state => state.boards.put("nation", nation)) is none
  expect broken_rule(State {}, "ann", state => state.boards.put("nation", nation)) == rule

  seat = Seat { name: "ann", role: :delegate }
  expect broken_rule(State {}, "ann", state => state.seats.put(("nation", "ann"), seat)) == rule
}

fn signed_by(member: Str) -> Signature {
  Signature { member, name: member, board: "creek", at: Moment.epoch() }
}

// Tries each way of getting one part of a signature wrong.
fn forgery_of(signature: Signature) -> Signature {
  each(
    Signature { ..signature, member: "bo" },
    Signature { ..signature, name: "bo" },
    Signature { ..signature, board: "ridge" },
    Signature { ..signature, at: signature.at - 1ms },
  )
}

fn asked_by(member: Str) -> Question {
  Question {
    text: "Why?",
    board: "creek",
    step: :asked,
    signature: signed_by(member),
    first_asked: Moment.epoch(),
    supporters: 1,
  }
}

// Ann is a grower at Creek, and has asked the question "why". Dee is Creek's delegate.
fn creek() -> State {
  var state = State {}
  uplink = Uplink { parent: "plains", weekly_limit: 1 }
  state.boards.put("creek", Board { name: "Creek", tier: :local, uplink })
  state.seats.put(("creek", "ann"), Seat { name: "ann", role: :grower })
  state.seats.put(("creek", "dee"), Seat { name: "dee", role: :delegate })
  state.questions.put("why", asked_by("ann"))
  state.supports.put(("why", "ann"), :asked)
  state
}

test "a board stays one tier below its parent" {
  rule = "a board stays one tier below its parent"
  var before = creek()
  uplink = Uplink { parent: "plains", weekly_limit: 9 }
  plains = Board { name: "Plains", tier: :regional, uplink: Uplink { ..uplink, parent: "nation" } }
  before.boards.put("plains", plains)
  local = Board { name: "Creek", tier: :local, uplink }
  for id in ["creek", "ridge"] {
    expect broken_rule(before, "office", state => state.boards.put(id, local)) is none
  }

  (id, board) = each(
    ("creek", Board { ..local, name: "Brook" }),
    ("creek", Board { ..local, tier: :regional }),
    ("creek", Board { ..local, uplink: plains.uplink }),
    ("ridge", Board { ..local, tier: :regional }),
    ("ridge", Board { ..local, uplink: Uplink { ..uplink, parent: "nowhere" } }),
    ("rival", Board { name: "Rival", tier: :national, uplink: none }),
  )
  expect broken_rule(before, "office", state => state.boards.put(id, board)) == rule
  expect broken_rule(before, "office", state => state.boards.remove("creek")) == rule
}

// Stores the question as "new", with the row that makes it its asker's.
fn ask(edit state: State, question: Question) {
  state.questions.put("new", question)
  state.supports.put(("new", question.signature.member), :asked)
}

test "a question is signed by the member who wrote it" {
  rule = "a question is signed by the member who wrote it"
  expect broken_rule(creek(), "ann", state => ask(edit state, asked_by("ann"))) is none
  expect broken_rule(creek(), "dee", state => state.questions.put("new", asked_by("ann"))) == rule
  expect broken_rule(creek(), "eve", state => state.questions.put("new", asked_by("eve"))) == rule

  forged = Question { ..asked_by("ann"), signature: forgery_of(signed_by("ann")) }
  expect broken_rule(creek(), "ann", state => state.questions.put("new", forged)) == rule
}

// Dee seconds Ann's question.
fn second(edit state: State) {
  state.supports.put(("why", "dee"), :seconded)
  set_count(edit state, "why", 2)
}

test "only a grower gives or withdraws their support" {
  rule = "only a grower gives or withdraws their support"
  expect broken_rule(creek(), "dee", state => second(edit state)) is none
  expect broken_rule(creek(), "ann", state => state.supports.put(("why", "dee"), :seconded)) == rule
  expect broken_rule(creek(), "dee", state => state.supports.remove(("why", "ann"))) == rule
}

fn set_fate(edit state: State, id: Str, fate: Fate) {
  expect state.questions.update(id, question => { question.fate = fate })
}

fn set_count(edit state: State, id: Str, count: Size) {
  expect state.questions.update(id, question => { question.supporters = count })
}

fn answered(text: Str) -> Fate { :answered(Answer { text, signature: signed_by("dee") }) }

// Dee replaces a question with one in this board's inbox.
fn take_step(edit state: State, id: Str, step: Step, board: Str) {
  state.questions.put("{id}-next", Question { ..asked_by("dee"), step, board, sources: [id] })
  set_fate(edit state, id, :became(["{id}-next"]))
}

test "no question or answer is rewritten or removed" {
  rule = "no question or answer is rewritten or removed"
  rewritten = Question { ..asked_by("ann"), text: "Why not?" }
  expect broken_rule(creek(), "dee", state => state.questions.put("why", rewritten)) == rule
  expect broken_rule(creek(), "dee", state => state.questions.remove("why")) == rule

  var settled = creek()
  set_fate(edit settled, "why", answered("Yes."))
  expect broken_rule(settled, "dee", state => set_fate(edit state, "why", answered("No."))) == rule
}

test "only its board's delegates act on a question" {
  rule = "only its board's delegates act on a question"
  expect broken_rule(creek(), "dee", state => set_fate(edit state, "why", answered("Yes."))) is none
  expect broken_rule(creek(), "ann", state => set_fate(edit state, "why", answered("Yes."))) == rule

  settled = Question { ..asked_by("ann"), fate: answered("Yes.") }
  expect broken_rule(creek(), "ann", state => state.questions.put("new", settled)) == rule
}

test "an answer is signed by the delegate who gave it" {
  rule = "an answer is signed by the delegate who gave it"
  var before = creek()
  before.seats.put(("ridge", "dee"), Seat { name: "dee", role: :delegate })
  signature = each(signed_by("ann"), forgery_of(signed_by("dee")))
  fate = Fate.answered(Answer { text: "Yes.", signature })
  expect broken_rule(before, "dee", state => set_fate(edit state, "why", fate)) == rule
}

test "a question gives way only to others that wait" {
  rule = "a question gives way only to others that wait"
  expect broken_rule(creek(), "dee", state => take_step(edit state, "why", :reworded, "creek"))
    is none

  fate: Fate = each(:became([]), :became(["nothing"]), :became(["why"]))
  expect broken_rule(creek(), "dee", state => set_fate(edit state, "why", fate)) == rule
}

// Creek, where Dee has also had "how" waiting for an hour.
fn busy_creek() -> State {
  var state = creek()
  state.questions.put("how", Question { ..asked_by("dee"), first_asked: Moment.epoch() - 1h })
  state.supports.put(("how", "dee"), :asked)
  state
}

// Dee combines busy_creek's two questions as "both".
fn combine_both(edit state: State) {
  state.questions.put("both", Question {
    ..asked_by("dee"),
    step: :combined,
    sources: ["why", "how"],
    first_asked: Moment.epoch() - 1h,
    supporters: 2,
  })

  for id in ["why", "how"] { set_fate(edit state, id, :became(["both"])) }
}

fn tamper(edit state: State, id: Str, make_edit: fn(edit Question)) {
  expect state.questions.update(id, make_edit)
}

test "a question's sources all gave way to it" {
  rule = "a question's sources all gave way to it"
  expect broken_rule(busy_creek(), "dee", state => combine_both(edit state)) is none

  // "how" has already become another, and "why" is still waiting.
  var before = busy_creek()
  take_step(edit before, "how", :reworded, "creek")
  sources: List<Text> = each([], ["nothing"], ["new"], ["why"], ["how"])
  orphan = Question { ..asked_by("ann"), step: :reworded, sources }
  expect broken_rule(before, "ann", state => state.questions.put("new", orphan)) == rule

  expect broken_rule(busy_creek(), "dee", state => {
    combine_both(edit state)
    set_fate(edit state, "how", :waiting)
  }) == rule
}

test "a question has as many sources as its step takes" {
  rule = "a question's sources all gave way to it"
  step: Step = each(:asked, :combined)
  expect broken_rule(creek(), "dee", state => take_step(edit state, "why", step, "creek")) == rule
  expect broken_rule(busy_creek(), "dee", state => {
    combine_both(edit state)
    tamper(edit state, "both", both => { both.step = :reworded })
  }) == rule
}

test "a wait runs from when the oldest source was asked" {
  rule = "a wait runs from when the oldest source was asked"
  expect broken_rule(busy_creek(), "dee", state => {
    take_step(edit state, "how", :sent, "plains")
    tamper(edit state, "how-next", sent => { sent.first_asked = Moment.epoch() })
  }) == rule

  first_asked = Moment.epoch() - each(0h, 2h)
  expect broken_rule(busy_creek(), "dee", state => {
    combine_both(edit state)
    tamper(edit state, "both", both => { both.first_asked = first_asked })
  }) == rule

  backdated = Question { ..asked_by("ann"), first_asked: Moment.epoch() - 1ms }
  expect broken_rule(creek(), "ann", state => state.questions.put("new", backdated)) == rule
}

test "a question is sent upward in the same words" {
  rule = "a question is sent upward in the same words"
  expect broken_rule(creek(), "dee", state => {
    take_step(edit state, "why", :sent, "plains")
    tamper(edit state, "why-next", sent => { sent.text = "Why not?" })
  }) == rule
}

test "a board sends only upward, within its limit" {
  rule = "a board sends only upward, within its limit"
  expect broken_rule(creek(), "dee", state => take_step(edit state, "why", :sent, "plains")) is none
  board = each("nation", "creek")
  expect broken_rule(creek(), "dee", state => take_step(edit state, "why", :sent, board)) == rule
  expect broken_rule(creek(), "dee", state => take_step(edit state, "why", :reworded, "plains"))
    == rule

  var spent = creek()
  spent.questions.put("how", asked_by("ann"))
  take_step(edit spent, "how", :sent, "plains")
  expect broken_rule(spent, "dee", state => take_step(edit state, "why", :sent, "plains")) == rule
}

test "a question stays its asker's" {
  rule = "a question stays its asker's"
  expect broken_rule(creek(), "ann", state => state.supports.remove(("why", "ann"))) == rule
  expect broken_rule(creek(), "ann", state => state.supports.put(("why", "ann"), :seconded)) == rule
  expect broken_rule(creek(), "dee", state => state.supports.put(("why", "dee"), :asked)) == rule
  expect broken_rule(creek(), "ann", state => state.questions.put("new", asked_by("ann"))) == rule
  expect broken_rule(creek(), "dee", state => {
    take_step(edit state, "why", :reworded, "creek")
    state.supports.put(("why-next", "dee"), :asked)
  }) == rule
}

test "only a local board's members ask and second there" {
  rule = "only a local board's members ask and second there"
  var before = creek()
  uplink = Uplink { parent: "nation", weekly_limit: 1 }
  before.boards.put("plains", Board { name: "Plains", tier: :regional, uplink })
  before.seats.put(("plains", "rae"), Seat { name: "rae", role: :delegate })
  take_step(edit before, "why", :sent, "plains")

  (id, member) = each(("nothing", "dee"), ("why", "rae"), ("why-next", "rae"), ("why-next", "dee"))
  expect broken_rule(before, member, state => state.supports.put((id, member), :seconded)) == rule

  signature = Signature { ..signed_by("rae"), board: "plains" }
  regional = Question { ..asked_by("rae"), board: "plains", signature }
  expect broken_rule(before, "rae", state => ask(edit state, regional)) == rule
}

test "a second is withdrawn only by its giver, who needs no seat" {
  var before = creek()
  second(edit before)
  before.seats.remove(("creek", "dee"))
  member = each("dee", "ann", "office")
  expect broken_rule(before, member, state => {
    state.supports.remove(("why", "dee"))
    set_count(edit state, "why", 1)
  }) == if member == "dee" { none } else { some("only a grower gives or withdraws their support") }
}

test "nothing blank is written" {
  (rule, text) = ("nothing blank is written", "\u{200b}")
  blank = Question { ..asked_by("ann"), text }
  expect broken_rule(creek(), "ann", state => ask(edit state, blank)) == rule
  expect broken_rule(creek(), "dee", state => set_fate(edit state, "why", answered(text))) == rule
  expect broken_rule(creek(), "dee", state => {
    take_step(edit state, "why", :reworded, "creek")
    tamper(edit state, "why-next", reworded => { reworded.text = text })
  }) == rule

  nation = Board { name: text, tier: :national, uplink: none }
  expect broken_rule(State {}, "office", state => state.boards.put("nation", nation)) == rule
}

test "what was saved blank can still be seconded, sent and given a limit" {
  var before = creek(), board = creek().board("creek")
  (text, uplink) = ("\u{200b}", Uplink { parent: "plains", weekly_limit: 9 })
  board.name = text
  before.boards.put("creek", board)
  tamper(edit before, "why", why => { why.text = text })
  expect broken_rule(before, "office", state => state.boards.put("creek", Board {
    ..board,
    uplink,
  })) is none

  expect broken_rule(before, "dee", state => {
    take_step(edit state, "why", :sent, "plains")
    tamper(edit state, "why-next", sent => { sent.text = text })
  }) is none

  set_fate(edit before, "why", answered(text))
  expect broken_rule(before, "dee", state => second(edit state)) is none
}

test "only the office lists a reset, and that's for good" {
  rule = "only the office lists a reset, and that's for good"
  reset = Reset { name: "ann", by: "office", at: Moment.epoch() }
  expect broken_rule(State {}, "office", state => state.resets.put("1", reset)) is none
  expect broken_rule(State {}, "ann", state => state.resets.put("1", reset)) == rule
  backdated = Reset { ..reset, at: reset.at - 1ms }
  expect broken_rule(State {}, "office", state => state.resets.put("1", backdated)) == rule

  var listed = State {}
  listed.resets.put("1", Reset { ..reset, name: "bo" })
  expect broken_rule(listed, "office", state => state.resets.put("1", reset)) == rule
  expect broken_rule(listed, "office", state => state.resets.remove("1")) == rule
}

test "a count moves only with the caller's support" {
  rule = "a count moves only with the caller's support"
  count: Size = each(0, 2, 900)
  expect broken_rule(creek(), "ann", state => set_count(edit state, "why", count)) == rule
  expect broken_rule(creek(), "dee", state => {
    second(edit state)
    set_count(edit state, "why", count + 1)
  }) == rule

  var seconded = creek()
  second(edit seconded)
  expect broken_rule(seconded, "dee", state => state.supports.remove(("why", "dee"))) == rule
}

test "a second counts toward what came from a question, unless the grower already did" {
  rule = "a count moves only with the caller's support"
  var reworded = creek()
  take_step(edit reworded, "why", :reworded, "creek")
  expect broken_rule(reworded, "dee", state => second(edit state)) == rule
  expect broken_rule(reworded, "dee", state => {
    second(edit state)
    set_count(edit state, "why-next", 2)
  }) is none

  var combined = busy_creek()
  combine_both(edit combined)
  expect broken_rule(combined, "dee", state => second(edit state)) is none
  expect broken_rule(combined, "dee", state => {
    second(edit state)
    set_count(edit state, "both", 3)
  }) == rule
}

test "a new question's count fits its sources'" {
  rule = "a new question's count fits its sources'"
  supporters: Size = each(0, 2, 900)
  inflated = Question { ..asked_by("ann"), supporters }
  expect broken_rule(creek(), "ann", state => ask(edit state, inflated)) == rule
  expect broken_rule(creek(), "dee", state => {
    take_step(edit state, "why", :sent, "plains")
    set_count(edit state, "why-next", supporters)
  }) == rule

  expect broken_rule(busy_creek(), "dee", state => {
    combine_both(edit state)
    set_count(edit state, "both", each(0, 3))
  }) == rule
}

// Creek, where Dee has combined "why" and "how" as "both".
fn bundled_creek() -> State {
  var state = busy_creek()
  combine_both(edit state)
  state
}

fn set_share(edit state: State, id: Str, carried: [Text]) {
  state.shares.put(id, Frozen.of(Share { carried: Set.of(carried) }))
}

// Dee divides "both" into a part for each of its sources.
fn separate(edit state: State) {
  for original in ["why", "how"] {
    state.questions.put("for {original}", Question {
      ..asked_by("dee"),
      step: :divided,
      sources: ["both"],
      first_asked: stored(state.questions, original).first_asked,
    })

    set_share(edit state, "for {original}", [original, "both"])
  }

  set_fate(edit state, "both", :became(["for why", "for how"]))
}

test "whose a part is gets settled when it's made" {
  rule = "whose a part is gets settled when it's made"
  expect broken_rule(bundled_creek(), "dee", state => separate(edit state)) is none

  var divided = bundled_creek()
  separate(edit divided)
  id = each("for how", "both", "nothing")
  expect broken_rule(divided, "dee", state => set_share(edit state, id, ["why"])) == rule
  expect broken_rule(divided, "dee", state => state.shares.remove("for how")) == rule
  expect broken_rule(creek(), "dee", state => {
    take_step(edit state, "why", :reworded, "creek")
    set_share(edit state, "why-next", ["why"])
  }) == rule
}

test "a part's wait runs from the oldest original that it's for" {
  rule = "a part's wait runs from the oldest original that it's for"
  (id, first_asked) = each(("for why", Moment.epoch() - 1h), ("for how", Moment.epoch()))
  expect broken_rule(bundled_creek(), "dee", state => {
    separate(edit state)
    tamper(edit state, id, part => { part.first_asked = first_asked })
  }) == rule

  carried: List<Text> = each(["both"], ["why", "how", "both"])
  expect broken_rule(bundled_creek(), "dee", state => {
    separate(edit state)
    set_share(edit state, "for why", carried)
  }) == rule
}

test "a question's parts together carry just what it did" {
  rule = "a question's parts together carry just what it did"
  var before = bundled_creek()
  before.questions.put("stranger", asked_by("ann"))
  expect broken_rule(before, "dee", state => {
    separate(edit state)
    set_share(edit state, "for why", ["why", "both", "stranger"])
  }) == rule

  expect broken_rule(before, "dee", state => {
    separate(edit state)
    set_share(edit state, "for why", ["how", "both"])
    tamper(edit state, "for why", part => { part.first_asked = Moment.epoch() - 1h })
  }) == rule
}

test "a part has some of its source's supporters, and gets no second that it doesn't carry" {
  expect broken_rule(bundled_creek(), "dee", state => {
    separate(edit state)
    set_count(edit state, "for why", each(0, 3))
  }) == "a new question's count fits its sources'"

  var divided = bundled_creek()
  separate(edit divided)
  expect broken_rule(divided, "dee", state => {
    second(edit state)
    for id in ["for why", "for how"] { set_count(edit state, id, 2) }
  }) == "a count moves only with the caller's support"
}
