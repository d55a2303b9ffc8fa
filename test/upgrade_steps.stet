// Opens data that was saved when an id in `for` only picked originals. In before_narrowing/, Ann's
// question was divided into P and Q, which Bob and Cyd seconded. Dee combined the two, and divided
// that into a part for each. The office had reset a password, before resets were listed.
import json { Json }
import ./driver { NamedPart, Page, Part, divide, enter, start_with_data, stop }

const saved = embed "before_narrowing/"

data Linked is Json { became: List<Text> }
data Report is Json { question: Linked, parts: Page<Part> }

fn main() {
  server = start_with_data(saved)

  report = enter("login", "ann").get_json<Page<Report>>("/me/questions").items[0]
  (halves, parts, dee) = (report.question.became, report.parts.items, enter("login", "dee"))
  if parts.map(part => part.supporters) != [3, 3] { panic("an old part has lost a supporter") }
  for half in halves {
    if dee.get_json<Report>("/questions/{half}").parts.items != parts {
      panic("an old part has left a report")
    }
  }

  named = halves.map(half => NamedPart { text: "Part?", named: [half] })
  if divide(dee, parts[0].id, named).map(made => made.supporters) != [2, 2] {
    panic("an old part's own parts have the wrong supporters")
  }

  if not enter("login", "office").get_json<Page<json.RawJson>>("/resets").items.is_empty() {
    panic("an old reset is listed")
  }

  stop(server)
}
