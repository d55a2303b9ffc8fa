// Opens data that was saved before a part could be for only some askers. In before_shares/, Ann
// asked a question, then Bob asked one, and Cyd seconded his. Creek combined the two and sent them
// up, and Rae divided that into two plain texts at Plains.
import json { Json }
import ./driver { Made, NamedPart, Page, Part, divide, enter, start_with_data, stop }

const saved = embed "before_shares/"

data Report is Json { question: Made, parts: Page<Part> }

fn main() {
  server = start_with_data(saved)

  reports = ["ann", "bob"].map(name => {
    enter("login", name).get_json<Page<Report>>("/me/questions").items[0]
  })

  parts = reports[0].parts.items
  if parts.map(part => part.supporters) != [3, 3] or reports[1].parts.items != parts {
    panic("an old part isn't for everyone")
  }

  (rae, originals) = (enter("login", "rae"), reports.map(report => report.question))
  for part in parts {
    if rae.get_json<Page<Made>>("/questions/{part.id}/askers").items != originals {
      panic("an old part has the wrong askers")
    }

    named = originals.map(original => NamedPart { text: "Part?", named: [original.id] })
    if divide(rae, part.id, named).map(made => made.supporters) != [1, 2] {
      panic("an old part's own parts have the wrong supporters")
    }
  }

  stop(server)
}
