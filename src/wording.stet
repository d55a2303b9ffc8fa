// How one wording of a question became another.
import diff

pub type ChangeKind = kept | removed | added

// A run of one or more words.
pub data Change { kind: ChangeKind, text: Text }

pub fn changes(before: Str, after: Str) -> List<Change> {
  diff.words(before, after)
    .map(segment => Change { kind: kind_of(segment.kind), text: segment.text })
}

table kind_of(kind: diff.ChangeKind) -> ChangeKind {
  :same or :collapsed => :kept
  :removed            => :removed
  :added              => :added
}
