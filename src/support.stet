// Who stands behind a question.
import server/store
import ./board { MemberId }
import ./question { QuestionId }

pub type Support = asked | seconded

pub data SupportIndexes { asker: store.Index<MemberId>, seconder: store.Index<MemberId> }

pub SupportIndexes is store.Indexes<(QuestionId, MemberId), Support> {
  fn add_keys(edit self, key: (QuestionId, MemberId), support: Support) {
    match support {
      :asked => @asker.add(key.1)
      :seconded => @seconder.add(key.1)
    }
  }
}

// A row is under the very question that the grower asked or seconded.
pub type Supports = store.Table<(QuestionId, MemberId), Support, store.InMemory, SupportIndexes>
