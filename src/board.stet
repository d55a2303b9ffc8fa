// The cooperative's boards: one national board, the regional boards under it, and the local boards
// under those.
import error
import unicode
import ./blank { is_blank }

// The account role of the cooperative's office, which sets up the boards and seats their members.
pub const office_role = 1

pub type BoardId = Text

pub type BoardName = Text
  where not unicode.trim(it).is_empty(), "can't be blank", it.char_count() <= 100

// What the office may write. Saved rows may be older than this rule, so their type can't have it.
pub type NewBoardName = BoardName where not is_blank(it), "can't be blank"

pub type WeeklyLimit = Int where it >= 0

pub type Tier = local | regional | national

pub table tier_below(tier: Tier) -> Tier? {
  :national => :regional
  :regional => :local
  :local    => none
}

// Where a board sends its questions, and how many it may send in a week.
pub data Uplink { parent: BoardId, weekly_limit: WeeklyLimit }

pub data Board { name: BoardName, tier: Tier, uplink: Uplink? }
  where (uplink is none) == (tier is :national)

pub fn no_board_above() -> error.Error {
  error.conflict("the national board sends nothing up", code: "no_board_above")
}

pub type MemberId = Text

// A grower sits on a local board, and a delegate on any.
pub type Role = grower | delegate

// A member's place on one board. `name` is their account's, which never changes.
pub data Seat { name: Text, role: Role }
