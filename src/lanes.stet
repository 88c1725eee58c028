// The lane that a truck was driven in. Each has its own influence lines.

pub type LaneName = Text where not it.is_empty(), "can't be empty"

// A survey names the lane of every crossing, or else has just one, which is unnamed.
pub type Lane = unnamed | named(LaneName)

// What reports and `--lane` call it.
pub fn Lane.label(self) -> Text {
  match self {
    :unnamed => "main"
    :named(name) => name
  }
}
