// Why a call was refused. A refused call changes nothing.
pub type Problem =
  | collected
  | not_a_string
  | not_a_record
  | not_a_message
  | not_kept
  | out_of_range
  | splits_character
  | unknown_site
  | full

pub Problem is Shown {
  fn text(self) -> Text {
    match self {
      :collected => "the object has been collected"
      :not_a_string => "the object isn't a string"
      :not_a_record => "the object isn't a record"
      :not_a_message => "the object isn't a message"
      :not_kept => "the object has been released as often as it was kept"
      :out_of_range => "the position is out of range"
      :splits_character => "the position is inside a character"
      :unknown_site => "the site belongs to another collector"
      :full => "the collector has no room for more than 2^32 - 1 objects, bodies, fields or sites"
    }
  }
}
