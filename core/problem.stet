import ./layout { max_name_size }

pub data Span { offset: Size, size: Size }

// Why a call was refused. Apart from `card_lost`, the call has changed nothing.
pub type Problem =
  | not_formatted
  | card_too_small
  | card_lost
  | bad_name
  | exists
  | missing
  | too_many_files
  | full
  | hole(Span)
  | no_rescue
  | past_end

pub Problem is Shown {
  fn text(self) -> Text {
    match self {
      :not_formatted => "the card has no file system that fits it"
      :card_too_small => "the card is too small for its record slots (see `slots` in format)"
      :card_lost => "the card stopped answering, and has to be mounted again"
      :bad_name => "a name has to be from 1 to {max_name_size} bytes long"
      :exists => "a file already has that name"
      :missing => "there's no such file"
      :full => "the card is full"
      :hole(span) => "a crash lost {span.size} bytes at offset {span.offset}"
      :no_rescue => "no rescue is under way"
      :past_end => "a file can't be shortened to more than its size"
      :too_many_files => "there's no room for another file record (see `slots` in format)"
    }
  }
}
