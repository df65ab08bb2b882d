// One evening's contest, as it's saved.
import time

// A form shows the message that follows each `where`.
pub type Title = Text
  where not it.is_blank() and it.char_count() <= 60, "Enter a name of up to 60 characters."

pub data Details { title: Title, date: time.Date }

pub data Throwdown {
  details: Details,
  hosts: List<Text>,  // the account ids of everyone who has ever hosted it
}
