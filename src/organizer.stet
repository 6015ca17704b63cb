// What's saved about someone who asks for help on behalf of a group.
import ./volunteer { Phone }

pub type GroupName = Text
  where not it.is_blank() and it.char_count() <= 60, "Name the group in up to 60 characters."

pub data Application { group: GroupName, phone: Phone }

// Anyone can make an account, so a coordinator vouches for each organizer.
pub type Standing = waiting | approved | refused

pub data Organizer { application: Application, email: Text, standing: Standing = :waiting }
