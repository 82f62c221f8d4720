// How someone is known in the office.

pub type Name = Text
  where not it.is_blank() and it.char_count() <= 100, "Enter a name of up to 100 characters."

pub type Post = Text where it.char_count() <= 100, "Keep the post to 100 characters."

// `post` is a title such as "Assistant Director, Layouts".
pub data Nameplate { name: Name, post: Post }
