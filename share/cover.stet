// What's written on a file's cover. A form shows the message that follows each `where`.

pub type FileNumber = Text
  where not it.is_blank() and it.char_count() <= 40, "Enter a file number of up to 40 characters."

pub type Subject = Text
  where not it.is_blank() and it.char_count() <= 200, "Enter a subject of up to 200 characters."

pub type Applicant = Text where it.char_count() <= 100, "Keep the applicant to 100 characters."

pub table Kind | label: Str {
  layout       | "Layout approval"
  building     | "Building plan"
  land_use     | "Change of land use"
  subdivision  | "Subdivision"
  master_plan  | "Master plan"
  appeal       | "Appeal or court case"
  other        | "Other"
}

pub data Cover { number: FileNumber, subject: Subject, applicant: Applicant, kind: Kind }
