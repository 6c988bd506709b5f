// What a manager can do with a notice, and what that's called on the page and in the mail.
pub table Step | title: Str {
  released     | "Posted"
  updated      | "Update"
  ended        | "Moving again"
  withdrawn    | "Withdrawn"
}
