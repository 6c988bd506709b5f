// Why a notice no longer applies to a box. The page and the mail use the same words.
pub table Retraction | explanation: Str {
  elsewhere          | "We corrected our loading records, and it was somewhere else at the time."
  after_the_end      | "It was only loaded after the delay had ended."
  withdrawn          | "We have withdrawn the notice."
}
