// What staff see beside a box whose sender's mail hasn't gone.
pub table Mark | title: Str {
  waiting      | "Mail waiting"
  refused      | "Mail refused"
}
