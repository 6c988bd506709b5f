pub table Cause | title: Str {
  weather       | "Bad weather"
  congestion    | "Port congestion"
  customs       | "Customs hold"
  breakdown     | "Breakdown"
  other         | "Delay"
}
