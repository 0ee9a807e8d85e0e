// The households that buy raffle tickets. The player is in league with the Luckhursts.
pub table Family | surname: Str | plural: Str {
  luckhurst      | "Luckhurst"  | "Luckhursts"
  bramley        | "Bramley"    | "Bramleys"
  pike           | "Pike"       | "Pikes"
  finch          | "Finch"      | "Finches"
  tolley         | "Tolley"     | "Tolleys"
}
