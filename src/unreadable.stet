// Why a drawing is refused, and where.
import ./bracket { Position }

pub table Problem | message: Str {
  no_matches      | "no match was found, where two lines join and a third leads on"
  broken_upright  | "this upright doesn't join two lines to one. Is a row out of line?"
  loose_line      | "this line doesn't reach an upright"
  two_champions   | "this line leads nowhere, and so does another. Only the champion's may"
  no_champion     | "this match doesn't lead on to a champion's line"
  wrong_way       | "this line feeds a match, but isn't an entrant's or a winner's"
  only_byes       | "every match is a bye"
  unnamed_entrant | "this entrant has no name. For a bye, write BYE"
}

pub data Unreadable { problem: Problem, position: Position? }
