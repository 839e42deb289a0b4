// Why a command was refused. The client gets "ERR", the case's name and its explanation.
pub table Refusal     | explanation: Str {
  unknown_command     | "that isn't a command"
  bad_arguments       | "an argument is missing, extra or malformed"
  too_long            | "the line is too long"
  denied              | "begin with LOGIN and your token"
  try_later           | "there have been too many wrong tokens"
  signed_in           | "this connection has already signed in"
  replaced            | "you have signed in on another connection"
  not_a_member        | "only a member can do that"
  not_a_clerk         | "only a clerk can do that"
  not_presiding       | "only the member who is presiding can do that"
  no_such_case        | "that case isn't on the docket"
  recused             | "you have recused from this case"
  decided             | "the case has been decided"
  no_case             | "no case is being heard"
  no_quorum           | "there's no quorum"
  no_motion           | "there's no motion"
  motion_pending      | "there's already a motion"
  wrong_kind          | "a motion begins with approve or deny, and an amendment as its motion does"
  amendment_pending   | "an amendment has to be settled first"
  too_many_amendments | "you have used up your amendments to this motion"
  too_many_motions    | "you have used up your motions of that kind on this case"
  continuance_pending | "a motion to continue has to be settled first"
  bad_time            | "the time has to be in the future, and within 366 days"
  continued           | "the case has been continued to a later time"
  not_the_mover       | "only its mover can withdraw it"
  amended             | "the board has amended the motion, so it can't be withdrawn"
  roll_open           | "a roll call is under way"
  no_roll             | "that roll call isn't open"
  waiting             | "some members have yet to answer"
  too_few_answers     | "too few of the members who are here have answered to make a quorum"
  already_voted       | "you have already answered this roll call"
  not_a_neighbor      | "they own none of the land near this case"
  already_signed      | "they have already signed"
  not_signed          | "they haven't signed"
  not_saved           | "the record can't be written, so nothing was done"
  unconfirmed         | "the record can't be written, and this may or may not have been done"
}
