// Why a command was refused. The client gets "ERR", the case's name and its explanation.
pub table Refusal | explanation: Str {
  unknown_command | "that isn't a command"
  bad_arguments   | "an argument is missing, extra or malformed"
}
