// Why a request was rejected. The client gets "ERR" and the case's name.
pub type Rejection =
  | unknown   // There's no such command.
  | bad       // An argument is missing, malformed or out of range.
  | conflict  // Another crash was reported with that id.
