// Why a request was refused. The client gets "ERR" and the case's name.
pub type Refusal =
  | unknown  // There's no such command.
  | bad      // An argument is missing, extra or malformed.
  | exists   // A board already has that name.
  | quota    // The server or the board has no room for more.
