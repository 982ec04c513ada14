// Why a request was rejected. The client gets "err" and the case's name, and nothing has changed.
pub type Rejection =
  | unknown  // There's no such command.
  | bad      // An argument is missing, extra, malformed or out of range.
  | full     // A quota is used up.
