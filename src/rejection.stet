// Why a request was rejected. The client gets "ERR" and the case's name.
pub type Rejection =
  | unknown  // There's no such command.
  | args     // It has the wrong number of arguments, or one is malformed.
  | service  // There's no such service.
  | full     // The waiting room is full.
