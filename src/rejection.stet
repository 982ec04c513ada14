// Why a request was rejected. The client gets "err" and the case's name, and nothing has changed.
pub type Rejection =
  | unknown       // There's no such command.
  | denied        // The client hasn't signed in, or its token is wrong or revoked.
  | busy          // The client has to try again later.
  | bad           // An argument is missing, extra, malformed or out of range.
  | forbidden     // This person may not do that.
  | needs_author  // One of the climb's holds has changed, so only its author may edit it for now.
  | stale         // What the request was based on has changed since.
  | taken         // That name has been enrolled before, even if it's since been revoked.
  | no_member     // Nobody is enrolled under that name. For `reissue`, nobody ever was.
  | no_hold       // The wall, or the planned one, has no such hold, or there's none to restore.
  | no_climb      // There's no such climb.
  | no_version    // The climb has no such version.
  | broken        // That version has no start or no finish, so nobody can have climbed it.
  | repeated      // A climb would have the same hold twice.
  | unchanged     // That isn't one of the climb's changed holds, so it takes no substitute.
  | unreachable   // No chain is within that span.
  | full          // A quota is used up.

// A stranger may be guessing tokens or speaking another protocol, so its later lines mustn't run.
pub fn Rejection.ends_connection(self) -> Bool { self is :unknown | :denied }
