// Shares out the server's connections, so that there's always room for staff.
import codec
import server/listener
import server/slots
import ./people { Caller }
import ./rejection { Rejection }

// Members leave one in this many of the listener's connections for staff, and for clients who have
// yet to sign in, whom a full listener evicts. That also keeps them under the three quarters at
// which it begins to refuse a busy address, which the staff may share.
const one_kept_in = 3
const min_kept = 8

const memory_per_member_connection = 1 << 20

// A viewer may stay for good, so without this one member could take all of the members' room. It
// goes by token, so that whoever has a lost tablet can't keep its owner out once they have a new
// one.
const member_connections = slots.Limit { name: "member connections", max_per_key: 50 }

pub const listener_options: listener.Options = listener.Options {
  idle_timeout: 30s,
  request_read_timeout: 30s,
  shutdown_timeout: 4s,
  files_per_connection: 0,
  queues_new_callers: false,  // or staff would wait in line behind busy members to sign in

  // This is an average. It leaves out those that are kept, since only the staff's use much.
  memory_per_connection: memory_per_member_connection * (one_kept_in - 1) / one_kept_in,
}

fn room_for_members() -> slots.Limit {
  total = listener_options.effective_max_connections()
  kept = max(total / one_kept_in, min_kept)
  slots.Limit { name: "room for members", max_per_key: total - kept }
}

// Keeps a place for the caller while `stay` runs. A member who finds none is refused at once.
pub fn with_place_for<E>(caller: Caller, stay: fn() fails E | Rejection) {
  match caller {
    :staff => stay()
    :member(_, token) => take_place(member_connections, codec.hex(token), () => {
      take_place(room_for_members(), "all", stay)
    })
  }
}

fn take_place<E>(limit: slots.Limit, key: Str, stay: fn() fails E | Rejection) {
  slots.try_run(limit, key, stay) else fail Rejection.busy
}
