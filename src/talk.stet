// Handles one connection. A write gets its reply only once it's on disk, and a read sees only
// what's on disk.
import codec
import error
import net
import server/auth_throttle
import server/config
import server/listener
import server/rate
import server/rules
import server/slots
import ./commands
import ./feed { Feed }
import ./lines
import ./people { Caller }
import ./protocol
import ./reading { read_as }
import ./rejection { Rejection }
import ./state { database }

const max_line_size = 4_096
const signed_in_idle_timeout = 30m

// History is never removed, so this limits how fast one member can fill the disk. It goes by token,
// so that whoever has a lost tablet can't use up its owner's writes.
const member_writes = rate.Rate { name: "member writes", n: 2_000, per: 24h, burst: 2_000 }

// A viewer may stay for good, so without this one member could take all of the members' room. It
// goes by token, so that whoever has a lost tablet can't keep its owner out once they have a new
// one.
const member_connections = slots.Limit { name: "member connections", max_per_key: 50 }

const min_staff_connections = 8

pub const options: listener.Options = listener.Options {
  idle_timeout: 30s,
  request_read_timeout: 30s,
  shutdown_timeout: 4s,
  files_per_connection: 0,
  queues_new_callers: false,  // or staff would wait in line behind busy members to sign in

  // Two in three may be members', at 1 MB each. Of the rest, only the staff's use much.
  memory_per_connection: (2 << 20) / 3,
}

// Members leave a third of the listener's connections for staff, and for clients who have yet to
// sign in, whom a full listener evicts. That also keeps them under the three quarters at which it
// begins to refuse a busy address, which the staff may share.
fn room_for_members() -> slots.Limit {
  total = options.effective_max_connections()
  slots.Limit {
    name: "room for members",
    max_per_key: total - max(total / 3, min_staff_connections),
  }
}

pub fn handle_connection(edit connection: listener.Connection, staff_tokens: config.Tokens) {
  admit(edit connection, staff_tokens) catch Rejection(reason) {
    connection.send("err {reason.name}\n")
  }
}

fn admit(edit connection: listener.Connection, staff_tokens: config.Tokens) {
  connection.mark_idle()  // A shutdown doesn't wait for a connection that is between requests.
  first_line = connection.read_line(max_line_size)
  caller = sign_in(connection.socket, first_line, staff_tokens)
  match caller {
    :staff => converse(edit connection, caller)
    :member(_, token) => {
      take_place(member_connections, codec.hex(token), () => {
        take_place(room_for_members(), "all", () => converse(edit connection, caller))
      })
    }
  }
}

fn take_place<E>(limit: slots.Limit, key: Str, stay: fn() fails E | Rejection) {
  slots.try_run(limit, key, stay) else fail Rejection.busy
}

fn converse(edit connection: listener.Connection, caller: Caller) {
  answer_requests(edit connection, caller) catch e {
    match e {
      Rejection(reason) => connection.send("err {reason.name}\n")
      error.Error(failure) => {
        Log.line("the store failed: {failure}")
        connection.send("err down\n")
      }
      listener.EndReason(reason) => fail reason
    }
  }

  // A member who doesn't read has to keep their place while this waits, or they'd take the staff's.
  connection.flush()
}

// Welcomes a caller who has signed in, and answers them until a failure ends the connection.
fn answer_requests(edit connection: listener.Connection, caller: Caller) {
  connection.send("ok\n")

  var live: Feed? = none
  loop {
    line = if edit live is some(feed) {
      push_until_request(edit connection, caller, edit feed)
    } else {
      connection.idle_timeout = signed_in_idle_timeout
      connection.mark_idle()
      connection.read_line(max_line_size)
    }

    reply = respond(caller, line, edit live) catch Rejection(reason) {
      if reason.ends_connection() { fail reason }
      "err {reason.name}"
    }

    connection.send("{reply}\n")
  }
}

// Keeps a viewer's list up to date, and returns their next request.
fn push_until_request(
  edit connection: listener.Connection,
  caller: Caller,
  edit feed: Feed,
) -> List<u8> {
  connection.idle_timeout = forever  // A viewer may only listen. TCP keepalive drops a dead one.
  loop {
    // A batch is far larger than its lines, so it isn't kept while they wait for a slow viewer.
    (pushes, receipt) = read_as(caller, state => {
      batch = feed.next_batch(state)
      (lines.pushes(batch), batch.receipt())
    })

    feed.advance(receipt)
    connection.send(pushes)

    news = database.watch(state => feed.is_behind(state) or not state.admits(caller))
    connection.mark_idle()
    return connection.read_line_or(max_line_size, news.key, () => news.is_due()) else continue
  }
}

fn sign_in(socket: net.Conn, line: [u8], staff_tokens: config.Tokens) -> Caller {
  match protocol.parse_sign_in(line) else fail Rejection.denied {
    :staff(token) => {
      _ = verified(auth_throttle.verify_token_text(socket, token, staff_tokens))
      :staff
    }
    :member(name, token) => {
      caller = Caller.member(name, people.hash_token(token))
      source = auth_throttle.from_conn(socket).unless_long_token_text(token)
      verified(auth_throttle.attempt(source, () => {
        if database.state().admits(caller) { some(caller) } else { none }
      }))
    }
  }
}

fn verified<T: Owned>(take outcome: auth_throttle.Outcome<T>) -> T {
  match take outcome {
    :valid(who) => who
    :invalid => fail Rejection.denied
    :try_later => fail Rejection.busy
  }
}

fn respond(caller: Caller, line: [u8], edit live: Feed?) -> Text {
  // This covers the requests that never reach the store. The rest are checked there again.
  if not database.state().admits(caller) { fail Rejection.denied }
  match protocol.parse(line) {
    :watch(span, filter) => {
      live = read_as(caller, state => Feed(state, span, filter))
      "ok"
    }
    :unwatch => {
      live = none
      "ok"
    }
    :query(query) => reading.answer(caller, query)
    :suggest(id) => reading.suggest(caller, id)
    :command(command) => {
      if caller is :member(_, token) and not rate.spend(member_writes, codec.hex(token), 1) {
        fail Rejection.busy
      }

      database.change(rules.no_caller(), (state, tx) => {
        if command is :staff(:revoke(_)) { tx.allow_when_full() }
        commands.run(edit state, caller, command, tx.now)
      })
    }
  }
}

pub fn send_goodbye(socket: net.Conn, reason: listener.EndReason) {
  match reason {
    :full => _ = Net.write(socket, "err busy\n")
    :too_long => _ = Net.write(socket, "err too_long\n")
    :draining | :idle | :stopped(_) | :closed | :aborted => {}
  }
}
