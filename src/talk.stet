// The conversation on one connection. The client signs in and is given a place, and then each
// request is parsed and handed to reading.stet or writing.stet. A write gets its reply only once
// it's on disk, and a read sees only what's on disk.
import error
import net
import server/config
import server/listener
import ./connections
import ./feed { Feed }
import ./lines
import ./people { Caller }
import ./protocol
import ./reading { read_in_turn }
import ./rejection { Rejection }
import ./sign_in
import ./state { database }
import ./writing

const max_line_size = 4_096
const signed_in_idle_timeout = 30m

pub fn handle_connection(edit connection: listener.Connection, staff_tokens: config.Tokens) {
  connection.mark_idle()  // A shutdown doesn't wait for a connection that is between requests.
  first_line = connection.read_line(max_line_size)
  {
    caller = sign_in.identify(connection.socket, first_line, staff_tokens)
    connections.with_place_for(caller, () => converse(edit connection, caller))
  } catch Rejection(reason) {
    connection.send("err {reason.name}\n")
  }
}

// Welcomes a caller who has signed in, and answers their requests until a failure ends that.
fn converse(edit connection: listener.Connection, caller: Caller) {
  {
    connection.send("ok\n")
    var live: Feed? = none
    loop {
      line = next_request(edit connection, caller, edit live)
      reply = reply_to(line, caller, edit live) catch Rejection(reason) {
        if reason.ends_connection() { fail reason }
        "err {reason.name}"
      }

      connection.send("{reply}\n")
    }
  } catch e {
    match e {
      Rejection(reason) => connection.send("err {reason.name}\n")
      error.Error(failure) => {
        Log.line("the store failed: {failure}")
        connection.send("err down\n")
      }
      listener.EndReason(reason) => fail reason
    }
  }

  // A member who doesn't read has to keep their place while this waits, or they'd take the staff's.
  connection.flush()
}

// `live` is the caller's live list, if they're watching.
fn next_request(
  edit connection: listener.Connection,
  caller: Caller,
  edit live: Feed?,
) -> List<u8> {
  if edit live is some(feed) {
    return push_until_request(edit connection, caller, edit feed)
  }

  connection.idle_timeout = signed_in_idle_timeout
  connection.mark_idle()
  connection.read_line(max_line_size)
}

// Keeps a viewer's list up to date, and returns their next request.
fn push_until_request(
  edit connection: listener.Connection,
  caller: Caller,
  edit feed: Feed,
) -> List<u8> {
  connection.idle_timeout = forever  // A viewer may only listen. TCP keepalive drops a dead one.
  loop {
    // A batch is far larger than its lines, so it isn't kept while they wait for a slow viewer.
    (pushes, receipt) = read_in_turn(caller, state => {
      batch = feed.next_batch(state)
      (lines.pushes(batch), batch.receipt())
    })

    feed.advance(receipt)
    connection.send(pushes)

    news = database.watch(state => feed.is_behind(state) or not state.admits(caller))
    connection.mark_idle()
    return connection.read_line_or(max_line_size, news.key, () => news.is_due()) else continue
  }
}

fn reply_to(line: [u8], caller: Caller, edit live: Feed?) -> Text {
  // This covers the requests that never reach the store. The rest are checked there again.
  if not database.state().admits(caller) { fail Rejection.denied }
  match protocol.parse(line) {
    :watch(span, filter) => {
      live = read_in_turn(caller, state => Feed(state, span, filter))
      "ok"
    }
    :unwatch => {
      live = none
      "ok"
    }
    :query(query) => reading.answer(caller, query)
    :suggest(id) => reading.suggest(caller, id)
    :command(command) => writing.carry_out(caller, command)
  }
}

pub fn send_goodbye(socket: net.Conn, reason: listener.EndReason) {
  match reason {
    :full => _ = Net.write(socket, "err busy\n")
    :too_long => _ = Net.write(socket, "err too_long\n")
    :draining | :idle | :stopped(_) | :closed | :aborted => {}
  }
}
