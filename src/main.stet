// STAFF_TOKENS=NAME:TOKEN,… wall --listen HOST:PORT
//
// Mirrors a climbing wall and its climbs, and keeps them in the folder that DATA names. README.md
// describes the protocol.
import cli
import net
import system
import tasks
import server/config
import server/listener
import server/rules
import server/saved_state
import server/saved_state_disk
import server/store
import ./connections
import ./state { database }
import ./talk

data Options is cli.Cli {
  listen: net.Address,  // where clients connect
}

// Moving a hold rewrites every climb that uses it in one change, and the quotas let that be all of
// them.
const store_options = saved_state.Options { max_change_bytes: 256 << 20 }

// This has to come before any request, which could take a name that's in use.
fn upgrade_old_data() {
  if not store.read_state(database.state(), state => state.lacks_names()) { return }
  database.change(rules.no_caller(), (state, _) => {
    state.act_for(:staff)
    state.take_names_in_use()
  })
}

fn serve(address: net.Address, staff_tokens: config.Tokens) {
  has_listened = listener.serve(
    address.host,
    address.port,
    connections.listener_options,
    port => Console.line("listening on {address.line_with_port(port)}"),
    connection => talk.handle_connection(edit connection, staff_tokens),
    talk.send_goodbye,
  )
  if not has_listened { tasks.quit(1) }
}

fn main() {
  system.private_file_modes()  // so that this machine's other users can't read what it saves
  options = cli.read<Options>("wall")
  staff_tokens = config.tokens_from_env("STAFF_TOKENS")
  with saved_state.Store = saved_state_disk.open(database, store_options) {
    database.upkeep().run(() => {
      upgrade_old_data()
      serve(options.listen, staff_tokens)
    })
  }
}
