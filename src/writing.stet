// Runs the commands that write, within each member's allowance.
import codec
import server/rate
import server/rules
import ./commands
import ./people { Caller }
import ./protocol { Command }
import ./rejection { Rejection }
import ./state { database }

// History is never removed, so this limits how fast one member can fill the disk. It goes by token,
// so that whoever has a lost tablet can't use up its owner's writes.
const member_writes = rate.Rate { name: "member writes", n: 2_000, per: 24h, burst: 2_000 }

// Returns the reply once the change is on disk.
pub fn carry_out(caller: Caller, command: Command) -> Text {
  spend_allowance(caller)
  database.change(rules.no_caller(), (state, tx) => {
    if command is :staff(:revoke(_)) { tx.allow_when_full() }
    commands.run(edit state, caller, command, tx.now)
  })
}

fn spend_allowance(caller: Caller) {
  if caller is :member(_, token) and not rate.spend(member_writes, codec.hex(token), 1) {
    fail Rejection.busy
  }
}
