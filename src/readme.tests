// Plays README.md's sessions on the real main, one after another, as a reader would.
import server/scenarios { start }
import ./scenes { send, token_in, with_disk }

const readme: [u8] = embed "../README.md"

data Exchange { who: Text, request: Text, reply: List<Text> = [] }

fn exchanges() -> List<Exchange> {
  var found = List<Exchange>()
  for line in readme.utf8_lossy().lines() {
    for who in ["sam", "ann"] {
      if line.strip_prefix("    {who}> ") is some(request) { found.push(Exchange { who, request }) }
    }

    if line.strip_prefix("         ") is some(sent) { found[found.size - 1].reply.push(sent) }
  }

  found
}

test "the sessions in README.md go as shown, but for the member's random token" with scenarios {
  with_disk([], () => {
    start([])
    var real_tokens = Map<Text, Text>()
    for exchange in exchanges() {
      request = exchange.request.words().map(word => real_tokens.get(word) else word).join(" ")
      (reply, shown) = (send(exchange.who, request), exchange.reply.join("\n"))
      if request.starts_with("enroll ") {
        real_tokens[token_in(shown)] = token_in(reply)
      } else {
        expect reply == shown
      }
    }

    expect real_tokens.size == 1
  })
}
