// Who a client is. Staff have tokens from the server's settings, and they enroll the members.
import codec
import sha256

pub type Name = Text where is_name(it)

fn is_name(text: Str) -> Bool {
  1 <= text.size <= 32 and text.bytes.all(c => c is 'a'..='z' | '0'..='9' | '_')
}

pub type TokenHash = [u8; 32]

// What a connection signed in with. A member's token can be revoked, so it's checked again for
// each request.
pub type Caller = staff | member(name: Name, token: TokenHash)

// Who a change is made for.
pub type Actor = staff | member(name: Name)

pub fn new_token() -> Text { codec.hex(Random.bytes(16)) }

pub fn hash_token(token: Str) -> TokenHash { sha256.sha256(token) }
