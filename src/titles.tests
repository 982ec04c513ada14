// Which titles are taken, and that those which are saved stay as they are.
import server/scenarios
import ./protocol
import ./scenes {
  crash_and_restart, join, place_holds, send, with_example_gym, with_server, with_server_on,
}

test "a title may have direction marks, but has to have something to see" with scenarios {
  with_server(() => {
    _ = join("ann")
    place_holds(["jug 0 0 0", "jug 0 0 0"])
    ladder = "\u{5e1}\u{5d5}\u{5dc}\u{5dd}\u{200f}"
    expect send("ann", "set 1,2 {ladder}") == "ok 1"
    expect send("ann", "set 1,2 \u{1f9d7}\u{200d}\u{2640}\u{fe0f}") == "ok 2"
    for title in [
      "\u{200b}",
      "\u{200f}",
      "\u{3164}",
      "\u{200b} \u{200b}",
      "a\u{202e}b",
      "{"a".repeat(98)}\u{200f}",
    ] {
      expect send("ann", "set 1,2 {title}") == "err bad"
    }

    expect send("ann", "set 1,2 {"a".repeat(97)}\u{200f}") == "ok 3"

    crash_and_restart()
    for request in ["list 160", "show 1 1"] {
      expect send("sam", request).contains(" title={ladder}\n")
    }
  })
}

test "a title loses the white space at its ends, which doesn't count toward its size"
    with scenarios {
  with_example_gym(_ => {
    expect send("ann", "set 1,3 \u{3000}a  b\u{a0}") == "ok 2"
    expect send("ann", "show 2 1").contains("\nversion 2 1 author=ann title=a  b\n")
    expect send("ann", "set 1,3 {"x".repeat(100)}   ") == "ok 3"
  })
}

// Unicode's White_Space, and then its Default_Ignorable_Code_Point.
fn is_blank(code: Int) -> Bool {
  code is 0x9..=0xd | 0x20 | 0x85 | 0xa0 | 0x1680 | 0x2000..=0x200a | 0x2028 | 0x2029 | 0x202f
      | 0x205f | 0x3000
    or code is 0xad | 0x34f | 0x61c | 0x115f | 0x1160 | 0x17b4 | 0x17b5 | 0x180b..=0x180f
    or code is 0x200b..=0x200f | 0x202a..=0x202e | 0x2060..=0x206f | 0x3164 | 0xfe00..=0xfe0f
    or code is 0xfeff | 0xffa0 | 0xfff0..=0xfff8 | 0x1bca0..=0x1bca3 | 0x1d173..=0x1d17a
    or code is 0xe0000..=0xe0fff
}

fn parsed(title: Str) -> Text? {
  request = protocol.parse("set 1,2 {title}") catch _ { return none }
  :command(:member(:set(_, taken))) = request else panic("it's a `set`")
  taken
}

test "each character is kept in a title if it's safe, and is enough by itself if it isn't blank" {
  set_time_limit(120s)
  for code in 0..=0x10ffff {
    c = Char.of(u32(code)) else continue
    is_safe = not c.is_unsafe_to_print() or code is 0x200e | 0x200f | 0x61c
    inside: Text = "a{c}b"
    expect parsed(inside) == if is_safe { some(inside) } else { none }
    expect (parsed("\u{200b}{c}\u{200b}") is not none) == (is_safe and not is_blank(code))
  }
}

// The built server from before blank titles were refused saved these files, less their spare room.
// Ann set a climb whose title is a zero-width space, and climbed it.
const old_title: [(Str, [u8])] = embed "../test/old_title/"

test "in old data, a blank title reads as it did, and goes on to new versions" with scenarios {
  with_server_on(old_title, () => {
    expect send("sam", "list 160") == """
      ok 1
      climb 1 reachable version=1 needs=120 author=ann editors=- holds=1,2 changed=- title=\u{200b}
      """
    expect send("sam", "show 1 1") == """
      ok 3
      version 1 1 author=ann title=\u{200b}
      hold 1 jug 100 0 0
      hold 2 jug 100 120 0
      """
    expect send("sam", "ascents 1") == """
      ok 1
      ascent 1 1 ann 2027-01-07T23:18:00.522Z
      """

    expect send("sam", "move 2 100 130") == "ok 1\naffected 1 version=2 needs=130"
    crash_and_restart()
    expect send("sam", "show 1 2").contains("\nversion 1 2 author=ann title=\u{200b}\n")
  })
}
