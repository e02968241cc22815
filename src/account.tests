// Scenes get their users from `signed_in`, and from `invited` in people.tests.
import test_tabs { BrowserTab, css, open_tab }
import unicode
import server/scenarios {
  Checkpoint, TestClient, anonymous, as_user, becomes_true, checkpoint, last_as_reply, wait,
}
import ./main { play }
import ./people { invited }

// Returns the code from the link that starts the newest mail to them.
pub fn mailed_code(name: Str, since: Checkpoint) -> Text {
  to_them: Text = "MAIL {name.lower_ascii()}@example.com"
  expect becomes_true(20s, () => not since.outgoing_calls(to_them).is_empty())
  line = copy last_as_reply(since.outgoing_calls(to_them)).body.lines()[0]
  Text(line.cut('#').1 else panic("the mail has no link"))
}

// `Server.FILE.NAME(…)` makes the call that the page would. A client's `send` sends it and returns
// the result, or fails as it would on the page. `post_call` returns the whole reply.
//
// The settings in `play` add a supervisor, who is `signed_in("admin")`.
pub fn signed_in(name: Str) -> TestClient {
  signing_in = Server.account.sign_in("{name}@example.com", "a-password")
  as_user(name).with_login(anonymous().post_call(signing_in))
}

pub fn sign_in_by_form(tab: BrowserTab, name: Str, password: Str) {
  tab.type("Email", "{name}@example.com")
  tab.type("Password", password)
  tab.click("Sign in")
}

test "signing in takes the right password, which its owner can change" with scenarios, test_tabs {
  play(() => {
    (_, tab) = (invited("ann"), open_tab("/"))
    sign_in_by_form(tab, "ann", "a-wrong-one")
    expect tab.is_visible("Those details don't match an account.")
    sign_in_by_form(tab, "ann", "a-password")
    tab.visit("/account")
    tab.type("Current password", "a-password")
    tab.type("New password", "another-password")
    tab.click("Change password")
    expect tab.is_visible("Your password has been changed.")
  })
}

test "nobody joins without an invitation, even with a code, and no mail is sent"
    with scenarios, test_tabs {
  play(() => {
    signed_out = signed_in("admin")
    expect signed_out.post("/_calls/sign_out", "").status() == 204
    (tab, since) = (open_tab("/"), checkpoint())
    expect tab.is_visible("If you're new here, ask your supervisor for an invitation.")
    expect tab.texts(css("button")) == ["Sign in"]

    // It's written out, since a caller's names for the fields mustn't change with the export's.
    fields = `"name": "bo", "email": "bo@example.com", "password": "a-password"`
    code = each("", `, "code": "k7qm-2x9d-ht4b"`)
    reply = each(anonymous(), signed_out).post("/_calls/account/join", "\{{fields}{code}}")
    expect reply.status() == 403 and reply.contains("You need an invitation to join.")
    wait(1m)
    expect since.outgoing_calls("MAIL bo@example.com").is_empty()
    expect anonymous().send(Server.account.sign_in("bo@example.com", "a-password")) fails _
  })
}

test "someone changes the name that the shop knows them by, but not to another's"
    with scenarios, test_tabs {
  play(() => {
    ann = invited("ann").0
    tab = ann.open_tab("/account")
    tab.type("Your name", "supervisor ")
    tab.click("Save name")
    expect tab.is_visible("Someone else has that name. Add an initial, to tell them apart.")
    tab.type("Your name", "Ann Keller")
    tab.click("Save name")
    expect ann.send(Server.account.me()).name == "Ann Keller"
  })
}

// ## Names that could be taken for another's

fn characters_with(property: Str) -> List<Char> {
  ranges = unicode.property_ranges(property) else panic("that's a Unicode property")
  ranges.chunks(2).list().flat_map(range => {
    List.filled_by(range[1] - range[0] + 1, i => range[0] + i).filter_map(code => Char.of(code))
  })
}

// Returns those of these names that Ann may take, when someone else is called "Ida Brandt".
fn accepted(wanted: [Text]) -> List<Text> {
  wanted.filter(name => {
    var db = State {}
    db.names.put("ida", "Ida Brandt")
    set_name(edit db, "ann", name) catch _ { return false }
    true
  })
}

// A font draws each of these as a gap, or as so little that it could be missed. Chromium was asked
// for the characters that leave no ink, and the Korean fillers were added to those.
const blanks = "\u{115f}\u{1160}\u{2006}\u{2009}\u{200a}\u{202f}\u{2800}\u{3164}\u{ffa0}\u{1d159}"

test "no character that leaves no ink makes a name different" {
  unseen = characters_with("Default_Ignorable_Code_Point")
    + characters_with("Cc").filter(it => not it.is_space())
    + "\u{fff9}\u{fffa}\u{fffb}\u{fffc}{blanks}".chars.list()
  expect accepted(unseen.flat_map(it => [Text("Ida Brandt{it}"), "Id{it}a Brandt"])) == []

  gaps = characters_with("White_Space") + blanks.chars.list()
  expect accepted(gaps.flat_map(it => [Text("{it}Ida Brandt"), "Ida{it}Brandt"])) == []
  expect accepted(gaps.map(it => Text("Ida{it}K"))).size == gaps.size
}

test "no character that turns text around is allowed in a new name" {
  controls = characters_with("Bidi_Control")
  expect accepted(controls.flat_map(it => [Text("{it}tdnarB adI"), "{it}Brandt{it} Ida"])) == []
}
