import calls
import test_tabs { open_tab }
import server/scenarios { TestClient, anonymous, checkpoint, start }
import ./account { mailed_code, signed_in }
import ./main { play }
import ./people
import ./reset
import ./roles { Role }

// Returns someone whom the first supervisor has invited, and their account's id.
pub fn invited(name: Str, role: Role = :operator) -> (TestClient, Text) {
  (admin, since) = (signed_in("admin"), checkpoint())
  admin.send(Server.people.invite(name, "{name}@example.com", role))
  anonymous().send(Server.reset.set_password(mailed_code(name, since), "a-password"))
  (signed_in(name), id_of(admin, name))
}

fn id_of(staff: TestClient, name: Str) -> Text {
  everyone = staff.send(Server.people.list())
  copy (everyone.first_where(it => it.email == "{name}@example.com") else panic("not listed")).id
}

test "a supervisor invites another, demotes them, and disables them" with scenarios, test_tabs {
  play(() => {
    (office, since) = (signed_in("admin").open_tab("/account"), checkpoint())
    office.click("People")
    office.type("Their name", "ann")
    office.type("Their email", "ann@example.com")
    office.type("Their role", "supervisor")
    office.click("Invite")
    anonymous().send(Server.reset.set_password(mailed_code("ann", since), "a-password"))

    ann = signed_in("ann")
    expect ann.send(Server.people.list()).size == 2
    office.click("Change ann@example.com")
    office.click("Make operator")
    expect ann.send(Server.people.list()) fails e and e.kind is :forbidden
    office.click("Change ann@example.com")
    office.click("Disable")
    expect ann.send(Server.people.list()) fails e and e.kind is :signed_out
  })
}

test "an inspector can't invite anyone, give a role or disable anyone" with scenarios {
  play(() => {
    ((ann, _), _) = (invited("ann", :inspector), invited("bo"))
    inviting = Server.people.invite("cy", "cy@example.com", :operator)
    expect ann.send(inviting) fails e and e.kind is :forbidden
    for person in signed_in("admin").send(Server.people.list()) {
      expect ann.send(Server.people.set_role(person.id, :supervisor)) fails e
        and e.kind is :forbidden
      expect ann.send(Server.people.set_disabled(person.id, true)) fails e and e.kind is :forbidden
    }
  })
}

test "a supervisor can disable another, even the first, but not themselves" with scenarios {
  play(() => {
    ((ann, ann_id), first) = (invited("ann", :supervisor), signed_in("admin"))
    ann.send(Server.people.set_disabled(id_of(ann, "admin"), true))
    expect first.send(Server.people.list()) fails e and e.kind is :signed_out
    expect ann.send(Server.people.set_disabled(ann_id, true)) fails e and e.kind is :forbidden
  })
}

test "a supervisor whom a new ADMIN_EMAIL adds doesn't get an earlier one's name" with scenarios {
  play(() => {
    for name in ["second", "third"] { start(["ADMIN_EMAIL={name}@example.com"]) }
    expect ["admin", "second", "third"].map(name => signed_in(name).send(Server.account.me()).name)
      == ["Supervisor", "Supervisor 2", "Supervisor 3"]
  })
}

test "nobody can take a name that reads the same as someone else's" with scenarios {
  play(() => {
    ((ida, _), (ann, _)) = (invited("ida", :inspector), invited("ann"))
    _ = ida.send(Server.account.rename(calls.Edit.of("ida", "Ida Brandt")))
    taken = "Someone else has that name. Add an initial, to tell them apart."
    for name in ["Ida  Brandt", "Ida\u{a0}Brandt", "Ida Br\u{200b}andt", "Ida Brandt\u{ad}"] {
      expect ann.send(Server.account.rename(calls.Edit.of("ann", name))) fails e
        and e.message == taken
      expect signed_in("admin")
          .send(Server.people.invite(name, "cy@example.com", :operator)) fails e
        and e.message == taken
    }
  })
}

test "Turkish capitals don't make a name different" with scenarios {
  play(() => {
    ((ida, _), (ann, _)) = (invited("ida", :inspector), invited("ann"))
    _ = ida.send(Server.account.rename(calls.Edit.of("ida", "Işık")))
    expect ann.send(Server.account.rename(calls.Edit.of("ann", "IŞIK"))) fails e
      and e.message.starts_with("Someone else has that name.")
  })
}

test "an operator can't be given a name that's drawn as the inspector's" with scenarios {
  play(() => {
    (_, (ann, _), admin) = (invited("ida", :inspector), invited("ann"), signed_in("admin"))
    name: Text = each("ida\u{2800}", "\u{202e}adi\u{202c}")
    expect ann.send(Server.account.rename(calls.Edit.of("ann", name))) fails e
      and e.kind is :invalid
    expect admin.send(Server.people.invite(name, "cy@example.com", :operator)) fails e
      and e.kind is :invalid

    _ = ann.send(Server.account.rename(calls.Edit.of("ann", "Ida K")))
    admin.send(Server.people.invite("דנה", "cy@example.com", :operator))
    expect admin.send(Server.people.list()).map(it => it.name).sorted()
      == ["Ida K", "Supervisor", "ida", "דנה"]
  })
}
