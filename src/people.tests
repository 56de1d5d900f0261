import test_tabs { BrowserTab, css, open_tab }
import server/scenarios { TestClient, anonymous, checkpoint, wait }
import ./account { joined, mailed_code, signed_in }
import ./main { play }
import ./people
import ./reset
import ./roles { Role }

// Returns someone whom the admin has invited, and their account's id.
pub fn invited(name: Str, role: Role = :trainee) -> (TestClient, Text) {
  (admin, since) = (signed_in("admin"), checkpoint())
  admin.send(Server.people.invite(name, "{name}@example.com", role))
  anonymous().send(Server.reset.set_password(mailed_code(name, since), "a-password"))
  (signed_in(name), id_of(admin, name))
}

pub fn id_of(staff: TestClient, name: Str) -> Text {
  everyone = staff.send(Server.people.list())
  copy (everyone.first_where(it => it.email == "{name}@example.com") else panic("not listed")).id
}

test "an admin invites someone as an auctioneer, demotes them, and disables them"
    with scenarios, test_tabs {
  play(() => {
    (office, since) = (signed_in("admin").open_tab("/"), checkpoint())
    office.click("People")
    office.type("Their name", "ann")
    office.type("Their email", "ann@example.com")
    office.type("Their role", "auctioneer")
    office.click("Invite")
    anonymous().send(Server.reset.set_password(mailed_code("ann", since), "a-password"))

    ann = signed_in("ann")
    expect ann.send(Server.people.list()).size == 2
    office.click("Make ann@example.com trainee")
    office.click("Make trainee")
    expect ann.send(Server.people.list()) fails e and e.kind is :forbidden
    office.click("Disable ann@example.com")
    expect ann.send(Server.people.list()) fails e and e.kind is :signed_out
  })
}

test "an auctioneer can't give a role, or change another auctioneer or an admin" with scenarios {
  play(() => {
    ((ann, _), _) = (invited("ann", :auctioneer), invited("bo", :auctioneer))
    inviting = Server.people.invite("cy", "cy@example.com", :auctioneer)
    expect ann.send(inviting) fails e and e.kind is :forbidden
    for person in ann.send(Server.people.list()) {
      expect ann.send(Server.people.set_disabled(person.id, true)) fails e and e.kind is :forbidden
    }
  })
}

test "an admin can disable another, even the first, but not themselves" with scenarios {
  play(() => {
    ((ann, ann_id), first) = (invited("ann", :admin), signed_in("admin"))
    ann.send(Server.people.set_disabled(id_of(ann, "admin"), true))
    expect first.send(Server.people.list()) fails e and e.kind is :signed_out
    expect ann.send(Server.people.set_disabled(ann_id, true)) fails e and e.kind is :forbidden
  })
}

fn role_of(name: Str) -> Role? {
  everyone = signed_in("admin").send(Server.people.list())
  everyone.first_where(it => it.email == "{name}@example.com")?.role
}

fn question(tab: BrowserTab) -> Text { tab.texts(css("dialog :is(h2, p)")).join(" ") }

test "Make admin asks first, with a warning, and Cancel changes nothing" with scenarios, test_tabs {
  play(() => {
    _ = joined("ann")
    tab = signed_in("admin").open_tab("/people")
    tab.click("Make ann@example.com admin")
    expect question(tab)
      == "Make ann (ann@example.com) an admin? "
        + "They could demote or disable any other admin, including you."
    tab.click("Cancel")
    expect role_of("ann") == :trainee

    tab.click("Make ann@example.com admin")
    tab.click("Make admin")
    expect role_of("ann") == :admin
  })
}

// Someone who is yet to accept can also be given a role by inviting them again.
type Way = button | button_while_invited | invitation(address: Address)

table Address | text: Str {
  plain       | "ann@example.com"
  in_capitals | "Ann@Example.com"
}

fn ask_for_role(tab: BrowserTab, way: Way, role: Role) {
  :invitation(address) = way else return tab.click("Make ann@example.com {role.name}")
  tab.type("Their name", "ann")
  tab.type("Their email", address.text)
  tab.type("Their role", role.name)
  tab.click("Invite")
}

test "however People changes a role, it first asks with the name, the address and the role"
    with scenarios, test_tabs {
  set_time_limit(5m)
  way = each(Way.button, :button_while_invited, :invitation(:plain), :invitation(:in_capitals))
  (was, role) = (each(Role.all), each(Role.all))
  if role == was { return }
  play(() => {
    admin = signed_in("admin")
    if way is :button {
      _ = invited("ann", was)
    } else {
      admin.send(Server.people.invite("ann", "ann@example.com", was))
    }

    tab = admin.open_tab("/people")
    ask_for_role(tab, way, role)
    expect role_of("ann") == was
    expect question(tab).starts_with("Make ann (ann@example.com) a")
      and question(tab).contains(" {role.name}?")
      and question(tab).contains("could demote or disable any other admin") == (role is :admin)
    tab.click("Cancel")
    expect role_of("ann") == was

    wait(1s)
    ask_for_role(tab, way, role)
    tab.click("Make {role.name}")
    expect role_of("ann") == role
  })
}

test "an invitation from a screen that didn't know of an earlier one changes nobody's role"
    with scenarios {
  play(() => {
    admin = signed_in("admin")
    admin.send(Server.people.invite("ann", "ann@example.com", :trainee))
    expect admin.send(Server.people.invite("ann", "ann@example.com", :admin)) fails e
      and e.message == "They've already been invited, with another role."
    expect role_of("ann") == :trainee
    admin.send(Server.people.invite("ann", "ann@example.com", :trainee))
  })
}

test "someone who was invited in capitals is asked about too, and gets a new link"
    with scenarios, test_tabs {
  play(() => {
    admin = signed_in("admin")
    admin.send(Server.people.invite("ann", "ANN@example.com", :trainee))
    wait(1m)
    (tab, since) = (admin.open_tab("/people"), checkpoint())
    ask_for_role(tab, :invitation(:plain), :auctioneer)
    expect question(tab) == "Make ann (ANN@example.com) an auctioneer?"
    tab.click("Make auctioneer")
    wait(20s)
    expect since.outgoing_calls("MAIL ANN@example.com").size == 1
    expect tab.texts(css("li small")) == ["admin", "auctioneer, invited"]
  })
}

test "inviting someone again while they're disabled is refused, with no question and no new role"
    with scenarios, test_tabs {
  play(() => {
    admin = signed_in("admin")
    admin.send(Server.people.invite("ann", "ann@example.com", :trainee))
    admin.send(Server.people.set_disabled(id_of(admin, "ann"), true))
    tab = admin.open_tab("/people")
    ask_for_role(tab, :invitation(:plain), :admin)
    expect question(tab) == "" and role_of("ann") == :trainee
    expect tab.texts(css(".field-error, .form-error"))
      == ["That name or email address already has an account."]
  })
}
