import test_tabs { css }
import server/scenarios { TestClient, anonymous, becomes_true, checkpoint }
import ../share/terms { offer }
import ./account { mailed_code, signed_in }
import ./main { play }
import ./people
import ./reset
import ./roles { Role }
import ./team { record }

// Returns someone whom the owner has invited, and their account's id.
pub fn invited(name: Str, role: Role = :estimator) -> (TestClient, Text) {
  (owner, since) = (signed_in("owner"), checkpoint())
  owner.send(Server.people.invite(name, "{name}@example.com", role))
  anonymous().send(Server.reset.set_password(mailed_code(name, since), "a-password"))
  (signed_in(name), id_of(owner, name))
}

pub fn id_of(staff: TestClient, name: Str) -> Text {
  everyone = staff.send(Server.people.list())
  copy (everyone.first_where(it => it.email == "{name}@example.com") else panic("not listed")).id
}

test "an owner invites another, demotes them, and disables them" with scenarios, test_tabs {
  play(() => {
    (office, since) = (signed_in("owner").open_tab("/account"), checkpoint())
    office.click("Account menu")
    office.click("People")
    office.type("Their name", "ann")
    office.type("Their email", "ann@example.com")
    office.type("Their role", "owner")
    office.click("Invite")
    anonymous().send(Server.reset.set_password(mailed_code("ann", since), "a-password"))

    ann = signed_in("ann")
    expect ann.send(Server.people.list()).size == 2
    office.click("Manage ann")
    office.click("Make an estimator")
    expect ann.send(Server.people.list()) fails e and e.kind is :forbidden
    office.click("Manage ann")
    office.click("Disable")
    expect ann.send(Server.people.list()) fails e and e.kind is :signed_out
  })
}

test "an estimator can't invite, promote or disable anyone" with scenarios {
  play(() => {
    ((ann, ann_id), (_, bo_id)) = (invited("ann"), invited("bo"))
    call = each(
      Server.people.invite("cy", "cy@example.com", :estimator),
      Server.people.set_role(ann_id, :owner),
      Server.people.set_disabled(bo_id, true),
    )
    expect ann.send(call) fails e and e.kind is :forbidden
  })
}

test "an owner can disable another, even the first, but not themselves" with scenarios {
  play(() => {
    ((ann, ann_id), first) = (invited("ann", :owner), signed_in("owner"))
    ann.send(Server.people.set_disabled(id_of(ann, "owner"), true))
    expect first.send(Server.people.list()) fails e and e.kind is :signed_out
    expect ann.send(Server.people.set_disabled(ann_id, true)) fails e and e.kind is :forbidden
  })
}

// ## Names

test "an estimator can't change their name, and an owner's change shows everywhere"
    with scenarios, test_tabs {
  play(() => {
    (ann, ann_id) = invited("ann")
    quote_id = record(ann, offer("Abbot", 2))
    expect ann.send(Server.people.rename(ann_id, Edit.of("ann", "Owner"))) fails e
      and e.kind is :forbidden
    tab = ann.open_tab("/account")
    expect tab.texts(css("main p")) == ["ann"] and tab.is_visible("Only an owner can change it.")
    expect tab.count(css("main input:not([type='password'])")) == 0

    office = signed_in("owner").open_tab("/people")
    office.click("Rename ann")
    office.type("Name", "  ")
    office.click("Save name")
    expect office.is_visible("Enter a name of up to 100 characters.")
    office.type("Name", "Ann Lee")
    office.click("Save name")
    expect office.is_visible("Rename Ann Lee") and not office.is_visible("Save name")

    expect becomes_true(10s, () => tab.texts(css("main p")) == ["Ann Lee"])
    tab.visit("/quotes/{quote_id}")
    expect tab.texts(css(".facts dd")).last() == "Ann Lee"
    expect tab.texts(css(".history small"))[0].starts_with("Ann Lee · ")
  })
}

test "two people may share a name, but a rename that's out of date or for nobody is refused"
    with scenarios {
  play(() => {
    (owner, (_, ann_id)) = (signed_in("owner"), invited("ann"))
    _ = owner.send(Server.people.rename(ann_id, Edit.of("ann", "Owner")))
    expect owner.send(Server.people.rename(ann_id, Edit.of("ann", "Ann Lee"))) fails e
      and e.code == "changed_elsewhere"
    expect owner.send(Server.people.rename("nobody", Edit.of("Someone who has left", "Cy"))) fails e
      and e.kind is :not_found
    expect owner.send(Server.people.list()).map(person => copy person.name) == ["Owner", "Owner"]
  })
}
