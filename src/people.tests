import tasks
import test_tabs { BrowserTab, css }
import server/scenarios { TestClient, anonymous, becomes_true, checkpoint, kill, start, wait }
import ../share/terms { spread }
import ./account { mailed_code, signed_in }
import ./main { play }
import ./people
import ./reset
import ./roles { Role }
import ./team { Team, record, six_week_team }

// Returns someone whom the owner has invited, and their account's id.
pub fn invited(name: Str, role: Role = :estimator) -> (TestClient, Text) {
  owner = signed_in("owner")
  expect link_works(invite_by(owner, name, role))
  (signed_in(name), id_of(owner, name))
}

// Returns the code in the link that they're mailed.
fn invite_by(sender: TestClient, name: Str, role: Role = :estimator) -> Text {
  since = checkpoint()
  sender.send(Server.people.invite(name, "{name}@example.com", role))
  mailed_code(name, since)
}

// Accepts an invitation, and returns whether its link was taken.
pub fn link_works(code: Str) -> Bool {
  status = anonymous().post_call(Server.reset.set_password(code, "a-password")).status()
  expect status is 200 | 400
  status == 200
}

pub fn id_of(staff: TestClient, name: Str) -> Text {
  everyone = staff.send(Server.people.list())
  copy (everyone.first_where(it => it.email == "{name}@example.com") else panic("not listed")).id
}

test "an owner invites another, demotes them, and disables them" with scenarios, test_tabs {
  play(() => {
    (office, since) = (signed_in("owner").open_tab("/account"), checkpoint())
    office.click("Account menu")
    office.click("People")
    office.type("Their name", "ann")
    office.type("Their email", "ann@example.com")
    office.type("Their role", "owner")
    office.click("Invite")
    anonymous().send(Server.reset.set_password(mailed_code("ann", since), "a-password"))

    ann = signed_in("ann")
    expect ann.send(Server.people.list()).size == 2
    office.click("Manage ann")
    office.click("Make an estimator")
    expect ann.send(Server.people.list()) fails e and e.kind is :forbidden
    office.click("Manage ann")
    office.click("Disable")
    expect ann.send(Server.people.list()) fails e and e.kind is :signed_out
  })
}

test "an estimator can't invite, promote or disable anyone" with scenarios {
  play(() => {
    ((ann, ann_id), (_, bo_id)) = (invited("ann"), invited("bo"))
    expect ann.send(Server.people.invite("cy", "cy@example.com", :estimator)) fails e
      and e.kind is :forbidden
    call = each(Server.people.set_role(ann_id, :owner), Server.people.set_disabled(bo_id, true))
    expect ann.send(call) fails e and e.kind is :forbidden
  })
}

test "an owner can disable another, even the first, but not themselves" with scenarios {
  play(() => {
    ((ann, ann_id), first) = (invited("ann", :owner), signed_in("owner"))
    _ = ann.send(Server.people.set_disabled(id_of(ann, "owner"), true))
    expect first.send(Server.people.list()) fails e and e.kind is :signed_out
    expect ann.send(Server.people.set_disabled(ann_id, true)) fails e and e.kind is :forbidden
  })
}

// ## An owner's invitations

fn listed(office: BrowserTab) -> List<Text> {
  office.texts(css(".list small")).map(email => email.replace("@example.com", "")).sorted()
}

fn manage(office: BrowserTab, name: Str, choice: Str) {
  office.click("Manage {name}")
  office.click(choice)
}

test "someone who hasn't accepted can't be handed a quote, and their invitation can be withdrawn"
    with scenarios, test_tabs {
  play(() => {
    Team { owner, ann, .. } = six_week_team()
    code = invite_by(owner, "cy")
    office = owner.open_tab("/quotes/{record(ann, spread("Abbot", [2]))}")
    office.click("Hand to")
    expect office.texts(css("[role='menuitem']")).sorted() == ["Owner", "ann", "bo"]
    office.visit("/people")
    manage(office, "cy", "Withdraw invitation")
    expect listed(office) == ["ann", "bo", "owner"] and not link_works(code)
  })
}

test "disabling or demoting an owner withdraws the invitations that they sent, for good"
    with scenarios, test_tabs {
  play(() => {
    (owner, (bea, _)) = (signed_in("owner"), invited("bea", :owner))
    (spare, cy) = (invite_by(bea, "spare", :owner), invite_by(bea, "cy"))
    expect link_works(invite_by(bea, "di"))
    ed = invite_by(owner, "ed")
    kill()
    start([])

    (removal, reversal) = each(("Disable", "Enable"), ("Make an estimator", "Make an owner"))
    office = owner.open_tab("/people")
    manage(office, "bea", removal)
    expect listed(office) == ["bea", "di", "ed", "owner"]
    expect office.is_visible("2 invitations were withdrawn.")
    if each(false, true) { manage(office, "bea", reversal) }

    since = checkpoint()
    for name in ["spare", "cy"] {
      anonymous().send(Server.reset.send_link("{name}@example.com"))
    }

    wait(1m)
    expect since.outgoing_calls("MAIL").is_empty()
    expect not link_works(spare) and not link_works(cy)
    expect listed(office) == ["bea", "di", "ed", "owner"]
    expect signed_in("di").send(Server.account.me()).name == "di" and link_works(ed)
  })
}

test "an invitation that another owner has sent again outlasts its first sender"
    with scenarios, test_tabs {
  play(() => {
    (owner, (bea, _)) = (signed_in("owner"), invited("bea", :owner))
    (older, newer) = (invite_by(bea, "cy"), invite_by(owner, "cy"))
    office = owner.open_tab("/people")
    manage(office, "bea", "Disable")
    expect listed(office) == ["bea", "cy", "owner"] and not office.screen().contains("withdrawn")
    expect not link_works(older) and link_works(newer)
  })
}

test "an invitation goes with whoever sent it last, and its address can be invited again"
    with scenarios, test_tabs {
  play(() => {
    (owner, (bea, _)) = (signed_in("owner"), invited("bea", :owner))
    (first, second) = (invite_by(owner, "cy"), invite_by(bea, "cy"))
    office = owner.open_tab("/people")
    manage(office, "bea", "Disable")
    expect listed(office) == ["bea", "owner"] and office.is_visible("1 invitation was withdrawn.")
    last = invite_by(owner, "cy")
    expect not link_works(first) and not link_works(second) and link_works(last)
  })
}

test "a removal that meets an invitation or an acceptance leaves no link that works"
    with scenarios {
  play(() => {
    (owner, (bea, bea_id)) = (signed_in("owner"), invited("bea", :owner))
    (code, since) = (invite_by(bea, "cy", :owner), checkpoint())
    removal =
      each(Server.people.set_disabled(bea_id, true), Server.people.set_role(bea_id, :estimator))
    rivals = [
      bea.new_call(Server.people.invite("spare", "spare@example.com", :owner)),
      anonymous().new_call(Server.reset.set_password(code, "a-password")),
      owner.new_call(removal),
    ]
    statuses = simulate(only: [], () => tasks.map(rivals, call => call.send().status()))
    expect statuses[0] is 200 | 401 | 403 and statuses[1] is 200 | 400 and statuses[2] == 200

    wait(1m)
    everyone = owner.send(Server.people.list()).map(person => copy person.name).sorted()
    expect everyone == if statuses[1] == 200 { ["Owner", "bea", "cy"] } else { ["Owner", "bea"] }
    expect not link_works(code)
    if not since.outgoing_calls("MAIL spare").is_empty() {
      expect not link_works(mailed_code("spare", since))
    }
  })
}

// Only these are ever invited, so that steps often meet. Bea and Cy start as owners.
type Someone = owner | bea | cy | di | ed
type Pick = Int where 0 <= it <= 4

type Step = invite(Role) | accept | set_role(Role) | set_disabled(Bool) | withdraw | restart

// `sender` is none once they've accepted.
data Account { id: Text, role: Role, is_disabled: Bool = false, sender: Someone? = none }

data Company {
  accounts: Map<Someone, Account>,
  // Every link that has been mailed, and whom it lets in, if it still does.
  links: List<(Text, Someone?)> = [],
}

fn Company.owners(self) -> List<Someone> {
  Someone.all.filter(it => {
    @accounts.get(it) is some(account)
      and account.role is :owner
      and not account.is_disabled
      and account.sender is none
  })
}

fn Company.end_links(edit self, whom: Someone) {
  for edit link in @links {
    if link.1 == whom { link.1 = none }
  }
}

fn Company.take_step(edit self, actor: Someone, whom: Someone, step: Step) {
  (client, was) = (signed_in(actor.name), copy @accounts.get(whom))
  is_invited = was?.sender is not none
  var withdrawn = 0
  match step {
    :invite(role) => if was is none or (is_invited and was?.is_disabled == false) {
      @end_links(whom)
      @links.push((invite_by(client, whom.name, role), whom))
      @accounts[whom] = Account { id: id_of(client, whom.name), role, sender: actor }
    }
    :accept => if @links.first_where(link => link.1 == whom) is some((code, _)) {
      expect link_works(code)
      @end_links(whom)
      @accounts[whom] = Account { ..(was else panic("they were invited")), sender: none }
    }
    :set_role(role) => if was is some(account) {
      withdrawn = client.send(Server.people.set_role(account.id, role))
      @accounts[whom] = Account { ..account, role }
    }
    :set_disabled(is_disabled) => if was is some(account) {
      withdrawn = client.send(Server.people.set_disabled(account.id, is_disabled))
      @accounts[whom] = Account { ..account, is_disabled }
      if is_disabled { @end_links(whom) }
    }
    :withdraw => if was is some(account) and is_invited {
      client.send(Server.people.withdraw(account.id))
      _ = @accounts.swap_remove(whom)
    }
    :restart => {
      kill()
      start([])
    }
  }

  // Whatever the step was, an invitation lasts only while its sender is an owner who can sign in.
  (owners, count) = (@owners(), @accounts.size)
  @accounts.retain((_, account) => account.sender.map(sender => owners.has(sender)) else true)
  expect withdrawn == count - @accounts.size
  for gone in Someone.all.filter(it => not @accounts.has(it)) { @end_links(gone) }
}

test "a link gives an account only if its sender has been an owner ever since" (
  steps: List<(Pick, Pick, Step)>,
) with scenarios {
  set_time_limit(5m)
  play(() => {
    var company = Company { accounts: Map() }
    company.accounts[:owner] = Account { id: id_of(signed_in("owner"), "owner"), role: :owner }
    for second in [Someone.bea, Someone.cy] {
      company.accounts[second] = Account { id: invited(second.name, :owner).1, role: :owner }
    }

    company.take_step(:bea, :di, :invite(:owner))
    company.take_step(:cy, :ed, :invite(:estimator))
    for (actor_pick, pick, step) in steps[..min(12, steps.size)] {
      owners = company.owners()
      actor = owners[actor_pick % owners.size]
      others = Someone.all.filter(it => it != actor)
      company.take_step(actor, others[pick % others.size], step)
      shown = signed_in(actor.name).send(Server.people.list())
      expect shown.map(it => (copy it.id, it.is_invited)).sorted()
        == company.accounts.values().map(it => (copy it.id, it.sender is not none)).sorted()
    }

    for (code, whom) in company.links { expect link_works(code) == (whom is not none) }
  })
}

// ## Names

test "an estimator can't change their name, and an owner's change shows everywhere"
    with scenarios, test_tabs {
  play(() => {
    (ann, ann_id) = invited("ann")
    quote_id = record(ann, spread("Abbot", [2]))
    expect ann.send(Server.people.rename(ann_id, Edit.of("ann", "Owner"))) fails e
      and e.kind is :forbidden
    tab = ann.open_tab("/account")
    expect tab.texts(css("main p")) == ["ann"] and tab.is_visible("Only an owner can change it.")
    expect tab.count(css("main input:not([type='password'])")) == 0

    office = signed_in("owner").open_tab("/people")
    office.click("Rename ann")
    office.type("Name", "  ")
    office.click("Save name")
    expect office.is_visible("Enter a name of up to 100 characters.")
    office.type("Name", "Ann Lee")
    office.click("Save name")
    expect office.is_visible("Rename Ann Lee") and not office.is_visible("Save name")

    expect becomes_true(10s, () => tab.texts(css("main p")) == ["Ann Lee"])
    tab.visit("/quotes/{quote_id}")
    expect tab.texts(css(".facts dd")).last() == "Ann Lee"
    expect tab.texts(css(".history small"))[0].starts_with("Ann Lee · ")
  })
}

test "two people may share a name, but a rename that's out of date or for nobody is refused"
    with scenarios {
  play(() => {
    (owner, (_, ann_id)) = (signed_in("owner"), invited("ann"))
    _ = owner.send(Server.people.rename(ann_id, Edit.of("ann", "Owner")))
    expect owner.send(Server.people.rename(ann_id, Edit.of("ann", "Ann Lee"))) fails e
      and e.code == "changed_elsewhere"
    expect owner.send(Server.people.rename("nobody", Edit.of("Someone who has left", "Cy"))) fails e
      and e.kind is :not_found
    expect owner.send(Server.people.list()).map(person => copy person.name) == ["Owner", "Owner"]
  })
}
