import tasks
import test_tabs { css, open_tab }
import server/scenarios { TestClient, anonymous, checkpoint, wait }
import ./helpers { accept, id_of, invited, join_by_form, link_from, mailed_code, signed_in }
import ./main { play }
import ./reset

test "an admin invites someone as a moderator, demotes them, and disables them"
    with scenarios, test_tabs {
  play(() => {
    (office, since) = (signed_in("admin").open_tab("/account"), checkpoint())
    office.click("Manage people")
    office.type("Their name", "ann")
    office.type("Their email", "ann@example.com")
    office.type("Their role", "moderator")
    office.click("Invite")
    anonymous().send(Server.reset.set_password(mailed_code("ann", since), "a-password"))

    ann = signed_in("ann")
    expect ann.send(Server.people.list()).size == 2
    office.click("Make ann@example.com shopper")
    expect ann.send(Server.people.list()) fails e and e.kind is :forbidden
    office.click("Disable ann@example.com")
    expect ann.send(Server.people.list()) fails e and e.kind is :signed_out
    office.click("Enable ann@example.com")
    expect signed_in("ann").send(Server.account.my_name()) == "ann"
  })
}

test "a moderator can disable a shopper, but can't give them a role" with scenarios, test_tabs {
  play(() => {
    ((mo, _), (_, ann_id)) = (invited("mo", :moderator), invited("ann"))
    expect mo.open_tab("/people").texts(css(".list button")) == ["Disable"]
    expect mo.send(Server.people.set_role(ann_id, :moderator)) fails e and e.kind is :forbidden
  })
}

test "moderators can't give a role, or change their equals or an admin" with scenarios {
  play(() => {
    ((ann, _), _) = (invited("ann", :moderator), invited("bo", :moderator))
    inviting = Server.people.invite("cy", "cy@example.com", :moderator)
    expect ann.send(inviting) fails e and e.kind is :forbidden
    for person in ann.send(Server.people.list()) {
      expect ann.send(Server.people.set_disabled(person.id, true)) fails e and e.kind is :forbidden
    }
  })
}

test "an admin can disable another, even the first, but not themselves" with scenarios {
  play(() => {
    ((ann, ann_id), first) = (invited("ann", :admin), signed_in("admin"))
    ann.send(Server.people.set_disabled(id_of(ann, "admin"), true))
    expect first.send(Server.people.list()) fails e and e.kind is :signed_out
    expect ann.send(Server.people.set_disabled(ann_id, true)) fails e and e.kind is :forbidden
  })
}

// ## Invitations that haven't been accepted

fn names_listed(staff: TestClient) -> List<Text> {
  staff.send(Server.people.list()).map(it => it.name)
}

test "a disabled admin can't get back in by an invitation that they left" with scenarios {
  play(() => {
    (admin, (bo, bo_id)) = (signed_in("admin"), invited("bo", :admin))
    code = link_from(bo, "spare", :admin)
    admin.send(Server.people.set_disabled(bo_id, true))
    expect accept(code) fails _
    expect names_listed(admin) == ["Admin", "bo"]

    // For ten minutes after a mail, nobody would be sent another anyway.
    wait(11m)
    since = checkpoint()
    anonymous().send(Server.reset.send_link("spare@example.com"))
    wait(1m)
    expect since.outgoing_calls("MAIL").is_empty()

    admin.send(Server.people.set_disabled(bo_id, false))
    expect accept(code) fails _
    expect names_listed(admin) == ["Admin", "bo"]
    expect invited("spare").0.send(Server.account.my_name()) == "spare"
  })
}

test "a demotion ends just the waiting invitations that its subject was the last to send"
    with scenarios {
  play(() => {
    (admin, (mo, mo_id)) = (signed_in("admin"), invited("mo", :moderator))
    (cys, _, eds) = (link_from(mo, "cy"), link_from(mo, "di"), link_from(mo, "ed"))
    accept(cys)
    dis = link_from(admin, "di")
    admin.send(Server.people.set_role(mo_id, :shopper))

    expect signed_in("cy").send(Server.account.my_name()) == "cy"
    accept(dis)
    expect accept(eds) fails _
  })
}

test "an expired invitation keeps its address from joining, until it's deleted"
    with scenarios, test_tabs {
  play(() => {
    _ = link_from(invited("mo", :moderator).0, "di")
    wait(24h * 8)
    tab = open_tab("/sign-in")
    join_by_form(tab, "di")
    expect tab.is_visible(
      "You've already been invited. To choose a password, open the link in your invitation. If that's lost or has expired, ask to be invited again."
    )

    signed_in("mo").open_tab("/people", browser: "office").click("Delete di@example.com")
    wait(1h)
    later = open_tab("/sign-in", browser: "phone")
    join_by_form(later, "di")
    later.click("Account")
    expect later.is_visible("You're signed in as di.")
  })
}

fn invite_guest(sender: TestClient, number: Int) {
  sender.send(Server.people.invite("Guest", "guest-{number}@example.com", :shopper))
}

test "one person can have 1,000 invitations waiting, and disabling them ends them all"
    with scenarios, test_tabs {
  set_time_limit(5m)
  play(() => {
    (admin, (mo, mo_id)) = (signed_in("admin"), invited("mo", :moderator))
    office = mo.open_tab("/people")
    (_, _) = (link_from(admin, "cy"), link_from(mo, "di"))
    for number in 2..=1_000 { invite_guest(mo, number) }

    office.type("Their name", "ed")
    office.type("Their email", "ed@example.com")
    office.click("Invite")
    expect office.is_visible(
      "You can only have 1,000 invitations waiting. Send more once some are accepted or deleted."
    )

    // Sending the admin's again would make it Mo's.
    expect link_from(mo, "cy") fails e and e.kind is :invalid
    wait(1h)
    accept(link_from(mo, "DI"))

    // That left room for just one, even if several are sent at once.
    replies = tasks.map_index(
      3,
      i => mo.post_call(Server.people.invite("Late", "late-{i}@example.com", :shopper)),
    )
    expect replies.count(it => it.contains("1,000 invitations waiting")) == 2
    expect admin.send(Server.people.list()).count(it => it.is_invited) == 1_001

    admin.send(Server.people.set_disabled(mo_id, true))
    expect names_listed(admin) == ["Admin", "mo", "cy", "DI"]
  })
}
