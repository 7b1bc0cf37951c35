import test_tabs { css, role }
import server/scenarios { anonymous }
import ./helpers { invited, joined, listed_store, listing_for, signed_in, take_off_list }
import ./main { play }
import ./roles { Role }
import ./suggestions

test "only a moderator can add a store, edit one or take one off the list" with scenarios {
  play(() => {
    (mo, ann, quill) = (invited("mo", :moderator).0, joined("ann"), listed_store("Quill"))
    adding = Server.stores.add(listing_for("Fern"))
    renaming = Server.stores.update(quill, Edit.of(listing_for("Quill"), listing_for("Nib")))

    expect anonymous().send(adding) fails e and e.kind is :signed_out
    expect ann.send(adding) fails e and e.kind is :forbidden
    expect ann.send(renaming) fails e and e.kind is :forbidden
    expect take_off_list(ann, quill) fails e and e.kind is :forbidden

    _ = (mo.send(adding), mo.send(renaming))
    take_off_list(mo, quill)
    expect mo.send(Server.stores.all()).map(it => "{it.listing.name} {it.is_listed}")
      == ["Fern true", "Nib false"]
  })
}

test "a store isn't listed twice, however its name or website is spelled" with scenarios {
  play(() => {
    (admin, quill, fern) = (signed_in("admin"), listed_store("Quill"), listed_store("Fern"))
    same_name = Listing { ..listing_for("Other"), name: " QUILL " }
    same_site = Listing { ..listing_for("Other"), website: "https://WWW.quill.example/shop" }
    expect admin.send(Server.stores.add(same_name)) fails e
      and e.message == "Quill already has that name."
    expect admin.send(Server.stores.update(fern, Edit.of(listing_for("Fern"), same_site))) fails e
      and e.message == "Quill already has that website."

    take_off_list(admin, quill)
    expect admin.send(Server.stores.add(same_site)) fails e
      and e.message == "Quill already has that website, but a moderator has taken it off the list."
  })
}

test "a second store can't take a name that only differs in what nobody hears" with scenarios {
  play(() => {
    (admin, _) = (signed_in("admin"), listed_store("Quill Books"))
    name = each("Quill  Books", "Quill\u{a0}Books", "Quill Books\u{200b}", "Quill-Books.")
    copycat = Listing { name, website: "thief.example" }
    expect admin.send(Server.stores.add(copycat)) fails e
      and e.message == "Quill Books already has that name."
    expect joined("eve").send(Server.suggestions.suggest(copycat)) fails e
      and e.message == "Quill Books already has that name."
  })
}

test "a store's name has something to read aloud" with scenarios {
  play(() => {
    silent = Listing { name: each("\u{ad}", "\u{200e}", "\u{3164}", "."), website: "quill.example" }
    expect signed_in("admin").send(Server.stores.add(silent)) fails e
      and e.message == "Enter the store's name."
  })
}

test "a moderator whose screen is behind doesn't undo another's edit" with scenarios {
  play(() => {
    (admin, mo, quill) = (signed_in("admin"), invited("mo", :moderator).0, listed_store("Quill"))
    seen = mo.send(Server.stores.one(quill))
    _ = admin.send(Server.stores.update(quill, Edit.of(seen.listing, listing_for("Nib"))))
    expect mo.send(Server.stores.update(quill, Edit.of(seen.listing, listing_for("Ink")))) fails e
      and e.code == "changed_elsewhere"
    expect mo.send(Server.stores.set_listed(Seen.of(seen), false)) fails e
      and e.code == "changed_elsewhere"
  })
}

// ## Through the page

test "a moderator adds a store, edits it, takes it off and puts it back" with scenarios, test_tabs {
  play(() => {
    tab = invited("mo", each(Role.moderator, :admin)).0.open_tab("/")
    cells = css("tbody td:not(:last-child)")
    tab.click("Manage")
    tab.type("Store name", "Quill")
    tab.type("Website", "quill")
    tab.click("Add store")
    expect tab.is_visible("Enter a website, such as shop.example.") and tab.is_focused("Website")

    tab.type("Website", "https://Quill.example/home")
    tab.click("Add store")
    expect tab.texts(cells) == ["Quill", "quill.example", "A bit of everything", "On the list"]
    expect tab.value("Store name") == ""

    tab.click("Edit Quill")
    tab.type("Store name", "Nib")
    tab.click("Cancel")
    tab.click("Edit Quill")
    tab.type("What it sells", "Pets")
    tab.click("Save changes")
    tab.click("Take off Quill")
    expect tab.texts(cells) == ["Quill", "quill.example", "Pets", "Off the list"]
    expect tab.is_visible("Quill is off the list.")
    tab.click("Put back Quill")
    expect tab.is_visible("Quill is back on the list.") and tab.is_visible("On the list")
    tab.click(css("tbody a", text: "Quill"))
    expect tab.texts(css("h1")) == ["Quill"]
  })
}

test "the moderators' table keeps its headings on a phone" with scenarios, test_tabs {
  play(() => {
    _ = listed_store("Quill")
    office = signed_in("admin").open_tab("/manage")
    office.resize(each(320, 390, 767, 1_280), 800)
    expect office.texts(role(:columnheader)) == ["Store", "Address", "Sells", "Status", "Actions"]
    expect office.texts(role(:cell))[1] == "quill.example"
  })
}

test "a shopper isn't offered the moderators' screens, and can't open them"
    with scenarios, test_tabs {
  play(() => {
    tab = joined("ann").open_tab("/")
    expect not tab.is_visible("Manage")
    tab.visit(
      each("/manage", "/manage/reports", "/manage/stores/{listed_store("Quill")}", "/people")
    )
    expect tab.texts(css("h1")) == ["You don't have permission to do that."]
  })
}
