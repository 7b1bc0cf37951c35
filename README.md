# Can I Reach Checkout

This web app tells a blind shopper how far they can expect to get in an online store, before they fill a basket. Shoppers rate a store's search, product page, basket and payment as easy, awkward or impossible with their screen reader, and share their workarounds. The app then says in plain sentences where the first barrier lies for each reader's software, and lists the stores where they can probably finish alone.

Anyone can read it without an account. A shopper who joins can file reports, suggest stores, and follow a store to hear when its answer changes. Moderators keep the store list, and take down false reports.

## Try it
Start the server from this folder. The two settings give it a first admin, and it saves its data in data/.

    ADMIN_EMAIL=admin@example.com ADMIN_PASSWORD=a-long-password stet run

1. Open http://127.0.0.1:8080, choose "Sign in or join", and sign in with that address and password.
2. Choose "Manage". Type `Quill Books` as the store name and `quill.example` as the website, and press "Add store".
3. Choose "Quill Books" in the table of all stores, and then "Report on this store".
4. Pick NVDA as the screen reader that you used. Rate search as easy, the product page as awkward, the basket as easy and payment as impossible.
5. Type `Ring 555 0100` as the workaround for payment, and press "File report".

The store's page opens and says this, with the day's own date:

> **With NVDA, the first barrier is payment.** You can expect to get through search, the product page and the basket. The product page is awkward. Payment is impossible.
>
> **Workaround for payment, from you on January 9, 2027:** Ring 555 0100

Choose "Stores", and the list has Quill Books under "You'll meet a barrier". To try it as a shopper, sign out under "Account" and create an account. The server prints each email in its terminal, so your code to join will be there.

## What's proved and what's only tested
The proofs are about what the server works out, saves and sends to the page. They trust Stet to store the data and to say who is calling, and say nothing of a call that panics. The numbers are those of the rules in NOTES.md.

**These are proved:**
- On the store list, a store's page and Following, each step has the verdict of its latest report with that screen reader (1).
- A store is passable exactly when all four steps have a verdict and none is impossible. Its first barrier is the earliest impossible step, and a shopper is never expected to get through one that's impossible or untried (2 to 4).
- The workaround beside a barrier is that of the latest report that rated the step impossible and gave one (22).
- Nobody else can file or edit a shopper's report, or remove it unless they're a moderator who leaves a notice (5, 6). Taking down all of someone's reports leaves none of theirs, and changes nobody else's (14).
- Only a moderator can change the store list or answer a suggestion, and no store is ever deleted (9, 10).
- Following shows news whenever an answer differs from the one that's saved as last told (16). No news is picked for an email while the shopper is disabled or is saved as having email off, or within 24 hours of the saved time of their last (19).
- Nobody else can change a shopper's recorded screen reader or follows, though the job that emails them notes what it has sent. The twelve queries in src/privacy.stet don't reveal either to others, or reveal anyone's suggestions or take-down notices (11, 12, 17).
- The store list, a store's page and its reports give a visitor "a shopper" in place of each author.

**These are checked on every save,** which is refused if it breaks one. A new report comes after all the others, no two stores share a name or a website, and nobody goes over the limits on reports, suggestions and invitations.

**Take the rest as only tested.** That includes:
- the sentences, and everything else on the screen;
- whether an email goes, when, to which address and in what words;
- saving a report's words, which earlier workarounds are quoted, and which characters count as invisible;
- search, the order of lists, and which spellings of a store count as the same;
- accounts, roles and invitations, and who may take down all of someone's reports;
- the privacy of every other call;
- crashes, a failing disk or mail relay, and calls that arrive together.

## Known limits
Screens:
- Nobody has yet tried the app with a real screen reader, or on a real phone.
- Layout is tested in one font, which has Arial's widths. With one as wide as DejaVu Sans, some words don't fit at 320 pixels, or in Manage's table just above 768.
- Stet's pages are experimental, and `stet doc KNOWN.pages` lists their known bugs.

People:
- An expired invitation keeps its address from joining until it's deleted or sent again.
- "Make moderator" on an old People screen can demote an admin, and end their invitations.
- People announces few results, and is slow with thousands of accounts.
- An invitee doesn't choose their name, and nobody can change their own.
- Disabling or demoting someone leaves the roles that they gave to others. It also leaves any invitation from before the app saved senders, so look under People for those, and delete them or send them again.
- Anyone who had over 1,000 invitations waiting before that limit keeps them. With well over 100,000, some have to be deleted before that person can be disabled.

Stores and reports:
- A store's name may hold line breaks if it's sent without the page, and they reach emails.
- "$1 Shop" and "£1 Shop" count as one name.
- A suggestion whose website is already listed is said to be added under its own name.
- Any workaround with one visible character counts, so a newer "n/a" can take a real one's place beside a barrier.
- Taking down 40,000 reports at once with the longest reason is refused.
- The store list is sent whole. With 1,000 stores that each had a barrier and the longest remarks, it was 8.5 MB before compression.

News and email:
- A shopper who leaves before the page after their report comes gets no news of the answer that it made (16). The store's page and Following still give that answer.
- A silent relay gets only 48 emails an hour.
- Eight emails go at a time. A relay on the same machine had 20,000 in 45 seconds, but one that needed 1.5 seconds for each would take over an hour.

## Working on it
The server is in src/, the page in site/, and what both use in share/. NOTES.md has the rules, and AGENTS.md says how to add to the app.
- share/journey.stet and src/latest.stet decide the verdicts, share/sentences.stet puts them into words, and src/advice.stet picks the workarounds.
- src/state.stet has the data and each table's rules, and src/access.stet says who may see what.
- src/follows.stet has the calls for following, src/saved_follows.stet has what they save, and src/news.stet works out the news. Emailing it begins in src/news_mail_rounds.stet.
- The tests share src/helpers.tests and src/town.tests. src/model.tests compares the server with a plain list, over generated actions and crashes.

This runs all the proofs and tests, which need Node 22.15 or later:

    stet prove --thorough && stet test --thorough --scripts

The scripts in test/ check the layout and what a screen reader is given in Chromium, and are skipped if it's missing. They sample the widths from 320 to 1,280 pixels, and slow/every_width.sh checks for whole words at each pixel. `stet run --watch` rebuilds the app as you edit, and serves it on port 8081.

The page uses Stet's starter look, data_table, dialog, toasts and icons. data_table hides its headers from screen readers on a phone, so site/style.css puts them back. The page leaves out tabs, since a screen reader can't jump to a heading in a hidden panel, and combobox, since a plain select is enough for nine choices. Following uses cards in place of a data_table, since each follow is a few sentences under a heading.

## Putting it online
For a hosting service, run `stet release --verify --target x86_64-linux-gnu` and then `stet deploy docker`, which adds a Dockerfile and out/backup. Ship everything in out/, and give it these settings. `stet doc DEPLOY BACKUPS` has the rest.
- HOST=0.0.0.0 serves other machines, and PORT is 8080 by default. HOSTS lists the names that people call it by, separated by commas, such as notes.example.com or a router's nas.lan or nas.fritz.box. The server refuses any other, apart from an address or a local name such as localhost.
- STET_BEHIND_PROXY=https says that a proxy in front of it handles TLS. With no proxy, as on a local network, set it to `none`. Passwords and cookies then travel unencrypted.
- DATA is the folder that it saves in, which has to be on a disk that lasts. After the first start, set DATA_THERE=1, so that it won't start empty if that disk is missing. Back it up with `out/backup --from FOLDER --to NEW_FOLDER`, and never with cp.
- ADMIN_EMAIL and ADMIN_PASSWORD add an admin. Use an address that's yours, since its mail can reset the password. If no admin can sign in, a new address adds another.
- SMTP is the mail relay's HOST:PORT, and SMTP_LOGIN is user:password@HOST if it needs a login. MAIL_FROM is the sender's address, and SITE_URL is where a mail's links lead.
