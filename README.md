# Can I Reach Checkout

Blind shoppers rate an online store's search, product page, basket and payment, and share their workarounds. The app tells each reader, in plain sentences, where the first barrier lies for their screen reader and any way round it, and lists the stores where they can probably finish alone. Reading needs no account. A shopper can follow a store, and hear under Following or by email when its answer changes. NOTES.md has the rules and the open questions.

    ADMIN_EMAIL=you@example.com ADMIN_PASSWORD=a-long-password stet run --watch
    stet prove --thorough && stet test --thorough --scripts

Open http://127.0.0.1:8081, sign in as that admin, and add stores under Manage. Anyone can join, with a mailed code that `stet run` prints. Admins appoint moderators, and can demote or disable each other. The tests and `--watch` need Node 22.15 or later.

Disabling or demoting someone ends the invitations that they were the last to send, unless those have been accepted. **An invitation that was sent before the app saved senders stays,** so look under People for any, and delete it or send it again. Roles that the person gave to others stay too. Anyone who had over 1,000 waiting before that limit keeps them, and with well over 100,000, some have to be deleted before that person can be disabled.

Start reading at share/journey.stet and src/latest.stet, which decide the verdicts. src/advice.stet picks the workarounds. src/news.stet works out a follower's news, and src/news_mail.stet looks every ten minutes for any to email. src/state.stet has the data and its rules, src/access.stet says who may see what, and site/src/ is the page.

## What's proved
The proofs take Stet's word for its store, and for who is calling. They're about calls that return, and say nothing of one that panics. The numbers are those of NOTES.md's rules.

Verdicts, in share/journey.stet and src/latest.stet, guide.stet and advice.stet:
- The store list has each listed store once, and no other. It and a store's page give that store's verdicts for the screen reader that was asked for, or else the one that the reader has recorded.
- Each step's verdict comes from the saved report with the greatest id among those on that store, step and screen reader (1), whatever its workaround says (23). A forecast is marked as old exactly when one of those reports is over 365 days old.
- The report that's quoted under a step is that same one, with its own words, date and time of last edit. Each earlier workaround is quoted in the same way, from an older report on the same store, step and screen reader.
- The workaround beside a first barrier, on the store list, a store's page and Following, is the first that the page quotes under that step from a report that rated it impossible, with that report's words and dates (22). There's none just when there's no barrier or the page quotes no such workaround, or under Following when the store is off the list. This stops short of the sentence that gives it.
- A store's page compares just the other screen readers that have a verdict there, each with its own verdicts.
- A store is passable exactly when all four steps have a verdict and none is impossible (2). The first barrier is the earliest impossible step (3), and the steps that one can expect to get through stop before any that's impossible or untried (4). These stop short of the sentences.

Changes, in src/state.stet for every mutation, and beside the mutations themselves:
- No mutation files a report in someone else's name, or changes its author, store or date. Only its author edits it, and it then has the time of that edit. Only its author removes it, or a moderator who leaves a notice that belongs to that author (5 to 7).
- An edit doesn't change which report decides a step, unless it adds that report to the step or takes it off, as by changing its screen reader (1).
- A signed-in shopper's report is accepted exactly when it rates a step, its store is listed and fewer than 50 of their reports are found from the last 24 hours. Those that are found really are theirs and that recent, but finding them all is only tested. It's saved with the screen reader and verdicts that were sent (8). Filing, correcting, deleting or taking down a report changes no other report.
- Taking down all of someone's reports leaves none of theirs and changes nobody else's. It gives them a notice of each with the reason, and returns how many went (14). It's accepted exactly when `access.may_manage` allows it. That this means whoever may disable them is only tested, for every pair of roles.
- Only a moderator changes who is saved as an invitation's sender, and can't name anyone but themselves. The compiler checks that only src/people.stet disables someone or sets their role, but that their invitations then end (13) is only tested.
- Only a moderator changes the store list or answers a suggestion (9), a suggestion can't be changed while it waits, and no store is deleted (10). Nobody changes another's screen reader (11).
- The page only sends a report's deletion after a yes to a confirmation. That the question names the right report is only tested. This rests on Stet's experimental model of a page.

Following, in share/store_answer.stet and src/following.stet, follows.stet, news.stet and news_mail.stet:
- Following lists each of one's follows once. Each has the verdicts that the store's page has for that screen reader, and the answer that goes with them (18). It has news, with the old answer, exactly when that differs from the saved one (16), unless an email is unconfirmed. Then it has news whenever it differs from either. These stop short of the sentences, and that the list is never refused is only tested.
- A new follow is accepted exactly when its store is listed and the shopper has fewer than 100. It and "Got it" save the answer that the page sent, and stopping removes the follow. None touches another follow, following again leaves the follow as it was, and "Got it" doesn't bring one back. That the page sends the answer which it showed is only tested.
- Filing, editing or deleting a report tells its author just the answers that it changed at that store.
- No change that's made for one person alters another's follows, so no report, take-down or change to the list writes anything for other followers (17, 21). The mail job acts for the shopper whom it's emailing.
- The news that's picked for an email is all of that shopper's, as it then stands. None is picked while they're disabled, have email off or are within 24 hours of the saved time of their last (19). The last check before an email goes saves that time, and the step that follows a plain failure puts the earlier one back. Sending it, running those two at the right moments, and saving that it was accepted are only tested.
- The compiler checks that the code which sends an email never looks up what a store's page quotes, though new code could still read a report itself (20).

Privacy, in src/privacy.stet, access.stet, guide.stet and history.stet:
- Suggestions, their answers, take-down notices and other people's screen readers, follows and choice of email make no difference to the replies or refusals of the twelve queries that src/privacy.stet lists (11, 12, 17). Those are the store list, a store's page, entry and reports, and one's own reports, report, report form, account, follows, follows of one store, count of news and choice of email. Mutations, the moderators' queries and the lists of one's own suggestions and notices aren't among them.
- `access.own_rows`, which those last two lists use, gives only the caller's own rows, though that it gives all of them is only tested. The compiler checks that just three functions can look inside a private row, and that only the mail job calls the one that reads anyone's follows.
- A store's page, its reports and the workarounds on the store list give a visitor "a shopper" in place of every author.
- A store's reports have no author's email address beside them, even for a moderator. The compiler checks that only the moderators' lists of all reports and of waiting suggestions call `access.email_of`, but new code could still read the accounts itself, as People does.
- `access.author_name` says "you" of the reader alone, and to a signed-in reader begins anyone else's name with "someone called". The compiler checks that `account.name_of` gives a bare name only to one's own account and the list of people, but new code could still read `db.names` itself.

## What's checked as it runs
A change that breaks one of these is refused, and nothing is saved.
- A new report's id is greater than every saved report's, which is what makes it the latest.
- A report that's filed or edited goes behind no other in the order of the moderators' list.
- No store takes another's name or website (10). Which spellings count as the same is only tested.
- Only a moderator sets someone else's name.
- One account has at most 50 reports from the last 24 hours, counted in the same way as above, and ten suggestions waiting.
- Nobody's waiting invitations rise above 1,000 (15).

## What's only tested
- The sentences, for all 256 sets of verdicts, and the rest of the page. Of 56 mistakes that were planted in the page before it had Following, its tests catch all, though most of those tests were written after seeing which got through.
- Which earlier workarounds are chosen, whose name is beside each, the verdict before the latest, the order of lists, that a report's notes are saved, and that a fair correction, deletion or take-down is accepted. src/model.tests compares most of these with a plain list, over generated actions and crashes.
- That no route at all gives away an email address, a screen reader, a follow, a suggestion, its answer or the reason for a take-down, or tells a visitor who wrote a report. src/privacy.tests plays each in two worlds. It doesn't compare timing or mail.
- Which reports are in a store's, one's own and the moderators' lists of whole reports, and what those lists say of each, including whose email address is beside a report or a suggestion.
- That an invitation ends just when its last sender is disabled or demoted. src/invitations.tests compares that with a plain list, over generated actions and crashes.
- The order of Following, the count of news on the store list, and that nothing but the four ways in rule 16 tells a follower anything. src/model.tests compares those with its plain list too, apart from email.
- An email's words and timing, that it's dropped if it stops being wanted or true on its way to the relay, and that a crash or a failing relay neither loses news nor brings a second email within 24 hours (19, 20).
- That a failing disk leaves all of someone's reports taken down or none.
- Accounts and roles, and screens that are out of date.
- Calls that arrive together. The gate tries about a dozen orders of each race, and `stet test src/routes.tests --only "at once" --for 1m` tries thousands.

Speed was measured by hand (21). With 20,000 shoppers who each had 100 follows, a report on a store that they all followed was filed in under a millisecond. A relay on the same machine had all their emails in 45 seconds, and other saves took at most 11 ms meanwhile. Eight emails go at a time, so that many would take over an hour if the relay needed 1.5 seconds for each.

With 1,000 stores that each had a barrier and twenty reports of the greatest length, the store list took 65 ms and was 4.5 MB before compression. With short reports and no workarounds it took 24 ms.

The tests check focus and labels in a simulated browser. **Nobody has yet tried the app with a real screen reader.**

## Stet's parts
It uses the starter's look, data_table, dialog, toasts and icons. It leaves out tabs, since a screen reader can't jump to a heading in a hidden panel, and combobox, since a plain select is enough for nine choices. Following is cards and not a data_table, since each follow is a few sentences under a heading that a screen reader can jump to.

## Putting it online
Stet's pages are experimental, and `stet doc KNOWN.pages` lists their known bugs.

For a hosting service, run `stet release --verify --target x86_64-linux-gnu` and then `stet deploy docker`, which adds a Dockerfile and out/backup. Ship everything in out/, and give it these settings. `stet doc DEPLOY BACKUPS` has the rest.
- HOST=0.0.0.0 serves other machines, and PORT is 8080 by default. HOSTS lists the names that people call it by, separated by commas, such as notes.example.com or a router's nas.lan or nas.fritz.box. The server refuses any other, apart from an address or a local name such as localhost.
- STET_BEHIND_PROXY=https says that a proxy in front of it handles TLS. With no proxy, as on a local network, set it to `none`. Passwords and cookies then travel unencrypted.
- DATA is the folder that it saves in, which has to be on a disk that lasts. After the first start, set DATA_THERE=1, so that it won't start empty if that disk is missing. Back it up with `out/backup --from FOLDER --to NEW_FOLDER`, and never with cp.
- ADMIN_EMAIL and ADMIN_PASSWORD add an admin. Use an address that's yours, since its mail can reset the password. If no admin can sign in, a new address adds another.
- SMTP is the mail relay's HOST:PORT, and SMTP_LOGIN is user:password@HOST if it needs a login. MAIL_FROM is the sender's address, and SITE_URL is where a mail's links lead.
