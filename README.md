# Can I Reach Checkout

Blind shoppers rate an online store's search, product page, basket and payment, and share their workarounds. The app tells each reader, in plain sentences, where the first barrier lies for their screen reader and any way round it, and lists the stores where they can probably finish alone. Reading needs no account. A shopper can follow a store, and hear under Following or by email when its answer changes. NOTES.md has the rules and the open questions.

    ADMIN_EMAIL=you@example.com ADMIN_PASSWORD=a-long-password stet run --watch
    stet prove --thorough && stet test --thorough --scripts

Open http://127.0.0.1:8081, sign in as that admin, and add stores under Manage. Anyone can join, with a mailed code that `stet run` prints. Admins appoint moderators, and can demote or disable each other. The tests and `--watch` need Node 22.15 or later.

Disabling or demoting someone ends the invitations that they were the last to send, unless those have been accepted. **An invitation that was sent before the app saved senders stays,** so look under People for any, and delete it or send it again. Roles that the person gave to others stay too. Anyone who had over 1,000 waiting before that limit keeps them, and with well over 100,000, some have to be deleted before that person can be disabled.

**Any workaround with one visible character counts, even "n/a".** So if a newer report rates a step impossible and gives that, it takes a real workaround's place beside the barrier, until it's edited, deleted or taken down. Only spaces and invisible characters count as none.

**My own filing or edit counts as telling me its answer as soon as it's saved.** So if I close the tab, leave the form or lose the connection before the store's page comes, I haven't heard the answer that my report made, and I get no news or email of it. That page and Following still give it.

Start reading at share/journey.stet and src/latest.stet, which decide the verdicts. src/advice.stet picks the workarounds, and share/store_search.stet searches the store list. src/news.stet works out a follower's news, and src/news_mail_rounds.stet looks every ten minutes for any to email. src/state.stet has the data and its rules, src/access.stet says who may see what, and site/src/ is the page.

## What's proved
The proofs are about what the app works out, saves and sends to the page. **Putting that into sentences and onto the screen is only tested.** The proofs trust Stet to store the data and to say who is calling, and they say nothing of a call that panics. The numbers are those of NOTES.md's rules.

Verdicts, in share/journey.stet and src/latest.stet and guide.stet:
- The store list has each listed store once, and no other.
- That list and a store's page give the verdicts for the screen reader that I asked for, or else the one that I've recorded.
- Each step's verdict comes from the latest report on that step, at that store, with that screen reader (1). No workaround changes it (22). Here the latest is the one with the greatest id, and that a new report gets the greatest is checked as it runs.
- A store is passable exactly when all four steps have a verdict and none is impossible (2).
- The first barrier is the earliest impossible step (3). The steps that I can expect to get through stop before any that's impossible or untried (4).
- A store's verdicts are marked as old exactly when one comes from a report that's over 365 days old.
- A store's page compares just the other screen readers that have a verdict there, each with its own verdicts.

Workarounds, in src/latest.stet, advice.stet, guide.stet and follows.stet:
- Under each step, a store's page quotes the report that decides it. Any earlier workarounds come from older reports on the same store, step and screen reader. Each quotation has its report's saved words and dates.
- The workaround beside a first barrier is that of the latest report that rated the step impossible and gave one, for that store and screen reader. There's always one if any report gives one, however old (22). That holds on the store list, a store's page and Following. **Which characters are invisible, and so make no workaround, is only tested.**
- A store's page quotes that workaround under the step, with the same words, author and dates, and does the same under any later step that's impossible. That it comes last there, and only once, is only tested.
- There's none if the store has no barrier, or under Following if it's off the list.

Reports, in src/state.stet, reports.stet and takedowns.stet:
- Nobody else can file a report in my name (5), and a report keeps its author, store and date (7).
- Only I can edit my report, and it then has the time of that edit (5).
- Only I can remove it, unless a moderator does and leaves me a notice (6).
- An edit never changes which report decides a step, unless it adds my report to that step or takes it off, as by changing its screen reader (1).
- My report is accepted exactly when it rates a step, its store is listed (8), and fewer than 50 of mine are found from the last 24 hours. Those that are found really are mine and that recent, but finding them all is only tested.
- A new report is saved with the screen reader and verdicts that I sent. Saving its notes and workarounds, and saving what I sent in an edit, are only tested.
- Filing, editing, deleting or taking down a report changes no other report.
- Taking down all of my reports leaves none of mine and changes nobody else's. I get a notice of each with the reason, and the moderator gets the right count (14). That just those who may disable me can do it is only tested, for every pair of roles.
- The page asks before it deletes a report, and waits for a yes. That the question names the right report is only tested. This proof rests on Stet's experimental model of a page.

Stores and people, in src/state.stet:
- Only a moderator can change the store list or answer a suggestion (9). No store is ever deleted (10).
- A suggestion can't be changed while it waits.
- Nobody else can change the screen reader that I've recorded (11).
- Only a moderator can change who is saved as an invitation's sender, and they can't name anyone but themselves. That a sender's invitations end when they're disabled or demoted (13) is only tested.

Following, in share/store_answer.stet and src/saved_follows.stet, follows.stet and news.stet:
- Following lists each of my follows once, with the verdicts that the store's page has for that screen reader, and the answer that goes with them (18). That the list is never refused is only tested.
- A follow has news exactly when its answer differs from the one that's saved as what I was last told, and the news gives that old answer (16). If an unconfirmed email is saved as having given another, a difference from either is news.
- A new follow is accepted exactly when its store is listed and I have fewer than 100. Following again leaves a follow as it was, and stopping removes it.
- A new follow and "Got it" save the answer that the page sent. That it sends the one which it showed is only tested. "Got it" never brings back a follow that I've stopped, and none of these buttons touches my other follows.
- Filing or editing my own report counts as telling me that store's answer for the screen reader that the saved report names, if it changed that, and no other answer. Deleting one tells me nothing (16). That the form then goes to that screen reader's page is only tested.
- Nothing that someone else does alters my saved follows (17), so their reports, take-downs and changes to the list do no work on them (21). The job that emails me counts as me.

Email, in src/news_mail.stet and news_mail_ledger.stet. **Just these steps are proved. Whether an email goes, when, to which address and in what words is only tested.**
- No news is picked for me while I'm disabled, my saved choice of email is off, or it's under 24 hours since the saved time of my last (19). Saving that choice is only tested.
- Otherwise all of my news is picked, as it then stands. One kind is only tested: an answer that has changed back since an unconfirmed email.
- The last check before an email goes saves its time, and the step that follows a plain failure puts the earlier time back. Running those two at the right moments is only tested. That "Got it" and the other buttons leave that time alone isn't proved, and isn't fully tested.
- The code that sends an email never looks up what a store's page quotes (20).

Privacy, in src/privacy.stet, access.stet, guide.stet and history.stet:
- The twelve queries below give nothing away about anyone's suggestions, the answers to those or take-down notices, nor about other people's screen readers, follows or choice of email (11, 12, 17). None of those makes any difference to a reply or a refusal.
  - For stores, they are the list, and a store's page, entry and reports.
  - For me, they are my reports, one of my reports, the report form, my role and screen reader, my follows, my follows of one store, my count of news and my choice of email.
- For the rest, that's only tested: the replies to changes, the moderators' screens, and the lists of my own suggestions and notices. The helper that those two lists use is proved to give only my rows.
- A store's page, its reports and the workarounds on the store list give a visitor "a shopper" in place of every author.
- A store's reports have no author's email address beside them, even for a moderator.
- The helper that names an author says "you" of me alone, and begins anyone else's name with "someone called" once I've signed in. That each screen uses it is only tested.

The compiler also limits who may call the helpers that open a private row, read anyone's follows, give an email address or a bare name, or disable someone or set their role. src/main.stet lists those callers. New code could still read the accounts, the names or a report itself, and so put one on a screen or in an email.

## What's checked as it runs
A change that breaks one of these is refused, and nothing is saved.
- A new report's id is greater than every saved report's, which is what makes it the latest.
- A report that's filed or edited goes behind no other in the order of the moderators' list.
- No store takes another's name or website (10). Which spellings count as the same is only tested.
- Only a moderator sets someone else's name.
- One account has at most 50 reports from the last 24 hours, counted in the same way as above, and ten suggestions waiting.
- Nobody's waiting invitations rise above 1,000 (15).

## What's only tested
- The sentences, for all 256 sets of verdicts, and the rest of the page. Of 56 mistakes that were planted in the page before it had Following, its tests catch all, though most of those tests were written after seeing which got through.
- Which earlier workarounds are chosen, whose name is beside each, the verdict before the latest, the order of lists, that a report's notes and workarounds are saved, and that a fair correction, deletion or take-down is accepted. src/model.tests compares most of these with a plain list, over generated actions and crashes, and src/advice.tests compares the workarounds over long histories.
- Which stores a search finds. share/store_search.tests tries generated spellings and addresses, and each of Unicode's punctuation marks.
- That no route at all gives away an email address, a screen reader, a follow, a suggestion, its answer or the reason for a take-down, or tells a visitor who wrote a report. src/privacy.tests plays each in two worlds. It doesn't compare timing or mail.
- Which reports are in a store's, one's own and the moderators' lists of whole reports, and what those lists say of each, including whose email address is beside a report or a suggestion.
- That an invitation ends just when its last sender is disabled or demoted. src/invitations.tests compares that with a plain list, over generated actions and crashes.
- The order of Following, the count of news on the store list, and that nothing but the four ways in rule 16 tells a follower anything. src/model.tests compares those with its plain list too, apart from email.
- An email's words and timing, that it's dropped if it stops being wanted or true on its way to the relay, and that a crash or a failing relay neither loses news nor brings a second email within 24 hours (19, 20).
- That a failing disk leaves all of someone's reports taken down or none.
- Accounts and roles, and screens that are out of date.
- Calls that arrive together. The gate tries about a dozen orders of each race, and `stet test src/routes.tests --only "at once" --for 1m` tries thousands.

Speed was measured by hand (21). With 20,000 shoppers who each had 100 follows, a report on a store that they all followed was filed in under a millisecond. A relay on the same machine had all their emails in 45 seconds, and other saves took at most 11 ms meanwhile. Eight emails go at a time, so that many would take over an hour if the relay needed 1.5 seconds for each.

With 1,000 stores that each had a barrier, and a note and a workaround of 1,000 emoji, the store list took 140 ms and was 8.5 MB before compression. A store's page took 5 ms with 5,000 newer reports ahead of its workaround. Searching 1,000 stores in Chromium took under 20 ms a key, or about 55 ms if every name was of the greatest length and full of accents.

The tests check focus, labels and the skip link in a simulated browser. These scripts use Chromium, from 320 to 1,280 pixels wide, and are skipped if it's missing:
- test/tables.mjs reads what a screen reader is given for both tables.
- test/small_screens.mjs reads the lines of the buttons beside a heading, the picture's verdicts and the longest name. It also checks the size of those verdicts, that a screen reader skips the picture, and the order of the top of Account. That no other text is smaller was compared by hand.
- test/whole_words.mjs opens every screen, and its dialogs, with ordinary names and with the longest. It fails on a word that's split, cut short or run into another, and on scrolling sideways (23). It samples the widths, and slow/every_width.sh tries each pixel.

They see one font, which has Arial's widths. With one as wide as DejaVu Sans, some words still don't fit at 320 pixels, or in Manage's table just above 768. **Nobody has yet tried the app with a real screen reader, or on a real phone.**

## Stet's parts
It uses the starter's look, data_table, dialog, toasts and icons. data_table hides its headers from screen readers on a phone, so site/style.css puts them back, and it lets the cells wrap between words. It leaves out tabs, since a screen reader can't jump to a heading in a hidden panel, and combobox, since a plain select is enough for nine choices. Following is cards and not a data_table, since each follow is a few sentences under a heading that a screen reader can jump to.

## Putting it online
Stet's pages are experimental, and `stet doc KNOWN.pages` lists their known bugs.

For a hosting service, run `stet release --verify --target x86_64-linux-gnu` and then `stet deploy docker`, which adds a Dockerfile and out/backup. Ship everything in out/, and give it these settings. `stet doc DEPLOY BACKUPS` has the rest.
- HOST=0.0.0.0 serves other machines, and PORT is 8080 by default. HOSTS lists the names that people call it by, separated by commas, such as notes.example.com or a router's nas.lan or nas.fritz.box. The server refuses any other, apart from an address or a local name such as localhost.
- STET_BEHIND_PROXY=https says that a proxy in front of it handles TLS. With no proxy, as on a local network, set it to `none`. Passwords and cookies then travel unencrypted.
- DATA is the folder that it saves in, which has to be on a disk that lasts. After the first start, set DATA_THERE=1, so that it won't start empty if that disk is missing. Back it up with `out/backup --from FOLDER --to NEW_FOLDER`, and never with cp.
- ADMIN_EMAIL and ADMIN_PASSWORD add an admin. Use an address that's yours, since its mail can reset the password. If no admin can sign in, a new address adds another.
- SMTP is the mail relay's HOST:PORT, and SMTP_LOGIN is user:password@HOST if it needs a login. MAIL_FROM is the sender's address, and SITE_URL is where a mail's links lead.
