# Can I Reach Checkout

Blind shoppers rate an online store's search, product page, basket and payment, and share their workarounds. The app tells each reader, in plain sentences, where the first barrier lies for their screen reader, and lists the stores where they can probably finish alone. Reading needs no account. NOTES.md has the rules and the open questions.

    ADMIN_EMAIL=you@example.com ADMIN_PASSWORD=a-long-password stet run --watch
    stet prove --thorough && stet test --thorough --scripts

Open http://127.0.0.1:8081, sign in as that admin, and add stores under Manage. Anyone can join, with a mailed code that `stet run` prints. Admins appoint moderators, and can demote or disable each other. The tests and `--watch` need Node 22.15 or later.

Start reading at share/journey.stet and src/latest.stet, which decide the verdicts. src/state.stet has the data and its rules, src/access.stet says who may see what, and site/src/ is the page.

## What's proved
- Each step's verdict comes from the saved report with the greatest id among those on that store, step and screen reader. That later reports get greater ids is Stet's promise, and is tested here.
- A store is passable exactly when all four steps have a verdict and none is impossible.
- The first barrier is the earliest impossible step, and the steps that one can expect to get through stop before any that's impossible or untried.
- No mutation files a report in someone else's name, or changes its author, store or date. Only its author edits it. Only its author removes it, or a moderator who leaves them a notice.
- Only a moderator changes the store list or answers a suggestion, and no store is deleted. Nobody changes another's screen reader.

## What's only tested
- Everything on the page, including the sentences, and that the queries pass the right store and screen reader to the proved code. So is `PerStep.at`, which picks out a step for both the code and its claims.
- That visitors can't tell who wrote a report, and that private rows stay private. The compiler checks that just two functions can look inside those.
- That no store is listed twice, the limit on suggestions, and screens that are out of date.

The tests check focus and labels in a simulated browser. **Nobody has yet tried the app with a real screen reader.**

## Stet's parts
It uses the starter's look, data_table, dialog, toasts and icons. It leaves out tabs, since a screen reader can't jump to a heading in a hidden panel, and combobox, since a plain select is enough for nine choices.

## Putting it online
Stet's pages are experimental, and `stet doc KNOWN.pages` lists their known bugs.

For a hosting service, run `stet release --verify --target x86_64-linux-gnu` and then `stet deploy docker`, which adds a Dockerfile and out/backup. Ship everything in out/, and give it these settings. `stet doc DEPLOY BACKUPS` has the rest.
- HOST=0.0.0.0 serves other machines, and PORT is 8080 by default. HOSTS lists the names that people call it by, separated by commas, such as notes.example.com or a router's nas.lan or nas.fritz.box. The server refuses any other, apart from an address or a local name such as localhost.
- STET_BEHIND_PROXY=https says that a proxy in front of it handles TLS. With no proxy, as on a local network, set it to `none`. Passwords and cookies then travel unencrypted.
- DATA is the folder that it saves in, which has to be on a disk that lasts. After the first start, set DATA_THERE=1, so that it won't start empty if that disk is missing. Back it up with `out/backup --from FOLDER --to NEW_FOLDER`, and never with cp.
- ADMIN_EMAIL and ADMIN_PASSWORD add an admin. Use an address that's yours, since its mail can reset the password. If no admin can sign in, a new address adds another.
- SMTP is the mail relay's HOST:PORT, and SMTP_LOGIN is user:password@HOST if it needs a login. MAIL_FROM is the sender's address, and SITE_URL is where a mail's links lead.
