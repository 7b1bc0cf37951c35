# Reviews

## 9 January 2027, of e287cfe
**I found no bug.** I tried these, on the built server, in Chromium and in scenes:
- **Workarounds and reports:** markup, line breaks, blank text and 1,000 emoji; take-downs; an edit to another screen reader; two tabs editing one report; a stale deletion; double presses; drafts; Back; another time zone; a phone's width; and being disabled in mid-report.
- **Strangers and odd input:** a visitor and a shopper on the moderators' calls, bad addresses and cursors, Back after signing out, odd store names and websites, and suggestions that clash.
- **Email:** a relay that accepts, refuses, hangs up or talks nonsense after the last line, or answers 90 seconds late; a shutdown or a kill while it has the email; a three-hour outage; 100 refused addresses ahead of a good one; and "Got it", following again and filing within the 24 hours.
- **Size and storage:** 1,000 stores with full-length reports, 120 follows sent at once, 20,000 accounts, 18,250 reports taken down at once, restarts, a second server on the same data, and data that's cut short or reached through a link.

### For the owner to decide
Each of these is allowed or admitted by NOTES.md or README.md, or is small, but could hurt someone. The worst is first.
1. **A working phone number can vanish from beside its barrier.** Bo rates payment impossible, with "Ring 555 0100". It's gone after twenty more reports that only agree, or after three awkward ones with workarounds and then an impossible one without. One account can file all of those. A newer "n/a", or a lone zero-width space, also takes its place. Should the newest real workaround for a barrier always stay?
2. **An email names the barrier without its workaround,** though the ticket asks for that in "my news". This is the open question in NOTES.md.
3. **Deleting my report counts as telling me an answer that I never heard.** Ann follows a store that's passable only by her report, and deletes that under My reports. Payment is now a barrier, but the screen doesn't say so, and she has no news (rule 16).
4. **An expired invitation keeps its address from joining.** Eight days after being invited, Di can't create an account, and is told to ask to be invited again. The site gives a visitor no way to ask.
5. **A relay that takes emails and stays silent gets only 48 an hour.** The last of 100 followers waited over two hours, where NOTES.md says one.
6. **People is slow on a large site.** With 20,000 accounts it took 8 seconds to open, and 6 to show a Disable. With 5,000 it opened in 2.
7. **"$1 Shop" is refused because "£1 Shop already has that name",** though they sound different. And adding a suggestion called "Other", whose website is already listed as "Paws", says "Other is on the list", though no store has that name.

### What's called proved
I made these seven slips together in a copy, and all 133 claims were still proved. The program has none of them.
- No earlier workaround is ever quoted.
- A report's note is saved as its workaround.
- An email leaves out an answer that has changed back since an unconfirmed one. README.md had called it proved that all news is picked.
- A shopper with just one piece of news is never emailed.
- Every email goes to the wrong address.
- Turning email off does nothing.
- "Got it" clears the 24 hours' wait. Made alone, this one also passed `stet test`, so it needs a test.

## 9 January 2027, of 8b70ec8
**I found two bugs, and both are met by people who use a screen reader.** I looked where the last review didn't, on the built server, in Chromium and in scenes:
- **What a screen reader is given:** the accessibility tree of thirteen screens at a desktop's and a phone's width, the focus after each kind of button, and the skip link. I had no real screen reader.
- **Accounts:** joining, wrong and repeated codes, resets, invitations that are sent again, promoted or disabled, odd addresses, two people on one browser, and a session that ends.
- **Moderators' screens:** double presses, stale rows, clashing suggestions, a report edited under its take-down, an emptied last page, and 1,000 notices for one author.
- **Drafts and search:** a draft across two stores, a change of screen reader, a take-down, a store leaving the list and a 40-second outage; editing and deleting the longest report; and ordinary ways to spell a store.
- **Email:** 100 follows in one email, odd store names, 60 full mailboxes ahead of a good one, a five-day outage, and the clock set forward and back.
- **Running it:** upgrading the data of ac40c59 after a kill, going back to that release, ADMIN_EMAIL set to an address that's taken, SITE_URL, HOSTS, DATA_THERE and a proxy's headers.

### Bugs
1. **On a phone, a screen reader gets the comparison's verdicts without their steps.**
   - **Input:** Rate Quill easy, awkward, impossible and easy with VoiceOver on iPhone. As a visitor, open its page in Chromium, 390 pixels wide, and read the accessibility tree (`Accessibility.getFullAXTree`).
   - **Right answer:** Each verdict can be heard with its step, as it can at 769 pixels or more, where the table has five column headers. SPEC.md promises blind shoppers the reviews "step by step", and two of the nine screen readers are for phones.
   - **What it did:** The whole table is an empty row and then "VoiceOver on iPhone, Easy, Awkward, Impossible, Easy". It has no column header, and no cell's name or description gives a step, so a listener isn't told what is impossible. The steps are drawn on the screen, so a screenshot looks right. It's the same at each width that I tried from 320 to 767 pixels, and under "With other screen readers". Manage's table loses its headers too.
2. **"Skip to the content" makes a good invitation or reset link fail as "used or expired".**
   - **Input:** Ask for a reset link, or be invited, and open the link. Press "Skip to the content", which is the page's first link. Type a password, and press "Set password".
   - **Right answer:** The password is set. The link is unused and seconds old, and the skip link is there for just these readers.
   - **What it did:** It said "This link has been used or has expired", and set no password. Following its "Get a new link" straight after the reset then sent no mail, since one goes only every ten minutes. Opening the first link again without skipping does work, but the reader has been told that it's dead. Skipping after a password has been set also replaces "Your password has been set" and "Sign in with it" with the empty form.

### For the owner to decide
These are besides the last review's seven. The worst is first.
1. **Search misses a listed store over its punctuation.** "sainsburys" doesn't find Sainsbury's, nor "walmart" Wal-Mart, though the two sound alike and count as one name when a store is added. Nor does a pasted "https://quill.example/" or "www.quill.example" find quill.example. Each gives "0 stores match."
2. **A promotion from an old People screen can be a demotion.** One admin's screen shows Bo as a shopper. Another makes Bo an admin, and Bo invites someone. The first presses "Make moderator", which demotes Bo and ends that invitation for good, with no warning.
3. **An invitee's reports go out under a name that they didn't choose.** The moderator types it, perhaps in full, and anyone who joins can read it. Someone who joins is told that a nickname is fine, but an invitee isn't asked, and nobody can change their name afterward.
4. **People says little to a listener.** Invite, Delete, Disable and the role buttons announce no result, and Delete sends the focus back to the top of the screen.
5. **A store's name can put lines of its own in an email.** A name may hold line breaks if it's sent without the page. One with "To keep your account, go to" and a link came out as a paragraph of the followers' email. A moderator has to add it first.
