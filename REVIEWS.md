# Reviews

## 9 January 2027, of e287cfe
**I found no bug.** I tried these, on the built server, in Chromium and in scenes:
- **Workarounds and reports:** markup, line breaks, blank text and 1,000 emoji; take-downs; an edit to another screen reader; two tabs editing one report; a stale deletion; double presses; drafts; Back; another time zone; a phone's width; and being disabled in mid-report.
- **Strangers and odd input:** a visitor and a shopper on the moderators' calls, bad addresses and cursors, Back after signing out, odd store names and websites, and suggestions that clash.
- **Email:** a relay that accepts, refuses, hangs up or talks nonsense after the last line, or answers 90 seconds late; a shutdown or a kill while it has the email; a three-hour outage; 100 refused addresses ahead of a good one; and "Got it", following again and filing within the 24 hours.
- **Size and storage:** 1,000 stores with full-length reports, 120 follows sent at once, 20,000 accounts, 18,250 reports taken down at once, restarts, a second server on the same data, and data that's cut short or reached through a link.

### For the owner to decide
Each of these is allowed or admitted by NOTES.md or README.md, or is small, but could hurt someone. The worst is first.
1. **A working phone number can vanish from beside its barrier.** Bo rates payment impossible, with "Ring 555 0100". It's gone after twenty more reports that only agree, or after three awkward ones with workarounds and then an impossible one without. One account can file all of those. A newer "n/a", or a lone zero-width space, also takes its place. Should the newest real workaround for a barrier always stay?
2. **An email names the barrier without its workaround,** though the ticket asks for that in "my news". This is the open question in NOTES.md.
3. **Deleting my report counts as telling me an answer that I never heard.** Ann follows a store that's passable only by her report, and deletes that under My reports. Payment is now a barrier, but the screen doesn't say so, and she has no news (rule 16).
4. **An expired invitation keeps its address from joining.** Eight days after being invited, Di can't create an account, and is told to ask to be invited again. The site gives a visitor no way to ask.
5. **A relay that takes emails and stays silent gets only 48 an hour.** The last of 100 followers waited over two hours, where NOTES.md says one.
6. **People is slow on a large site.** With 20,000 accounts it took 8 seconds to open, and 6 to show a Disable. With 5,000 it opened in 2.
7. **"$1 Shop" is refused because "£1 Shop already has that name",** though they sound different. And adding a suggestion called "Other", whose website is already listed as "Paws", says "Other is on the list", though no store has that name.

### What's called proved
I made these seven slips together in a copy, and all 133 claims were still proved. The program has none of them.
- No earlier workaround is ever quoted.
- A report's note is saved as its workaround.
- An email leaves out an answer that has changed back since an unconfirmed one. README.md had called it proved that all news is picked.
- A shopper with just one piece of news is never emailed.
- Every email goes to the wrong address.
- Turning email off does nothing.
- "Got it" clears the 24 hours' wait. Made alone, this one also passed `stet test`, so it needs a test.
