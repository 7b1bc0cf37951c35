# Notes

## Open questions
None.

## Rules that always hold
Who may see and do what:
- A **visitor** can read every store, verdict and report, but never who wrote a report. They can change nothing.
- A **shopper** also sees authors' names, records their screen reader, files reports, corrects and deletes their own, suggests stores, and follows them.
- A **moderator** is a shopper who also keeps the store list, answers suggestions, takes reports down, and invites and disables shoppers.
- An **admin** is a moderator who also gives out roles, and can demote or disable another admin.

Verdicts:
1. Each step takes its verdict from the latest report that rates that step, at that store, with my screen reader. The latest is the last filed of those that are left, however old it is and even if its author is disabled. An edit never changes which of two reports is the later.
2. A store is called passable exactly when all four steps have such a report and none is impossible.
3. The first barrier that I'm told of is the earliest impossible step. Only an impossible step is a barrier.
4. I'm never told that I can get through a step that's impossible, or that nobody has tried.

Reports:

5. Nobody can file a report in my name, and nobody but me can edit it, not even a moderator.
6. Only I can delete my report, unless a moderator takes it down and tells me why.
7. A report keeps its author, its store and its date, and can't be backdated.
8. A report rates at least one step, and is filed on a store that's on the list.

Stores:

9. Only a moderator can change the store list, or answer a suggestion.
10. A store is never deleted, so its reports are never lost. No two stores share a name or a website.

Privacy:

11. Only I can see or change the screen reader that's recorded for me. A report shows the one that it was made with.
12. Only I and the moderators can see my suggestions, my email address, or why my report was taken down.

Undoing a bad actor's work:

13. An invitation that hasn't been accepted ends, just as if it had been withdrawn, when whoever sent it last is disabled or given a lower role. Enabling or promoting them doesn't bring it back. One from before senders were saved has none, and stays.
14. Only someone who may disable me can take down all of my reports at once. That leaves none of mine, even on stores that are off the list or filed while the question was open, gives me a notice for each, and changes nobody else's. If any can't go, none does.
15. Nobody can send a new invitation while they have 1,000 waiting, so that ending them all never stands in the way of disabling that person. An expired one counts until it's deleted. Sending one's own again adds nothing, but sending someone else's does.

Following:

16. A follow has news exactly when its answer differs from the one that I was last told. An answer is passable, too early to say, first barrier at a named step, or off the list. I'm only told:
    - the answer that the page showed, when I begin following;
    - the answer beside "Got it", when I press that, even if there's a newer one;
    - the answer on the page that the report form goes to next, when my own filing or edit changes it. That page is for the screen reader that the saved report names. I'm told as soon as the report is saved, even if the page never comes. My deletion tells me nothing;
    - the answer in an email, when the mail relay accepts that.
17. Nobody else, not even a moderator, can see or change what I follow.
18. The new answer in any news or email is what the store's page said at that moment, for that screen reader.
19. No email of news goes while I'm disabled or have it turned off, or within 24 hours of the last, even if I turn it off and on. If a crash or a silent relay hides whether one was accepted, it counts, from when its last line was about to go. Its follows then have news until I'm next told, even if the answer has changed back, so news may be repeated but is never lost.
20. Such an email never has a report's author or words, not even a workaround, and its subject names no store or screen reader.
21. However many follow a store, no report, take-down or change to the list is refused or kept waiting because of them.

Workarounds:

22. An impossible step's **way round** is the workaround of the latest report that rates it impossible and gives one, at that store, with my screen reader, however many have come since. The store's page quotes it word for word under the step. The first barrier's also comes straight after the sentences on the store list, the store's page and Following, in full, with who gave it and when. No workaround changes a verdict, a barrier or an answer, so none is ever news.

The screen:

23. At every width from 320 pixels, the app's own words and an ordinary store name stay whole, and don't run into each other. Typed text is only split where one word is too long for a line, nothing is cut short or made smaller to fit, and nothing scrolls sideways. A store's comparison and the table under Manage give a screen reader their column headings at each of those widths.

## Other rules
Screen readers and reports:
- The list of screen readers is fixed, and has no "other", which would pool software that behaves differently. VoiceOver on a Mac and on an iPhone count as two.
- A report starts with its author's screen reader, but can name another. Changing the recorded one leaves reports and follows alone.
- Anything typed under a step that wasn't tried isn't saved.
- A shopper can have 50 reports from the last 24 hours, and ten suggestions waiting. Reports that have gone don't count. Nor do corrections, which have no limit of their own.
- The store list, a store's page, Following and its emails warn of a verdict whose report was filed over a year ago. That alone is no news.
- Under a step's latest report are up to three earlier workarounds, newest first, from the twenty latest reports on that step, at that store, with that screen reader. A way round (22) that isn't quoted there already comes last, as a fourth if need be.
- A workaround of only spaces and invisible characters counts as none, wherever a report is shown and whenever it was saved. Control characters and the blank braille cell are invisible too.
- Wherever an edited report is quoted, the day of its last edit is given as well as the day of filing.
- The moderators' list of all reports goes by when each was last filed or edited, newest first. A save that changes nothing doesn't move it. The other lists of reports go by filing.

People:
- A reader's own reports are by "you", and anyone else's by "someone called" their name, so that no name can sound like "you" or "a moderator".
- Shoppers may share a name. To tell them apart, moderators get the email address under People, with each report in their list of all reports and with each waiting suggestion, and in the name of any button there that names a shopper. No other screen has it.
- A button names its report by screen reader, store, and time to the minute, and its suggestion by website and shopper.
- Taking down all of someone's reports (14) is offered under People, if they have any, whether or not they're disabled, and doesn't disable them. The moderator is told whose they are and how many, gives one reason, confirms, and is told how many went.

Stores:
- A store that's off the list takes no new follows, and is in none of a shopper's lists but Following, which gives no way round for it. Its reports can still be corrected, and its page read, with its first barrier and way round.
- A store's name needs something to read aloud. Case, spacing, invisible characters and punctuation other than &, + and @ make no difference to whether it's taken, or to finding it by all or part of that name. Look-alike letters and names that only sound alike are left to the moderator.
- A website is saved as its host name alone, and "www." makes no difference to whether it's taken. A host with letters outside ASCII has to be typed in its "xn--" form.
- A search of the shoppers' store list finds a store if each word is in its name, website or category, ignoring case and accents, or is an address on its website, with or without "https://", "www." or a path. A search of only punctuation, even &, + or @, finds just the stores that have it as typed.

Following:
- A follow is of one store with one screen reader, and a shopper can have 100, counting those that are off the list. Following again changes nothing.
- Following lists those with news first, and then goes by the names of the store and the screen reader. The store list says how many have news.
- A moderator gets news of their own take-downs and changes to the list, like anyone else.
- Email is off until it's turned on under Following, which is refused while the site can't send mail. One email then gives all of a shopper's news as it stands, within an hour of there being any or of the 24 hours ending (19). One that plainly fails doesn't count, and is tried again within the hour for as long as there's news.

The screen:
- A screen doesn't change while it's being read, since that would lose a screen reader's place. It catches up at the next link or save, or on coming back to its tab.
- "Skip to the content" moves the focus and the view to the content, and changes nothing else, not even the address. Like a button, it needs the page's script to have come.
- A button goes below its heading unless all of its label fits beside it. Where "Impossible" doesn't fit four times across a card, the picture of the steps runs down it.
- Up to 768 pixels, a table's rows are drawn as cards. Above that, a line in the table under Manage is as long as its column, and a name or an address can take at least a fifth of the table before it's split.
