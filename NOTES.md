# Notes

## Open questions
None.

## Rules that always hold
Who may see and do what:
- A **visitor** can read every store, verdict and report, but never who wrote a report. They can change nothing.
- A **shopper** also sees authors' names, records their screen reader, files reports, corrects and deletes their own, suggests stores, and follows them.
- A **moderator** is a shopper who also keeps the store list, answers suggestions, takes reports down, invites and disables shoppers, and can take down all of a shopper's reports at once.
- An **admin** is a moderator who also gives out roles.

Verdicts:
1. Each step takes its verdict from the latest report on that step, at that store, with my screen reader. The latest is the last that was filed, and an edit never changes which of two reports is the later. Reports with other software never count.
2. A store is called passable only when all four steps have such a report and none is impossible. Every such store is called passable.
3. The first barrier that I'm told of is the earliest impossible step. Only an impossible step is a barrier, and it's one even if it has a workaround.
4. I'm never told that I can get through a step that's impossible, or that nobody has tried.

Reports:

5. Nobody can file a report in my name, and nobody but me can edit it.
6. Only I can delete my report, unless a moderator takes it down and tells me why. A moderator can never reword it.
7. A report keeps its author, its store and its date, and can't be backdated.
8. A report rates at least one step, and is filed on a store that's on the list.

Stores:

9. Only a moderator can change the store list, or answer a suggestion.
10. A store is never deleted, so its reports are never lost. No two stores share a name or a website.

Privacy:

11. Only I can see or change the screen reader that's recorded for me. A report shows the one that it was made with.
12. Only I and the moderators can see my suggestions, my email address, or why my report was taken down.

Undoing a bad actor's work:

13. An invitation that hasn't been accepted ends, just as if it had been withdrawn, when whoever sent it last is disabled or given a lower role. Enabling or promoting them doesn't bring it back. One from before senders were saved has none, and stays.
14. Only someone who may disable me can take down all of my reports at once. That leaves none of mine, even on stores that are off the list, and changes nobody else's. If any can't go, none does.
15. Nobody can send a new invitation while they have 1,000 waiting, so that ending them all never stands in the way of disabling that person.

Following:

16. A follow has news exactly when its answer differs from the one that I was last told. An answer is passable, too early to say, first barrier at a named step, or off the list. I'm told:
    - the answer that the page showed, when I begin following;
    - the answer beside "Got it", when I press that, even if there's a newer one;
    - the new answer, when my own filing or edit changes it, but only for the screen reader that the saved report names. My deletion tells me nothing;
    - the answer in an email, when the mail relay accepts that.
17. Nobody else, not even a moderator, can see or change what I follow.
18. The new answer in any news or email is what the store's page said at that moment, for that screen reader.
19. No email of news goes while I'm disabled or have it turned off, or within 24 hours of the last. One that the relay took but never confirmed counts, and so does one whose fate a crash has hidden. Their news may be repeated, but is never lost.
20. Such an email never has a report's words or author, and its subject names no store or screen reader.
21. However many follow a store, no report, take-down or change to the list is refused or kept waiting because of them.

Workarounds:

22. While a store has a barrier, it has a workaround beside it whenever any report there rates that step impossible with my screen reader and gives one. It's that of the latest such report, however many have come since, and the store's page quotes it word for word under that step.
23. No workaround changes a verdict or an answer, so a new or changed one is never news.

Reports and news:

24. Nothing that I do to a report counts as telling me any answer but the one on the page that the form goes to next. My filing or edit counts as soon as it's saved, even if I close the tab, leave the form or lose the connection before that page comes.

The screen:

25. At every width from 320 pixels, the app's own words and an ordinary store name stay whole, and don't run into each other. So I can read each button and each verdict. Typed text is only split where one word is too long for a line, nothing is cut short or made smaller to fit, and nothing scrolls sideways.
26. Making room for words never changes what a screen reader is given, or its order.

## Other rules
- The list of screen readers is fixed, and has no "other", which would pool software that behaves differently. VoiceOver on a Mac and on an iPhone count as two.
- A report starts with its author's screen reader, but can name another. Changing the recorded one leaves earlier reports alone.
- A step that a report didn't try keeps its verdict from an earlier report. Anything typed under such a step isn't saved.
- A verdict never expires. The reader is warned when its report was filed over a year ago.
- Under a step's latest report are up to three earlier workarounds, newest first. They come from the twenty latest reports on that step, at that store, with that screen reader. Under any impossible step, the latest workaround from a report that rated it impossible is quoted too, however old. If it isn't there already it comes last, as a fourth if need be.
- A workaround of only spaces and invisible characters counts as none, wherever a report is shown and whenever it was saved. Control characters and the blank braille cell are invisible too.
- The store list, the top of a store's page and Following give one workaround straight after the sentences that name the first barrier. It's given in full, with the page's words for who gave it and when. An email gives none.
- Following gives no workaround for a store that's off the list. That store's own page still names its first barrier, and so gives the workaround.
- The moderators' list of all reports goes by when each was last filed or edited, newest first. A save that changes nothing doesn't move it. The other lists of reports go by filing.
- Wherever a store's page quotes an edited report, it gives the day of the last edit as well as the day of filing.
- When a report is deleted or taken down, the one before it decides again. A disabled shopper's reports still count.
- Taking down all of someone's reports is offered under People, if they have any, whether or not they're disabled, and doesn't disable them. The moderator is told whose they are and how many, gives one reason and confirms. Those that the person has at that moment go, even one that was filed while the question was open, and the moderator is told how many went. The author gets a notice for each.
- A reader's own reports are by "you", and anyone else's by "someone called" their name, so that no name can sound like "you" or "a moderator".
- Shoppers may share a name. To tell them apart, moderators get the email address with each report in their list of all reports, with each waiting suggestion, and under People. No other screen has it.
- A button names its report by screen reader, store, and time to the minute, and its suggestion by website and shopper. In the moderators' lists, one that names a shopper gives their email address too.
- A store that's off the list is in none of a shopper's lists but Following, and takes no new reports or follows. Its page can still be read, and its reports corrected.
- A store's name needs something to read aloud. Case, spacing, invisible characters and punctuation other than &, + and @ make no difference to whether it's taken. Look-alike letters and names that only sound alike are left to the moderator.
- A website is saved as its host name alone, and "www." makes no difference to whether it's taken. A host with letters outside ASCII has to be typed in its "xn--" form.
- A search of the shoppers' store list finds a store if each word is in its name, website or category, ignoring case and accents, or is an address on its website, with or without "https://", "www." or a path. Whatever makes no difference to whether a name is taken makes none to finding it by all or part of that name. A search of only punctuation, even &, + or @, finds just the stores that have it as typed.
- A shopper can have 50 reports from the last 24 hours, and ten suggestions waiting. Reports that have gone don't count. Nor do corrections, which have no limit of their own.
- Sending one's own waiting invitation again doesn't add to one's 1,000, but sending someone else's does. One whose link has expired waits until it's deleted.
- A follow is of one store with one screen reader, and a shopper can have 100, counting those that are off the list. Following again changes nothing, and nor does recording another screen reader.
- Following lists those with news first, and then goes by the names of the store and the screen reader. The store list says how many have news.
- Following and its emails warn of a verdict that's over a year old, as a store's page does. That alone is no news.
- A moderator gets news of their own take-downs and changes to the list, like anyone else.
- Email is off until it's turned on under Following. One email then gives all of a shopper's news as it stands, within an hour of there being any or of the 24 hours ending. Turning it off and on doesn't shorten those, and it can't be turned on while the site can't send mail. One that plainly fails doesn't count, and is tried again within the hour for as long as there's news.
- If a crash or a silent relay hides whether an email was accepted, its follows have news until the shopper is next told, even if the answer has changed back. The 24 hours run from when its last line was about to go to the relay, and then the news goes again as it stands.
- A screen doesn't change while it's being read, since that would lose a screen reader's place. It catches up at the next link or save, or on coming back to its tab.
- "Skip to the content" moves the focus and the view to the content, and changes nothing else, not even the address. Like a button, it needs the page's script to have come.
- At every width from 320 pixels, a store's comparison and the table under Manage give a screen reader their column headings, and fit the screen. Up to 768 pixels their rows are drawn as cards.
- A button goes below its heading unless all of its label fits beside it. Where "Impossible" doesn't fit four times across a card, the picture of the steps runs down it.
- Above 768 pixels, a line in the table under Manage is as long as its column. A name or an address can take at least a fifth of the table before it's split.
