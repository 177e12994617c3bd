# Reviews

Each review is as it was written. Since then, the first review's three bugs have been fixed, and so have the second's dropped mail and a disabled coordinator's invitations. The question about a different chair is settled in NOTES.md. The second review's two bugs about towns are still open.

## 2027-01-09, a second review, of 0484d61

I looked where the review below didn't, and found three more bugs, the last two of them small. None is in the vote. The code hasn't changed since that review, so its bugs and gaps still stand.

### What I tried
- **Running it:** an upgrade from the first saved types with a problem at each stage, going back to that release, two servers on one folder, a damaged log, a missing disk, and odd values of ADMIN_EMAIL and SITE_URL. None lost data. I couldn't try `out/backup` or `stet deploy docker`, whose tools weren't installed.
- **Mail:** a relay with a sending limit, a full mailbox, and outages of two days and of over three.
- **Accounts:** joining in Chromium with odd codes, a short or an Arabic password, and an address that's taken or invited. I also tried invitations that cross a change of role, a disabling or "Forgot your password?", and stored typing after signing out.
- **The page:** where a second tap lands once the screen has changed, Enter held down, an unsent verdict that crosses a new remedy by Back or a reload, a post whose replies are all lost, a tab left open for eight simulated days, and Follow up's filters.
- **Size, in Chromium at a quarter of its speed:** 200 riders, 1,060 problems and 1,600 rows of Follow up. No screen took over 4 s to open, and no search over 0.6 s.

### Bugs, worst first

**1. A rider's mail is dropped for good when the relay's trouble is only temporary.** Hadi backs Sand, and Musa offers its remedy. The relay answers Hadi's address with `550 You have reached your daily sending limit`, and takes mail again three seconds later.
- Right: he's mailed once the relay takes mail again. NOTES.md says that "everyone on a remedy's list is mailed", and gives no time after which held-up mail is dropped.
- Seen, on the built server: it gives up after one try, and a restart doesn't send it. Only the log says so. Follow up shows "Verdict missing", as it does for a rider who was told. The same happens with `552 5.2.2 Mailbox full`. A limit that's worded with the code 5.4.5 or 5.7.1 is kept for another try.
- A long outage does it to the whole list. In a scene with `set_peer("smtp", :down)` for 80 hours from the offer, none of three backers was mailed in the next two days, though the remedy was still on trial. A reminder that fell due in such an outage was lost too. After an outage of 48 hours, all were sent.

**2. Follow up's Town filter splits one town into several.** Amal saves `Irbid` as her town, and Bilal saves `Irbid ` with a space after it, as a phone's keyboard often adds. A remedy is offered to them, and Musa opens the Town filter to plan a visit.
- Right: there's one Irbid, which shows both riders, as a search for it does.
- Seen: there are two choices that both read "Irbid", each with one rider. Either one leaves the other rider out. `irbid` is a third choice, and `إربد` and `اربد` are apart too, though the search takes those as the same.

**3. One long town pushes every "Fitted" button out of sight.** Zaid saves `Amman, Jabal Al Hussein, behind the health center, next to the big mosque`, which is 73 of the 100 characters allowed. He's in Follow up with seven others, and Musa opens it in a window that's 1,280 or 1,920 pixels wide.
- Right: the town wraps, as a title does, and each row's button and mark stay in view.
- Seen: the table seems to end at Town. Offered and Fitting are hidden for every row until it's scrolled sideways, and the first screenful has no sign of that.

### For the owner to decide
- **A disabled coordinator's invitations still work.** Rana invites a second address of her own as a coordinator, and the first coordinator then disables her. She opens the link, is a coordinator again, and disables him. The invitation is listed in People, but nothing says who sent it, and disabling her doesn't mention it.
- **No pause follows deleting a problem.** On a screen of 390 by 800, with Bilal's Sand first in the queue, Amal taps "Delete it" on a problem of her own. A second tap in the same place 600 ms later backs Sand, in either language. One after 300 ms does nothing.
- **A rider may never hear of a remedy that others solve.** Amal, Bilal and Dana back Sand, and the relay is down when its remedy is offered. Amal and Bilal solve it before the relay is back. Dana's mail is then never sent, though she has an open request and the workshop sees her phone. NOTES.md names only a verdict of her own as stopping that mail.
- **A rider with a different chair can still be mailed about the old one.** Eid asks for Sand's remedy, and closes his request with "It failed". He later confirms a different chair, which doesn't list a closed request. When the remedy fails, he's mailed that he can back Sand.
- **Follow up finds a phone number only with its own spaces.** A search for a caller's `0795550101` doesn't find `079 555 0101`.

## 2027-01-09, of 9ef59ba

I found three bugs. None is in the vote, or in "I have a different chair now".

### What I tried
- **The built server:** a stranger, six verdicts at once, each rider's confirmation twice at once, and kills and restarts. I also tried odd titles and addresses, and a mail relay that defers one rider and refuses another.
- **Size:** 300 riders through eight remedies with the longest notes, and 5,000 problems of the largest size. No query took over 0.2 s, though the first screen's reply was then 22 MB.
- **The page, in scenes and in Chromium, in both languages and at a phone's size:** double presses, slow and lost replies, outages, and presses that another device overtook. I also tried a session that ends under the confirmation, typing that's overtaken or crosses a change of language, searches, odd phone numbers and midnight.

### Bugs, worst first

**1. A late change to an account undoes a newer one.** Nour is a rider. A coordinator's phone loses its connection, and on its People screen they choose Coordinator for her. On another device she's made a coordinator, and then a rider again. The phone reconnects 12 seconds after the press.
- Right: it's refused, and she stays a rider. NOTES.md says that a change to an account "is refused if it has been overtaken from another device".
- Seen: it's accepted with no warning. She's a coordinator, who sees email addresses and can disable the other coordinators.
- These were accepted too, each held up in the same way:

| The late press | Meanwhile, on another device | Nour ends up |
|-|-|-|
| Disable this account | She's disabled, and enabled again | Disabled |
| Invite, as a rider | She's invited as a mechanic | A rider, with a vote |
| Withdraw the invitation, which was as a rider | She's invited again, as a mechanic | With no invitation |

To hold a press up in a scene, use `set_network(:offline)` and then `:ok`. With `:late_request`, the page's own retry arrives after 2 seconds.

**2. On a slow connection, a shaking hand backs a second problem.** Amal posts Sand and Seat. Eid's replies take 500 ms. He presses "I have this too" on Sand, and 300 ms later on Seat, in the next row.
- Right: he backs only Sand. NOTES.md says that for a second after a rider backs a problem, "another such press is ignored, in case their hand shook".
- Seen: he backs both, in a scene with `:late_reply(500ms)` and in Chromium against the built server. With replies that take 200 ms or less, he backs only Sand.

**3. Follow up garbles a phone entry that's more than one number.** Amal saves `0791234567 / 0781234567` as her phone, and Bilal saves `0791234567 هاتف أخي` ("my brother's phone"). Both are accepted. A remedy is offered to them, and Musa opens Follow up.
- Right: a link calls a number that the rider gave, and their words read as they typed them. Or else the account screen refuses the entry.
- Seen: Amal's link calls `07912345670781234567`. Bilal's words are drawn with their letters backward, as `يخأ فتاه`.

### For the owner to decide
- **The different chair leaves a remedy that's on trial alone,** which is the open question in NOTES.md. Amal, Bilal and Dana back Sand, whose remedy is on trial, and Musa has marked Dana as fitted. She gets a different chair and confirms.
  - She stays in Follow up with her phone number. If the others solve Sand, a request opens for her, Solved counts her as needing it, and she's mailed the reminder.
  - If they fail it, the queue counts her again, and she's on the next remedy's list unless she comes back to press again. If Sand is all that she backs, she has no button while it's on trial, and nothing says why.
  - Meanwhile only "It worked" or "It failed" takes her out of Follow up, and either is a vote on a remedy that she can't try.
- **Three gaps that you've accepted before are still there.** A mechanic can offer a token remedy for the first in the queue, work on the second, and withdraw the token. An abusive post stays in everyone's queue, even once its author is disabled. A coordinator can invite a second address of their own as a rider, and back problems with it.
