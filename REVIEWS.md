# Reviews

## 2027-01-09, of 9ef59ba

I found three bugs. None is in the vote, or in "I have a different chair now".

### What I tried
- **The built server:** a stranger, six verdicts at once, each rider's confirmation twice at once, and kills and restarts. I also tried odd titles and addresses, and a mail relay that defers one rider and refuses another.
- **Size:** 300 riders through eight remedies with the longest notes, and 5,000 problems of the largest size. No query took over 0.2 s, though the first screen's reply was then 22 MB.
- **The page, in scenes and in Chromium, in both languages and at a phone's size:** double presses, slow and lost replies, outages, and presses that another device overtook. I also tried a session that ends under the confirmation, typing that's overtaken or crosses a change of language, searches, odd phone numbers and midnight.

### Bugs, worst first

**1. A late change to an account undoes a newer one.** Nour is a rider. A coordinator's phone loses its connection, and on its People screen they choose Coordinator for her. On another device she's made a coordinator, and then a rider again. The phone reconnects 12 seconds after the press.
- Right: it's refused, and she stays a rider. NOTES.md says that a change to an account "is refused if it has been overtaken from another device".
- Seen: it's accepted with no warning. She's a coordinator, who sees email addresses and can disable the other coordinators.
- These were accepted too, each held up in the same way:

| The late press | Meanwhile, on another device | Nour ends up |
|-|-|-|
| Disable this account | She's disabled, and enabled again | Disabled |
| Invite, as a rider | She's invited as a mechanic | A rider, with a vote |
| Withdraw the invitation, which was as a rider | She's invited again, as a mechanic | With no invitation |

To hold a press up in a scene, use `set_network(:offline)` and then `:ok`. With `:late_request`, the page's own retry arrives after 2 seconds.

**2. On a slow connection, a shaking hand backs a second problem.** Amal posts Sand and Seat. Eid's replies take 500 ms. He presses "I have this too" on Sand, and 300 ms later on Seat, in the next row.
- Right: he backs only Sand. NOTES.md says that for a second after a rider backs a problem, "another such press is ignored, in case their hand shook".
- Seen: he backs both, in a scene with `:late_reply(500ms)` and in Chromium against the built server. With replies that take 200 ms or less, he backs only Sand.

**3. Follow up garbles a phone entry that's more than one number.** Amal saves `0791234567 / 0781234567` as her phone, and Bilal saves `0791234567 هاتف أخي` ("my brother's phone"). Both are accepted. A remedy is offered to them, and Musa opens Follow up.
- Right: a link calls a number that the rider gave, and their words read as they typed them. Or else the account screen refuses the entry.
- Seen: Amal's link calls `07912345670781234567`. Bilal's words are drawn with their letters backward, as `يخأ فتاه`.

### For the owner to decide
- **The different chair leaves a remedy that's on trial alone,** which is the open question in NOTES.md. Amal, Bilal and Dana back Sand, whose remedy is on trial, and Musa has marked Dana as fitted. She gets a different chair and confirms.
  - She stays in Follow up with her phone number. If the others solve Sand, a request opens for her, Solved counts her as needing it, and she's mailed the reminder.
  - If they fail it, the queue counts her again, and she's on the next remedy's list unless she comes back to press again. If Sand is all that she backs, she has no button while it's on trial, and nothing says why.
  - Meanwhile only "It worked" or "It failed" takes her out of Follow up, and either is a vote on a remedy that she can't try.
- **Three gaps that you've accepted before are still there.** A mechanic can offer a token remedy for the first in the queue, work on the second, and withdraw the token. An abusive post stays in everyone's queue, even once its author is disabled. A coordinator can invite a second address of their own as a rider, and back problems with it.
