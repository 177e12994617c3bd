# Notes

## Open questions for the owner
None.

## Who may see and do what
| Person | Sees | Does |
|-|-|-|
| Visitor | The welcome page | Joins, or signs in |
| Newcomer | Their own account | Waits for the coordinator. Like everyone below, can change their own name, phone, town and password |
| Rider | Every problem, backer, remedy, verdict and request, and their own marks | Posts problems, backs them, gives verdicts, opens and answers requests, and says that they have a different chair |
| Mechanic | The same, and the phone, town and mark of each rider in Follow up | Takes up a problem, offers a remedy, and can put back the one or withdraw the other. Marks rows as fitted, and undoes any mark |
| Coordinator | The same as a mechanic, and email addresses | Confirms, invites and disables people, and gives roles. Can send stalled work back to the queue. Marks and undoes as a mechanic does |

A *rider* is someone whom the coordinator has confirmed or invited as one, since if anyone could make rider accounts, a mechanic could vote their own remedy solved. The coordinator is trusted in this, so shouldn't also work as a mechanic. An account has one role, so a mechanic who uses a wheelchair doesn't vote. A *former rider* is someone whose account is disabled, or now has another role.

A *request* asks for a problem's present remedy, outside the vote. *Follow up* has each rider who has an open request, or is on the list of a remedy on trial and hasn't said that it worked or failed. A *mark* is the workshop's record that it has fitted one of them.

## Rules that always hold
1. A problem is solved only when at least two-thirds of its backers say that the remedy worked. It takes at least one.
2. Only a backer's verdict solves a problem. No mechanic or coordinator can close or delete one.
3. A remedy's list is exactly those backers who were riders when it was offered. Nobody joins it or leaves it, two-thirds is counted of all of it, and the remedy's words don't change.
4. Only the riders on that list give verdicts, each only their own. Nobody judges their own remedy.
5. A new remedy starts with no verdicts, and a verdict on an old remedy never counts for it.
6. A remedy that fails or is withdrawn sends its problem back to the queue with every backer that it had.
7. What's been decided stays as it was: a solved problem, apart from its requests and marks, and each earlier remedy with its verdicts.
8. Only a mechanic takes up a problem, and only the one in the queue that the most riders back. Only the mechanic who has it offers its remedy.
9. Each rider backs a problem once, and only for themselves. Nobody ever takes away someone else's backing.
10. Only its author can reword or delete a problem, and not while someone else backs it, even a former rider, or once it has had a remedy.
11. Someone's phone number and town are seen only by them, and by the workshop while they're in Follow up.
12. Nobody changes their own role, so a coordinator is always left and can't give themselves a vote.
13. While its remedy is on trial or solved, only the rider answers or closes their request. Only they open one, apart from those that solving opens.
14. Only a mechanic or a coordinator makes or undoes a mark. No mark ever takes anyone off Follow up, or changes what they've said.
15. Requests, answers and marks never change a list, a verdict, a tally, anyone's backing or whether a problem is solved.
16. A remedy that fails or is withdrawn takes its requests and marks with it, so a new one starts with none.
17. "I have a different chair now" changes only the backing and requests of the rider who pressed it. Closing a request clears its mark, as any answer does.
18. It does all that they confirmed, or nothing.
19. Nobody gets in by an invitation that was withdrawn when its sender stopped being a coordinator.
20. A late press never undoes a newer decision about an account.
21. Trouble with the mail that ends within 30 days never costs a rider a remedy's mail that's still wanted.

## Other rules that people will notice
- Posting a problem backs it.
- A rider may have up to 50 unsolved problems at a time. Nobody else can remove one, even if it's abusive.
- Two people may have the same name, and anyone can change theirs.
- For a second after a rider backs a problem or undoes that, another such press is ignored, in case their hand shook. The same goes for a coordinator's Confirm and Turn away.
- Every pause covers the second after the press, however slow the reply, and the second after the reply, even if that's a refusal.
- An offer or a verdict is refused if it has been overtaken from another device. So is a press to back or stop backing once that person's backing has changed since, and a press to take up once that problem has been taken up since. Other riders' backing never makes a rider's press outdated.
- Of equally backed problems, the one that was posted first goes first.
- A problem with no backers stays at the end of the queue, and can't be taken up or given a remedy.
- A mechanic has one problem on the bench at a time. Offering a remedy frees the bench.
- Riders can still back a problem, or stop backing it, while it's on the bench.
- Everyone on a remedy's list is mailed, in Arabic and English, when it's offered. Mail that's held up isn't sent to someone who has by then given any verdict on that remedy, or once that remedy is no longer on trial.
- A remedy has failed as soon as more than a third of its list say so, since two-thirds can then no longer agree.
- Silence counts for neither side, and there's no deadline. The remedy waits, with the silent backers named, until they answer or the workshop withdraws it.
- A mechanic may withdraw their remedy at any time, and any number of times.
- Verdicts aren't secret.
- A backer can change their verdict until the remedy is decided, which replaces its note too. "It hasn't reached me" counts for neither side.
- In the queue or on a bench, a former rider's backing is kept but doesn't count: not in the backers shown, the queue's order, taking up, or a new remedy's list. It counts again if they become a rider again. One who is now a mechanic or a coordinator can still undo their own.
- A former rider stays on any list that's already fixed, with any verdict that they gave, but can't give another. They're marked "(no longer a rider)" where they're named on it, and Follow up leaves them out.
- The coordinator is trusted not to shape a list by disabling a rider just before an offer. A backer who was left off is told why on the problem's screen, while that remedy is on trial or solved.
- If a remedy couldn't reach two-thirds even were every present rider on its list to say that it worked, both screens say so, and that the workshop can withdraw it and offer again. It stays on trial.
- A problem that's on trial or solved shows its list's size as its number of backers.
- A solved problem isn't reopened. If the fault comes back, a rider asks for its remedy, or posts it again.
- In a search, the letters ه and ة match each other. In Follow up and People, that's at the end of a word.

### Accounts
- When a coordinator is disabled or given another role, every unaccepted invitation that they were the last to send is withdrawn, whatever its role. Giving the invitee another role doesn't count as sending it. Restoring the coordinator brings none back.
- Whoever did that is told each one's name, address and role, in a notice that stays until they dismiss it.
- Any press in People is refused, with the usual message, if a coordinator has changed that account, or invited or withdrawn that address, since the screen showed it. That holds even if it has been changed back. Choosing the role that someone already has counts too, and so does an invitation's being withdrawn along with its sender. Changes to other people never outdate a press, and nor does accepting an invitation.
- Invite goes by the list as it was when its dialog opened. Once it has been refused as outdated, it can be pressed again.

### Requests and marks
- "I need this too" opens a request. It's on the problem's screen and in the posting form's list, beside a warning that the workshop will see the rider's phone and town. While a remedy is on trial it's for riders who aren't on its list, and once the problem is solved it's for any rider.
- Solving a problem opens a request for everyone on its list who hasn't said that it worked or failed, with any "It hasn't reached me yet", note and mark. So did solving it before there were requests. Nobody is mailed about that.
- A rider's first screen shows their open requests, and leads to the problem's screen, where they answer. "It worked", "It failed" and "I no longer need it" close a request, and "It hasn't reached me yet" leaves it open. Each answer replaces the last, and its note.
- A closed request can't be answered again. Its rider can open another, which replaces it.
- The problem's screen lists its requests apart from the verdicts. Solved counts the open ones.
- When a remedy fails or is withdrawn, whoever had a request open, or closed it with "It failed", is mailed once that they can back the problem. That isn't sent to someone who backs it, then or by the time of sending, or once another remedy has been offered.
- Any row of Follow up can be marked "Fitted". The row and that rider's first screen say by whom and on what day. Any later verdict or answer of theirs on that remedy clears the mark.
- Seven days after a mark is made, its rider is mailed one reminder, if that mark still stands and the row is in Follow up, then and at the time of sending. Marking again starts another seven days.
- Both mails are in Arabic and English.
- A former rider's request and mark are kept, and nobody can answer or undo them meanwhile. They're "(no longer a rider)" among the requests, and are left out of Follow up, the count and the mail. Mail that they missed isn't sent when they come back.
- A late press on a request or a mark is refused if that rider has since asked, answered or given a verdict, their mark has changed, or the remedy has failed or been withdrawn. Solving doesn't outdate it. A late verdict is still refused once the problem is solved, and no mark outdates one.
- The second's pause after backing also follows asking, answering, marking and undoing a mark, and each of those waits for it. It follows a verdict too, since solving puts "I need this too" where that form was.

### A different chair
- "I have a different chair now" is on a rider's account screen, while they back a problem that's in the queue or on a bench, or have an open request. It lists those by title, and asks them to confirm.
- Confirming undoes each of those backings, and answers each of those requests with "I no longer need it" and no note, with the effects that the separate presses have. Their posts stay, even with no backers.
- They stay on the list of a remedy that's on trial, and the confirmation says so. So they're in Follow up until they say that it worked or failed. If it returns to the queue, the button then lists it. If it's solved without their verdict, the button lists the request that solving opens.
- The list is as it was when they pressed the button. Whatever they've backed or asked for since is left alone.
- It's refused if the separate press for anything listed would be, as when that problem has since been given a remedy or deleted, or the workshop has marked that request. They're told that nothing was changed.
- The second's pause follows the button, Cancel and confirming, and each of those waits for it.
