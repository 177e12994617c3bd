# Notes

## Open questions for the owner
Four are open, and README.md lists them under [its limits](README.md#questions-that-the-owner-hasnt-decided).

## Who may see and do what
| Person | Sees | Does |
|-|-|-|
| Visitor | The welcome page | Joins, or signs in |
| Newcomer | Their own account | Waits for the coordinator. Like everyone below, can change their own name, phone, town and password |
| Rider | Every problem, backer, remedy, verdict and request, and their own marks | Posts problems, backs them, gives verdicts, opens and answers requests, and says that they have a different chair |
| Mechanic | The same, and the phone, town and mark of each rider in Follow up | Takes up a problem, offers a remedy, and can put back the one or withdraw the other. Marks rows as fitted, and undoes any mark |
| Coordinator | The same as a mechanic, and email addresses | Confirms, invites and disables people, and gives roles. Can send stalled work back to the queue. Marks and undoes as a mechanic does |

A *rider* is someone whom the coordinator has confirmed or invited as one, since if anyone could make rider accounts, a mechanic could vote their own remedy solved. So the coordinator shouldn't also work as a mechanic. An account has one role, so a mechanic who uses a wheelchair doesn't vote. README.md explains the other terms.

## Rules that always hold
1. A problem is solved only when at least two-thirds of its backers say that the remedy worked. It takes at least one.
2. Only a backer's verdict solves a problem. No mechanic or coordinator can close or delete one.
3. A remedy's list is exactly those backers who were riders when it was offered. Nobody joins it or leaves it, two-thirds is counted of all of it, and the remedy's words don't change.
4. Only the riders on that list give verdicts, each only their own. Nobody judges their own remedy.
5. A new remedy starts with no verdicts, and a verdict on an old remedy never counts for it.
6. A remedy that fails or is withdrawn sends its problem back to the queue with every backer that it had.
7. What's been decided stays as it was: a solved problem, apart from its requests and marks, and each earlier remedy with its verdicts.
8. Only a mechanic takes up a problem, and only the one in the queue that the most riders back. Only the mechanic who has it offers its remedy.
9. Each rider backs a problem once, and only for themselves. Nobody ever takes away someone else's backing.
10. Only its author can reword or delete a problem, and not while someone else backs it, even a former rider, or once it has had a remedy.
11. Someone's phone number and town are seen only by them, and by the workshop while they're in Follow up.
12. Nobody changes their own role, so a coordinator is always left and can't give themselves a vote.
13. While its remedy is on trial or solved, only the rider answers or closes their request. Only they open one, apart from those that solving opens.
14. Only a mechanic or a coordinator makes or undoes a mark. No mark ever takes anyone off Follow up, or changes what they've said.
15. Requests, answers and marks never change a list, a verdict, a tally, anyone's backing or whether a problem is solved.
16. A remedy that fails or is withdrawn takes its requests and marks with it, so a new one starts with none.
17. "I have a different chair now" changes only the backing and requests of the rider who pressed it. Closing a request clears its mark, as any answer does.
18. It does all that they confirmed, or nothing.
19. Nobody gets in by an invitation that was withdrawn when its sender stopped being a coordinator.
20. A late press never undoes a newer decision about an account.
21. Trouble with the mail that ends within 30 days never costs a rider a remedy's mail that's still wanted.

## Other rules that people will notice
- **The pause.** In case a hand shook, these presses are ignored for a second after any one of them: backing and undoing it, "I need this too", sending an answer, marking and undoing it, Confirm and Turn away, and "I have a different chair now" with both buttons of its confirmation. The pause covers the second after the press, however slow the reply, and the second after the reply, even if that's a refusal. Sending a verdict starts it too, but never waits for it. An ignored answer stays in its form.
- **Late presses.** A press is refused, and changes nothing, if what it's about has changed since its screen was drawn. That holds even if it has been changed back, unless it's a problem's words. README.md lists what outdates each press on a problem. A press in People is outdated just by a coordinator's decision about that account or address. Inviting, withdrawing an invitation, even along with its sender, and choosing the role that someone already has all count, and accepting an invitation doesn't. Invite goes by the list as it was when its dialog opened, and once refused it can be pressed again.
- In a search, the letters ه and ة match each other. In Follow up and People, that's at the end of a word.

### The queue and the vote
- A problem with no backers stays at the end of the queue.
- Silence and "It hasn't reached me yet" count for neither side, and there's no deadline.
- A backer can change their verdict until the remedy is decided, which replaces its note too.
- A problem that's on trial or solved shows its list's size as its number of backers.
- If a remedy couldn't reach two-thirds even were every present rider on its list to say that it worked, both screens say so, and that the workshop can withdraw it and offer again. It stays on trial.
- If a solved problem's fault comes back, a rider asks for its remedy, or posts it again.

### Former riders
- In the queue or on a bench, a former rider's backing is kept but isn't shown or counted. It counts again if they become a rider again.
- A former rider stays on any list that's already fixed, with any verdict that they gave. Their request and mark are kept too, and nobody can answer or undo those meanwhile. They're named there as "(no longer a rider)", and Solved doesn't count their request.
- A backer who was left off a list is told why on the problem's screen, while that remedy is on trial or solved.

### Requests and marks
- "I need this too" opens a request. It's on the problem's screen and in the posting form's list, beside a warning that the workshop will see the rider's phone and town.
- A request that solving opens keeps that rider's "It hasn't reached me yet", note and mark. Nobody is mailed about it.
- A rider's first screen shows their open requests, and leads to the problem's screen, where they answer. "It worked", "It failed" and "I no longer need it" close a request, and "It hasn't reached me yet" leaves it open. Each answer replaces the last, and its note, and a new request replaces a closed one.
- The problem's screen lists its requests apart from the verdicts. Solved counts the open ones.
- A marked row of Follow up, and that rider's first screen, say by whom they were fitted and on what day.

### A different chair
- "I have a different chair now" is on a rider's account screen while it has something to list. The list is as it was when they pressed the button, so whatever they've backed or asked for since is left alone.
- The confirmation says that they stay on the list of a remedy that's on trial. If it's refused, they're told that nothing was changed.

### Mail about a remedy
There are three such mails, each in Arabic and English. One is sent only if it's still wanted at the time of sending, and never to a former rider. Mail that they missed isn't sent when they come back.

- Everyone on a remedy's list is mailed when it's offered. That's wanted while the remedy is on trial and they've given no verdict on it.
- Seven days after a mark is made, its rider is mailed one reminder. That's wanted if the mark still stands and the row is in Follow up, both then and at the time of sending. Marking again starts another seven days.
- When a remedy fails or is withdrawn, whoever had a request open, or closed it with "It failed", is mailed once that they can back the problem, unless they back it then. That's wanted while they don't back it and no other remedy has been offered.

### Invitations
- When a coordinator is disabled or given another role, every unaccepted invitation that they were the last to send is withdrawn, whatever its role. Giving the invitee another role doesn't count as sending it. Restoring the coordinator brings none back.
- Whoever did that is told each one's name, address and role, in a notice that stays until they dismiss it.
