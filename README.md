# Riders Say When It's Fixed

A web app for a wheelchair workshop in Jordan, in Arabic and English. Riders post the faults that keep coming back, and back the ones that they share. A mechanic takes up the most backed and offers a remedy. Its backers then say whether that worked, failed or hasn't reached them, and only they can close the problem. A failed remedy sends it back to the queue with all its support.

Outside that vote, a rider can ask for a remedy, and those whom it hasn't reached stay in the workshop's Follow up after the problem is solved. The workshop marks whom it has fitted, and only the rider closes their request.

A rider who gets a different chair can undo their backing and close their requests with one button on their account screen. It leaves their backing of a problem whose remedy is on trial.

NOTES.md has the rules, who may do what, and any open question.

## Trying it

    ADMIN_EMAIL=you@example.com ADMIN_PASSWORD='a long password' stet run --watch

Open http://127.0.0.1:8081 and sign in with those, as the workshop's coordinator. Under People, invite a mechanic and a few riders, or let riders join and confirm them there. `stet run` prints each mail in place of sending it. The server also starts with no settings, but then there's no coordinator to confirm anyone.

`stet test` runs the tests, and `stet prove` the proofs. The tests and `stet run --watch` need Node 22.15 or later.

## What's proved

### What can never happen
These are proved of every change that the server can make, and checked again before each is saved:

- A problem is solved only when at least two-thirds of the backers on its remedy's list say that it worked, and only in a change that one of those riders makes.
- That list is just those backers who were riders at the moment of the offer. Neither it nor the remedy's words change afterward.
- Only a rider on the list gives or changes a verdict, and only their own.
- A new remedy starts with no verdicts. Earlier remedies never change, and nor does a solved problem, apart from its requests and marks.
- A remedy fails only when more than a third of its backers say so, and is withdrawn only by its mechanic or a coordinator. Either way the problem returns to the queue with the same backers.
- Only a mechanic takes up a problem, and never while more riders back another in the queue, or as many back one that was posted first. Former riders don't count. Only that mechanic offers its remedy.
- A mechanic has one problem on the bench at a time.
- A problem that no rider backs is never taken up or given a remedy.
- Riders add only their own backing. Nobody else ever removes it.
- Only its author rewords or deletes a problem, and only while it's in the queue with no other backer, even a former rider, and no earlier remedy.
- A new problem never leaves its author with more than 50 that aren't solved.
- Only its owner sets a phone number or a town, and only its owner or a coordinator sets a name.
- While its remedy is on trial or solved, only its own rider answers or closes a request. Nobody else opens one for them, except by solving the problem.
- Only a mechanic or a coordinator makes a mark, in their own name. Only they or its rider clear one.
- A change to a request or a mark changes nothing else in the problem, such as its list, verdicts, backing or stage. The exceptions go the other way: a verdict clears its rider's mark, solving opens requests, and a remedy that ends takes both with it.
- A new remedy starts with no requests or marks.
- Each change to someone's backing, and each take-up, raises a count that nothing else changes.

Who is a rider goes by a list that's copied from the accounts. It's proved that the list only ever changes to agree with them, and that copying leaves it right for every account. That it's copied whenever an account changes, and at each start, is only tested.

"Posted first" goes by the problem's id. It's proved that posting takes that from the store, which is trusted to give ids out in order.

### What's always accepted
Those rules would all hold of a server that refused everything. So each of these calls, as the page makes it, is proved to be accepted just when it's valid, to leave what's shown here to be saved, and to change no other problem. A call isn't valid if the words, the turn on the bench, the remedy or the earlier verdict that it names has since changed. Nor is backing or stopping once the caller's own backing has changed since, or taking up once that problem has been taken up since. Nor is asking, answering, marking or undoing a mark once that rider's request, mark or time of verdict has changed since, or the remedy has failed or been withdrawn.

| The call | Is accepted from | And saves |
|-|-|-|
| Post | Any rider who has posted fewer than 50 problems that aren't solved | Their words, with their backing |
| Back, or stop backing | Any rider, while the problem is in the queue or on a bench. Staff can stop too | Just that person's backing |
| Take up | A mechanic with a free bench, for the first in the queue, if any rider backs it | The problem on their bench |
| Offer a remedy | The mechanic who has the problem, if any rider backs it | Their words, the list of the riders who back it, and no verdicts |
| Put back, or withdraw | That work's mechanic, or a coordinator | The problem in the queue, with any withdrawn remedy and its verdicts |
| Give a verdict | A rider on the list of the remedy that's on trial | The verdict and its note, and their mark is cleared. The problem is solved as soon as two-thirds say that it worked, and goes back as soon as over a third say that it failed |
| Ask for a remedy | A rider with no open request for it, if it's solved, or is on trial and they aren't on its list | Their open request, with no answer |
| Answer a request | The rider whose request is open | The answer and its note, and their mark is cleared |
| Mark as fitted, or undo that | A mechanic or a coordinator, for a row of Follow up that has no mark, or has one | Just that mark, and the time from which a new one's reminder is counted. The remedy is waiting for the same riders as before |

Putting back is also proved never to panic, and withdrawing and giving a verdict to panic only inside the store. Backing, stopping, asking, answering and undoing a mark panic only if their count passes the largest Int, and taking up and marking only then or inside the store. The proofs of posting and offering say nothing of a call that panics.

### A different chair
- Only a rider is sent a list to confirm. It has each problem in the queue or on a bench that they back, and each of their open requests, once, with its title, and nothing else.
- Confirming is accepted just when it's from a rider, no problem comes twice, and everything listed is still their backing or their open request, whose separate press would be accepted.
- It then takes their backing off every listed problem, and closes every listed request as "I no longer need it", with no note or mark. Nothing else in those problems changes but the counts of those presses, and no other problem changes at all.
- So it never deletes a problem, or changes anyone else's backing, request or mark, a remedy's list, verdicts or support, or a name, phone or town. It panics only if a count passes the largest Int.

That a refusal saves nothing rests on the store, which discards a change that fails. That's only tested, and so is that the page sends the list that it showed.

### Whom a remedy is waiting for
However many remedies a problem has had:

- The first screen is sent every remedy that's on trial, each with the names of just those on its list who have said nothing of it, and which of those are no longer riders.
- It's also told whether each could reach two-thirds, were every present rider on its list to say that it worked.
- Follow up is sent every present rider on such a list who hasn't said that the remedy worked or failed, every present rider with an open request, and nobody else. That includes the requests that solving opened. Each row says whether it's a request, and whether the remedy hasn't reached them.
- The roll call for a problem's own screen is the list of the remedy that's on trial, with each backer's verdict on that remedy, and whether it could reach two-thirds. That the screen's query sends those is only tested.

### Phone numbers and towns
Only two functions can read a saved phone number or town. One reads only the caller's own. The other reads only for a mechanic or a coordinator, and only those of a rider who is in Follow up.

For anyone else, changing them makes no difference to the reply or the refusal of the eight queries that src/privacy.stet lists, which include the first screen, a problem's own screen and Follow up. For the People screen and the mutations, that's only tested, with a rider, a newcomer, a visitor, a mechanic and a coordinator as outsiders. Nothing checks how long a reply takes, or compares the mail.

### Where the proofs stop
They take Stet's own store and accounts on trust, including who is calling and in what role. They go by accounts, so they can't tell if a coordinator has confirmed one person twice. They cover this release's changes, and not rows that another release saved. Of those, a start tests only that solved problems had their two-thirds, and that no bench has two problems.

## What's checked at run time

Nobody judges their own remedy. Offering one is proved to list only riders, and to refuse a mechanic who would be among them. For any code that's added later, the rule is checked whenever a remedy is made.

## What's only tested

Everything else:

- All that the page draws, and the other parts of each reply, such as the counts, the ballots, the earlier remedies, the marks that are shown, and the requests on the first screen and a problem's own.
- That a valid rewording, deletion or change of details is accepted.
- Joining, signing in, inviting, withdrawing an invitation, giving roles, and disabling and enabling accounts. That includes that nobody changes their own role, though the compiler also refuses the library's permissions that would allow it.
- Who may read what, apart from the above, and that only a coordinator sees email addresses.
- The searches, and that the library's refusals have Arabic.
- Who is mailed and when, including the reminder after seven days.
- Stale screens, races, lost replies and restarts.

src/model.tests also plays generated stories on the running server, with restarts, held-up presses and riders who leave and come back, and compares each step with a plain model. That includes requests, marks and a different chair. It resends each earlier press that changed anything, which has to be refused. No native speaker has reviewed the Arabic.

## Finding your way

- src/problem.stet has a problem's life, and share/tally.stet the count that decides it.
- src/need.stet has a rider's request and mark, which src/requests.stet and src/marks.stet change. src/remedy_mail.stet, src/setback_mail.stet and src/reminders.stet mail riders.
- src/new_chair.stet makes a rider's separate presses for them, in one change.
- src/rules.stet has the rules that src/state.stet holds every change to. src/access.stet says who may do what.
- src/promises.stet has the words that the exports' claims are written in, and src/privacy.stet the proof about phone numbers.
- The other files in src/ export what the page calls, and the .tests files beside them play it as several people.
- site/src/ is the page, which starts in app.stet. After changing its words, run `stet build`, which lists what site/catalogs/ar.json lacks. It misses some of the library's refusals, which src/arabic.tests looks for.

The page uses Stet's look, data table, dialogs, menus, toasts, avatars and icons. It leaves out tabs and tooltips, since nothing should be hidden behind a press or a hover from people with little use of their hands. It leaves out the combobox, since seven pictures are easier than typing, and uploads, since this toolchain can't strip a photo of where it was taken.

## Putting it online
Stet's pages are experimental. If you change a saved type, run `stet accept` and commit saved/.

For a hosting service, run `stet release --verify --target x86_64-linux-gnu` and then `stet deploy docker`, which adds a Dockerfile and out/backup. Ship everything in out/, and give it these settings. `stet doc DEPLOY BACKUPS` has the rest.
- HOST=0.0.0.0 serves other machines, and PORT is 8080 by default. HOSTS lists the names that people call it by, separated by commas, such as notes.example.com or a router's nas.lan or nas.fritz.box. The server refuses any other, apart from an address or a local name such as localhost.
- STET_BEHIND_PROXY=https says that a proxy in front of it handles TLS. With no proxy, as on a local network, set it to `none`. Passwords and cookies then travel unencrypted.
- DATA is the folder that it saves in, which has to be on a disk that lasts. After the first start, set DATA_THERE=1, so that it won't start empty if that disk is missing. Back it up with `out/backup --from FOLDER --to NEW_FOLDER`, and never with cp.
- ADMIN_EMAIL and ADMIN_PASSWORD add a coordinator. Use an address that's yours, since its mail can reset the password. If no coordinator can sign in, a new address adds another. Any coordinator can demote or disable the others.
- SMTP is the mail relay's HOST:PORT, and SMTP_LOGIN is user:password@HOST if it needs a login. MAIL_FROM is the sender's address, and SITE_URL is where a mail's links lead.
