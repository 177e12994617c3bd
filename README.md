# Riders Say When It's Fixed

This is a web app for a wheelchair workshop in Jordan, in Arabic and English. It lets the people who ride the chairs choose which faults the workshop works on, and decide when each one is fixed.

Riders post the problems that keep coming back, and back the ones that they share. A mechanic takes up the most backed problem and offers a remedy. The riders who back it at that moment become the remedy's *list*, and each gives a *verdict*: it worked, it failed, or it hasn't reached them yet. The problem is solved when two-thirds of the list say that it worked, and nobody else can close it. A remedy that fails sends the problem back to the queue with all its support. A coordinator decides who is a rider and who is a mechanic.

## Trying it

This example goes from an empty server to one solved problem. Start the server in this folder:

    ADMIN_EMAIL=you@example.com ADMIN_PASSWORD='a long password' stet run

It saves everything in data/, so move that folder away first if you've run it before. It prints each mail in place of sending it. Open http://127.0.0.1:8080, and press **English** if the page is in Arabic.

1. Sign in as `you@example.com` with `a long password`. You're the coordinator.
2. Press **People**, and use **Invite someone** four times. Invite Musa at `musa@example.com` as a Mechanic. Invite Amal, Bilal and Dana as Riders, at `amal@example.com`, `bilal@example.com` and `dana@example.com`.
3. The terminal now shows four mails, each with a link that begins `http://127.0.0.1:8080/reset#`. Open each link, without the quotation marks around it. Type `a long password`, and press **Set password**. After the last one, press **Sign in with it**.
4. Sign in as Amal, and press **Post a problem**. Choose **Front wheels**, type `Front wheels jam with sand` as what keeps going wrong, and press **Post it**.
5. To become someone else, press your name or initial at the top of the page, and then **Sign out**. Sign in as Bilal, and press **I have this too**. Do the same as Dana. The problem now has 3 backers.
6. Sign in as Musa, and press **Take it up**. Type `We fit sealed bearings. Come any morning.` and press **Offer this remedy**.
7. Sign in as Amal, and press **Give my verdict**. Choose **It worked**, and press **Send my verdict**. The page says that 1 more “it worked” will solve it.
8. Do the same as Bilal. The page now says that its backers voted it solved, "when 2 of 3 said that the remedy worked".

The problem is now under **Solved**. That also says "1 rider still needs it", since Dana never gave a verdict.

## What else it does

- **Riders can join by themselves,** and then wait for the coordinator to confirm them under People. The coordinator can also disable an account or give it another role. A rider to whom that happens is a *former rider*.
- **A rider can ask for a remedy outside the vote.** That's a *request*, which only they can close. Solving a problem opens one for everyone on its list who hasn't said that it worked or failed, as it did for Dana.
- **Follow up shows the workshop whom to call or visit.** It lists each rider who has an open request, or is on the list of a remedy that's being tried and hasn't said that it worked or failed. The workshop records whom it has fitted with a *mark*.
- **Riders are mailed** when a remedy is offered to them, a week after they've been fitted, and when a remedy that they asked for has failed or been withdrawn.
- **A rider who gets a different chair** can undo their backing and close their requests with one button on their account screen.

NOTES.md says who may see and do what, and has the rules that this page doesn't give.

## What's proved, in brief

It's proved that the server keeps the vote's rules. A problem is solved only by two-thirds of its remedy's list, that list never changes, an old remedy's verdicts never count for a new one, and a failed remedy keeps its support. It's also proved that the main steps are accepted from just the right people, and that the queries about problems give a rider's phone number and town only to the workshop, while a remedy is waiting for that rider.

The page, the accounts, the mail and the searches are only tested. [The detail](#whats-proved-in-detail) follows the limits.

## Limits

### Known bugs
- Follow up's Town filter splits one town by how it was typed. `Irbid`, `irbid` and `Irbid` with a space after it are three choices, and `إربد` and `اربد` are two, though a search finds them together.
- One long town in Follow up, such as 73 characters, pushes every "Fitted" button out of sight until the table is scrolled sideways.
- A title or a name that's only the invisible mark U+200F is accepted.
- An English note's quotation marks are backward on the Arabic page.

### Questions that the owner hasn't decided
- No pause follows deleting a problem. On a phone, a second tap on "Delete it" can back whichever problem is then under the finger.
- A rider may never hear of a remedy that others solve. If its mail is held up until the problem is solved, it's never sent, though that rider then has an open request and the workshop sees their phone.
- A rider with a different chair can still be mailed about the old one. The button doesn't list a request that they closed with "It failed", so if that remedy fails, they're told that they can back the problem.
- Follow up finds a phone number only with its own spaces, so a search for `0795550101` doesn't find `079 555 0101`.

### Problems and the vote
- A rider can have up to 50 unsolved problems. Nobody else can remove one, even if it's abusive or its author has been disabled.
- A name, a town or a problem's title can have 100 characters. A phone entry can have 30, a note 500, a problem's story 2,000 and a remedy 4,000. There are no photos.
- A mechanic can get past the first problem in the queue, by offering it a token remedy and withdrawing that later.
- The coordinator is trusted not to give anyone a second vote, and not to shape a list by disabling a rider just before an offer.
- A rider with a different chair still backs any problem whose remedy is on trial, and stays on its list. So they're in Follow up until they say that it worked or failed. Once it's back in the queue, or is solved without their verdict, the button lists that backing or request.

### Accounts, mail and phones
- Disabling a coordinator, or giving them another role, withdraws only their unaccepted invitations, so look through People afterward. An account whose invitation has been accepted stays. So does an invitation from a release that didn't yet record who sent each one.
- Mail about a remedy is never given up. Whatever the relay answers, it's tried again after waits of up to an hour, through restarts and without holding up anyone else's, until the relay takes it or it's no longer wanted. So if the log keeps showing an address that's gone for good, disable that account.
- Such a mail can go twice, if the relay takes it and the server never hears so. Both copies then have one Message-ID, by which many mailboxes hide the second.
- Codes and links for accounts don't get that care, and have to be asked for again if they don't come.
- A rider can save any text as their phone. Follow up makes it a link only if it's 7 to 15 Western or Arabic digits, perhaps after a plus sign, ignoring spaces, hyphens and invisible marks. It shows any other entry as plain text, with its words in their own direction and each number from left to right.
- No native speaker has reviewed the Arabic.

### Where the proofs stop
- The proofs trust Stet's own store and accounts, including who is calling, in what role, and that a disabled account is kept out.
- They go by accounts, so they can't tell if a coordinator has confirmed one person twice.
- They cover this release's changes, and not what another release saved. Of that, a start checks only that solved problems had their two-thirds, and that no bench has two problems.
- A bug could still stop a post, an offer or a query with an internal error. That's ruled out for the other calls in [the table below](#whats-always-accepted) and for confirming a different chair, unless the store itself goes wrong or a count passes the largest integer.

## What's proved, in detail

The proofs are about the server. The page is only tested, including that it sends what the person saw and draws what it's sent.

### What can never happen
These are proved of every change that the server can make, and checked again before each is saved:

- A problem is solved only when at least two-thirds of the backers on its remedy's list say that it worked, and only in a change that one of those riders makes.
- That list is just those backers who were riders at the moment of the offer. Neither it nor the remedy's words change afterward.
- Only a rider on the list gives or changes a verdict, and only their own.
- A new remedy starts with no verdicts. Earlier remedies never change, and nor does a solved problem, apart from its requests and marks.
- A remedy fails only when more than a third of its list say so, and is withdrawn only by its mechanic or a coordinator. Either way the problem returns to the queue with the same backers.
- Only a mechanic takes up a problem, and never while more riders back another in the queue, or as many back one that was posted first. Former riders don't count. Only that mechanic offers its remedy.
- A mechanic has one problem on the bench at a time.
- A problem that no rider backs is never taken up or given a remedy.
- Riders add only their own backing. Nobody else ever removes it.
- Only its author rewords or deletes a problem, and only while it's in the queue with no other backer, even a former rider, and no earlier remedy.
- A new problem never leaves its author with more than 50 that aren't solved.
- Only its owner sets a phone number or a town, and only its owner or a coordinator sets a name.
- While its remedy is on trial or solved, only its own rider answers or closes a request. Nobody else opens one for them, except by solving the problem.
- Only a mechanic or a coordinator makes a mark, in their own name. Only they or its rider clear one.
- Requests, answers and marks never change a list, a verdict, anyone's backing or whether a problem is solved.
- A remedy that fails or is withdrawn takes its requests and marks with it, and a new one starts with none.
- Every take-up and every change to someone's backing is counted, which is how a late press is recognized.

The server keeps its own copy of who is a rider. It's proved that this only ever changes to agree with the accounts, and that refreshing it leaves it right for everyone. That it's refreshed whenever an account changes, and at each start, is only tested.

"Posted first" goes by the problem's id. It's proved that posting takes that from the store, which is trusted to give ids out in order.

### What's always accepted
Those rules would all hold of a server that refused everything. So it's also proved that each call below is accepted from just the people shown, unless it's out of date. It then saves what's shown, and changes no other problem.

| The call | Is accepted from | And saves |
|-|-|-|
| Post | Any rider who has posted fewer than 50 problems that aren't solved | Their words, with their backing |
| Back, or stop backing | Any rider, while the problem is in the queue or on a bench. Staff can stop too | Just that person's backing |
| Take up | A mechanic with a free bench, for the first in the queue, if any rider backs it | The problem on their bench |
| Offer a remedy | The mechanic who has the problem, if any rider backs it | Their words, the list of the riders who back it, and no verdicts |
| Put back, or withdraw | That work's mechanic, or a coordinator | The problem in the queue, with any withdrawn remedy and its verdicts |
| Give a verdict | A rider on the list of the remedy that's on trial | The verdict and its note, and their mark is cleared. The problem is solved as soon as two-thirds say that it worked, and goes back as soon as over a third say that it failed |
| Ask for a remedy | A rider with no open request for it, if it's solved, or is on trial and they aren't on its list | Their open request, with no answer |
| Answer a request | The rider whose request is open | The answer and its note, and their mark is cleared |
| Mark as fitted, or undo that | A mechanic or a coordinator, for a row of Follow up that has no mark, or has one | Just that mark, and the time from which a new one's reminder is counted. The remedy is waiting for the same riders as before |

A call is out of date, and is proved to be refused, if this has happened since its screen was drawn:

- **Backing or stopping:** that person's own backing has changed. Backing is also refused if the problem's words are now different.
- **Taking up:** the problem has been taken up, or its words are now different.
- **Offering or putting back:** the problem has left that bench, even if it's back there now.
- **Withdrawing or giving a verdict:** that remedy is no longer on trial. A verdict is also refused if that rider has given another.
- **Asking, answering, marking or undoing a mark:** that rider's request, mark or verdict has changed, or the remedy has failed or been withdrawn.

Two turns on the bench, or two of a rider's verdicts, are told apart by their times, so that trusts the server's clock.

### A different chair
- Only a rider is sent something to confirm. It lists, by title, each of their open requests, and each problem that they back in the queue or on a bench. It lists nothing else, so their backing of a problem that's on trial stays.
- A rider's confirmation is accepted just when they still have each backing and open request that it lists, none is out of date, and no problem comes twice.
- It then takes their backing off every listed problem, and closes every listed request as "I no longer need it", with no note or mark.
- It counts those as presses, and changes nothing else. So it never deletes a problem, or touches anyone else's backing, request or mark, a remedy's list or verdicts, or a name, phone or town.

That a refused confirmation changes nothing is only tested. It relies on the store to discard a change that fails partway.

### Whom a remedy is waiting for
However many remedies a problem has had:

- The first screen is sent every remedy that's on trial, each with the names of just those on its list who have said nothing of it, and which of those are no longer riders.
- It's also told whether each could reach two-thirds, were every present rider on its list to say that it worked.
- Follow up is sent every present rider on such a list who hasn't said that the remedy worked or failed, every present rider with an open request, and nobody else. That includes the requests that solving opened. Each row says whether it's a request, and whether the remedy hasn't reached them.
- For a problem's own screen, the server works out the right roll call: everyone on the list of the remedy on trial, each one's verdict on it, and whether it could reach two-thirds. That the screen is sent that roll call is only tested.

### Phone numbers and towns
Only two functions can read a saved phone number or town. One reads only the caller's own. The other reads only for a mechanic or a coordinator, and only those of a rider who is in Follow up.

Anyone else is sent the same thing, whatever phone number and town are saved. That's proved of the eight queries that src/privacy.stet lists, which include the first screen, a problem's own screen and Follow up.

It's only tested that the People screen and the replies to changes give nothing away, and that saving a phone number or town doesn't copy it somewhere that others can read. Those tests try a visitor and every role as the outsider. Nothing checks whether the mail, or how long a reply takes, gives something away.

## What's checked at run time

Nobody judges their own remedy. Offering one is proved to list only riders, and to refuse a mechanic who would be among them. For any code that's added later, the rule is checked whenever a remedy is made.

No invitation outlasts its recorded sender's time as a coordinator. That's checked before each change that a coordinator makes is saved. Recording the sender is only tested.

## What's only tested

Everything else is only tested:

- All that the page draws, and the other parts of each reply. Those include the queue's order as it's shown, the counts, the ballots, the earlier remedies, the marks, the requests outside Follow up, and that each row of Follow up has its own rider's phone and town.
- That a valid rewording, deletion or change of details is accepted.
- Joining, signing in, inviting, withdrawing an invitation, giving roles, and disabling and enabling accounts. That includes that nobody changes their own role, though the compiler also refuses the library's permissions that would allow it.
- Who may read what, apart from the above, and that only a coordinator sees email addresses.
- The searches, and that the library's refusals have Arabic.
- Who is mailed and when, including the reminder after seven days, and trying again through 30 days of refusals or outage.
- The pause that guards against a shaking hand, late changes to accounts, races, lost replies and restarts.

src/model.tests also plays generated stories on the running server, with restarts, held-up presses and riders who leave and come back, and compares each step with a plain model. That includes requests, marks and a different chair. It resends each earlier press that changed a problem, which has to be refused. src/people_model.tests does the same for invitations, roles and disabling. src/walkthrough.tests plays the example above.

## Working on it

`stet test` runs the tests, and `stet prove` the proofs. `stet run --watch` rebuilds the app as you edit it, and serves it on port 8081, so change 8080 to that in a printed mail's link. The tests and `stet run --watch` need Node 22.15 or later. The server also starts with no settings, but then there's no coordinator to confirm anyone.

- src/problem.stet has a problem's life, and share/tally.stet has the count that decides it.
- src/need.stet has a rider's request and mark, which src/requests.stet and src/marks.stet change. src/new_chair.stet makes a rider's separate presses for them, in one change.
- src/rider_mail.stet lays out and sends the mails that src/offer_mail.stet, src/reminders.stet and src/setback_mail.stet word.
- src/people.stet has the People screen's calls, which use src/roster.stet, src/invitations.stet and src/decisions.stet. src/startup.stet adds the first coordinator.
- src/stamps.stet explains how a late press is known, and site/src/steady.stet has the pause for a shaking hand.
- src/rules.stet has the rules that src/state.stet holds every change to. src/access.stet says who may do what.
- src/promises.stet has the words that the exports' claims are written in, and src/privacy.stet has the proof about phone numbers.
- Most other files in src/ export what the page calls, and the .tests files beside them play it as several people. src/helpers/ has what those tests share, and AGENTS.md says where to put a new one.
- site/src/ is the page, which starts in app.stet. After changing its words, run `stet build`, which lists what site/catalogs/ar.json lacks. It misses some of the library's refusals, which src/arabic.tests looks for.

The page uses Stet's look, data table, dialogs, menus, toasts, avatars and icons. It leaves out tabs and tooltips, since nothing should be hidden behind a press or a hover from people with little use of their hands. It leaves out the combobox, since seven pictures are easier than typing, and uploads, since this toolchain can't strip a photo of where it was taken.

## Putting it online
Stet's pages are experimental. If you change a saved type, run `stet accept` and commit saved/.

For a hosting service, run `stet release --verify --target x86_64-linux-gnu` and then `stet deploy docker`, which adds a Dockerfile and out/backup. Ship everything in out/, and give it these settings. `stet doc DEPLOY BACKUPS` has the rest.
- HOST=0.0.0.0 serves other machines, and PORT is 8080 by default. HOSTS lists the names that people call it by, separated by commas, such as notes.example.com or a router's nas.lan or nas.fritz.box. The server refuses any other, apart from an address or a local name such as localhost.
- STET_BEHIND_PROXY=https says that a proxy in front of it handles TLS. With no proxy, as on a local network, set it to `none`. Passwords and cookies then travel unencrypted.
- DATA is the folder that it saves in, which has to be on a disk that lasts. After the first start, set DATA_THERE=1, so that it won't start empty if that disk is missing. Back it up with `out/backup --from FOLDER --to NEW_FOLDER`, and never with cp.
- ADMIN_EMAIL and ADMIN_PASSWORD add a coordinator. Use an address that's yours, since its mail can reset the password. If no coordinator can sign in, a new address adds another. Any coordinator can demote or disable the others.
- SMTP is the mail relay's HOST:PORT, and SMTP_LOGIN is user:password@HOST if it needs a login. MAIL_FROM is the sender's address, and SITE_URL is where a mail's links lead.
