# Riders Say When It's Fixed

A web app for a wheelchair workshop in Jordan, in Arabic and English. Riders post the faults that keep coming back, and back the ones that they share. A mechanic takes up the most backed and offers a remedy. Its backers then say whether that worked, failed or hasn't reached them, and only they can close the problem. A failed remedy sends it back to the queue with all its support.

NOTES.md has the rules, who may do what, and the questions that the brief left open.

## Trying it

    ADMIN_EMAIL=you@example.com ADMIN_PASSWORD='a long password' stet run --watch

Open http://127.0.0.1:8081 and sign in with those, as the workshop's coordinator. Under People, invite a mechanic and a few riders, or let riders join and confirm them there. `stet run` prints each mail in place of sending it. The server also starts with no settings, but then there's no coordinator to confirm anyone.

`stet test` runs the tests, and `stet prove` the proofs. The tests and `stet run --watch` need Node 22.15 or later.

## What's proved

These are proved of every change that the server can make, and checked again before each is saved:

- A problem is solved only when at least two-thirds of the backers on its remedy's list say that it worked, and only in a change that one of those riders makes.
- That list is the problem's backers at the moment of the offer. Neither it nor the remedy's words change afterward.
- Only a rider on the list gives or changes a verdict, and only their own.
- A new remedy starts with no verdicts. Earlier remedies and solved problems never change.
- A remedy fails only when more than a third of its backers say so, and is withdrawn only by its mechanic or a coordinator. Either way the problem returns to the queue with the same backers.
- Only a mechanic takes up a problem, and never while another in the queue has more backers. Only that mechanic offers its remedy.
- Riders add only their own backing. Nobody else removes it, except a coordinator once they're no longer a rider. Telling who is still a rider is only tested.
- Only its author rewords or deletes a problem, and only while it's in the queue with no other backer and no earlier remedy.

Those would all hold if every verdict were refused. So it's also proved that the function which records a verdict keeps any backer's for the remedy that's on trial, refuses one that names another remedy, and leaves no remedy on trial once its verdicts have decided it. That the page's call reaches this function, and that the result is saved, is only tested.

Only one function can read a saved phone number or town, and it's proved to give them only to their owner, a mechanic or a coordinator. That no reply carries them further is tested.

The proofs take Stet's own store and accounts on trust. They go by accounts, so they can't tell if a coordinator has confirmed one person twice.

## What's only tested

Everything else: all that the page shows, including whose verdict is missing; who may read what; ties in the queue, and one problem to a bench; the mail; and stale screens, races, lost replies and restarts. That nobody judges their own remedy is checked whenever one is made. No native speaker has reviewed the Arabic.

## Finding your way

- src/problem.stet has a problem's life, and share/tally.stet the count that decides it.
- src/rules.stet has the rules that src/state.stet holds every change to. src/access.stet says who may do what.
- The other files in src/ export what the page calls, and the .tests files beside them play it as several people.
- site/src/ is the page, which starts in app.stet. After changing its words, run `stet build`, which lists what site/catalogs/ar.json lacks.

The page uses Stet's look, data table, dialogs, menus, toasts, avatars and icons. It leaves out tabs and tooltips, since nothing should be hidden behind a press or a hover from people with little use of their hands. It leaves out the combobox, since seven pictures are easier than typing, and uploads, since this toolchain can't strip a photo of where it was taken.

## Putting it online
Stet's pages are experimental. If you change a saved type, run `stet accept` and commit saved/.

For a hosting service, run `stet release --verify --target x86_64-linux-gnu` and then `stet deploy docker`, which adds a Dockerfile and out/backup. Ship everything in out/, and give it these settings. `stet doc DEPLOY BACKUPS` has the rest.
- HOST=0.0.0.0 serves other machines, and PORT is 8080 by default. HOSTS lists the names that people call it by, separated by commas, such as notes.example.com or a router's nas.lan or nas.fritz.box. The server refuses any other, apart from an address or a local name such as localhost.
- STET_BEHIND_PROXY=https says that a proxy in front of it handles TLS. With no proxy, as on a local network, set it to `none`. Passwords and cookies then travel unencrypted.
- DATA is the folder that it saves in, which has to be on a disk that lasts. After the first start, set DATA_THERE=1, so that it won't start empty if that disk is missing. Back it up with `out/backup --from FOLDER --to NEW_FOLDER`, and never with cp.
- ADMIN_EMAIL and ADMIN_PASSWORD add a coordinator. Use an address that's yours, since its mail can reset the password. If no coordinator can sign in, a new address adds another. Any coordinator can demote or disable the others.
- SMTP is the mail relay's HOST:PORT, and SMTP_LOGIN is user:password@HOST if it needs a login. MAIL_FROM is the sender's address, and SITE_URL is where a mail's links lead.
