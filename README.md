# Route Up the Mountain

Visitor registration for a high observatory. The manager lists the overnight stops and sets the site's ascent policy. Astronomers say where they'll sleep on the way up, and as they do, the app marks the first night that breaks the policy, shows the earliest arrival that the stops allow, and offers a route that works. The manager approves itineraries or sends them back, and sees who is expected where each day.

It checks the policy that it's given, and isn't medical advice. [NOTES.md](NOTES.md) has the rules, and the questions that the brief left open.

## Starting it

    ADMIN_EMAIL=you@example.com ADMIN_PASSWORD=a-long-password stet run --watch

That needs Node 22.15 or later. Open http://127.0.0.1:8081, sign in, and press "Set up the route". Anyone can join as a visitor, with a code that's mailed to them, and `stet run` prints the mail. An admin appoints managers under People, and can demote or disable any other admin.

`stet prove --thorough` and `stet test --thorough --scripts` check it. After changing a saved type, run `stet accept`.

## What's proved
The proofs are about calls that return, and take Stet's store on trust.

Of every change that the server can make (src/state.stet):
- Any edit removes approval.
- An itinerary is only approved if it's complete and meets the policy as it is then.
- Only a manager approves or sends back, and never their own itinerary.
- Only a manager changes the stops or the policy, and afterward nobody who has yet to arrive holds an approval that they don't allow.
- Only its visitor registers, edits or cancels an itinerary, and nobody can once the visit is over.
- Every change to an itinerary gives it a new revision. The lookup that decisions use refuses any revision but the saved one. That each decision uses it, and that the page sends the revision which the manager read, is only tested.

Of the check (share/):
- A night is blamed exactly when it's too high after the night before, or skips a rest that's due. The night after a missing one isn't judged. Which reason is given is only tested.
- An itinerary is incomplete exactly when a night has no listed stop.
- The night that's picked for marking is the first that's blamed.
- The search for the fastest way up gives a route by listed stops on which no night is at fault, and no such route is shorter. It finds one whenever there is one within 30 nights. Turning that route into a plan and a date is only tested, against trying every plan on small mountains.

Of privacy (src/access.stet):
- Apart from the server's rules, only one function can look inside a saved itinerary, and it does so just for its visitor or a manager. That each export passes it the real caller, and that no reply hints at someone else's itinerary, is only tested.

## What's only tested
Everything on the page, who is expected each day, the arithmetic of dates and the refusal of past ones, mail, accounts, and that a fair request succeeds. The tests run the real page against the real server, with stale screens, races, lost replies and restarts.

## Where things are
- share/ has the policy, the check and the search, which both sides may use. Start at ascent.stet.
- src/ is the server, and src/scenes/ has the tests that go through the page.
- site/ is the page, which starts in site/src/app.stet.

The page uses Stet's look, data table, tabs, dialogs, toasts, tooltips, avatars and icons. It leaves out two parts that might have fitted: combobox, since a plain select does for 30 stops, and extra/sortable, since a night's place in the list is its date. The nights and the stops are short lists in a fixed order, so they aren't data tables.

## Putting it online
Stet's pages are experimental, and `stet doc KNOWN.pages` lists their known bugs.

For a hosting service, run `stet release --verify --target x86_64-linux-gnu` and then `stet deploy docker`, which adds a Dockerfile and out/backup. Ship everything in out/, and give it these settings. `stet doc DEPLOY BACKUPS` has the rest.
- HOST=0.0.0.0 serves other machines, and PORT is 8080 by default. HOSTS lists the names that people call it by, separated by commas, such as notes.example.com or a router's nas.lan or nas.fritz.box. The server refuses any other, apart from an address or a local name such as localhost.
- STET_BEHIND_PROXY=https says that a proxy in front of it handles TLS. With no proxy, as on a local network, set it to `none`. Passwords and cookies then travel unencrypted.
- DATA is the folder that it saves in, which has to be on a disk that lasts. After the first start, set DATA_THERE=1, so that it won't start empty if that disk is missing. Back it up with `out/backup --from FOLDER --to NEW_FOLDER`, and never with cp.
- ADMIN_EMAIL and ADMIN_PASSWORD add an admin. Use an address that's yours, since its mail can reset the password. If no admin can sign in, a new address adds another.
- SMTP is the mail relay's HOST:PORT, and SMTP_LOGIN is user:password@HOST if it needs a login. MAIL_FROM is the sender's address, and SITE_URL is where a mail's links lead.
