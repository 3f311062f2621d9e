# The Whole Year's Review

A performance review notebook. Through the year, a manager writes short dated notes about an employee, each with a quality and a mark, and the employee can respond to them. The app averages each quarter by itself, gives the quarters equal weight, and sets that result beside the manager's rating. It points out missing and crowded quarters, notes that were marked in hindsight, and a rating that leans or rests on the last six weeks, or hangs on one note. A rating with a red finding can't be signed without a reason. A signed review keeps the notes that it was based on, and the names that it was signed with.

    stet run --watch    # serves it at http://127.0.0.1:8081, and needs Node 22.15 or later
    stet prove          # proves the claims
    stet test --scripts
    slow/both_years.sh  # tries the largest notebook

To try it from an empty start:
1. Start it with an admin: `ADMIN_EMAIL=admin@example.com ADMIN_PASSWORD=try-the-whole-year stet run --watch`.
2. Open http://127.0.0.1:8081, and sign in with those. Under "People", invite Eli as eli@example.com.
3. `stet run` prints the mail that it would send. Open its link in a second browser or a private window, choose a password, and sign in as Eli.
4. As the admin, go to "Home", choose "Add someone" and give Eli's address. As Eli, accept.
5. As the admin, choose Eli and write a note. Notes can be dated last year too, so you can try a whole review at once.

Joining is by invitation alone. Staff can invite people, disable them, and remove a manager who has left. Admins also give roles, and can demote or disable each other. Neither role opens anyone's notebook. Once someone has joined, only they can change their name, under "Your account". NOTES.md has all the rules.

Nobody can disable their own manager, though other staff can, by their ranks. So a lone admin has to appoint someone else to do it. The app can't tell whether two accounts are one person, so an admin who invites a second account of their own can disable or remove their manager from that.

## What's proved and what's tested
The proofs take the store's word for what it does with rows, and say nothing of a call that panics.

### What's saved
Proved for every mutation, and checked again at each save. These are about changes, so they don't vouch for rows that an earlier release saved.
- Nobody becomes my manager unless they sent a request to my address and I accepted, and I can't remove my own.
- Only my manager adds, edits or deletes notes about me, and only their own. Only I change my responses.
- A new note, date or mark is recorded as marked on the day of that change, and nothing else moves that day. For every mutation, that's to within a day of the date in UTC. For adding and editing a note, it's the exact day in the server's time zone.
- A note is never given a date from before last year.
- An edited note says so, and has the day of its last edit, which nothing else moves. A note keeps the day that it was first written. Both days are as exact as the day that it's marked.
- When a note's date or mark is first changed after its seven days, it keeps the ones that it had, and nothing changes those afterward. The days are counted as they are for deleting, below.
- A withdrawn note is never edited or brought back.
- A note that has a response, or is past its seven days, is never deleted or redated into another year. Nor is one from before its first day was saved. For every mutation, those days are counted in UTC with one to spare. For deleting and editing a note, they're exact, in the server's time zone.
- A response keeps the note's wording from when it was written, and from when it was last edited.
- Only my manager signs my review, and its date is within a day of the signing. It holds just the notes of its year, each with its response, and keeps the withdrawn ones apart. It keeps my name, its signer's and its notes' authors' as they stood. Its figures and findings are those that the counted ones gave on that date.
- A review has a reason that isn't blank if its rating is off, leans on the last six weeks or rests on them, and otherwise has none.
- Only I acknowledge my review. Neither it nor the acknowledgment is ever changed or removed.

It's also proved that signing saves the year, rating and summary that were sent, and no reason but the signer's. So is that a call to disable the caller's own manager is refused, and the compiler checks that no other code disables an account.

A call to change my name is proved to save the name that it returns, and to alter nothing else in the app's own tables but its record of the names that people joined under. If my name stays the same, it alters nothing. Afterward, every signed review is sent just as it was before, even one that kept no names. That the name is the one that was typed, and that my password, role and sessions stay, is only tested.

### The figures
Proved of the figures that the screens are given:
- A quarter's average is the mean of its notes, and the year's result is the mean of the averages that are shown, each to the nearest hundredth. A missing quarter can't pull the result below the worst quarter. Each quality's averages and result are worked out in the same way.
- A quarter is called missing just when it has begun and has no notes.
- A quarter is called crowded, a note recent or marked in hindsight, and a rating off or leaning on the last six weeks, just when the limits in NOTES.md say so.
- The earlier result is worked out in the same way, from just the notes before the last six weeks.
- A rating rests on those weeks, hangs on one note or gets the green tick just when NOTES.md says so. So it never gets the tick if leaving out those weeks, or any one note, upsets it. Leaving out the note that's named does upset it, and gives the result that's shown. Which of several is named is only tested.
- A notebook's figures, and those on the home screen, come from all of that year's notes except the withdrawn ones.
- A signed review is sent with the figures, the reason, the names and both lists of notes that were saved with it. A note is sent with its author's name, which in a notebook is the present one, and the days that it was written and last edited, and says whether it's edited or withdrawn. Its original date and mark are sent just when they differ from the present ones.

The proofs stop at the views. That a screen asks for the right person, year and day, counts the withdrawn notes, offers Delete, Withdraw or Disable when it should, judges a proposed rating and asks for its reason, and draws and words what it's given, is only tested. So is that the screen of a signed review works out no figures of its own, that it and its link show the names that it kept, and that the team table has the newest review's rating and finding. The words "six weeks" and "half a point" are the page's, and aren't saved with a review.

Reviews from before figures were saved get theirs from today's arithmetic as they're loaded, without the earlier result or the two findings that came with it. That's tested, and `stet check` refuses a change to the arithmetic that would alter them. Reviews from before withdrawn notes, earlier results or reasons were kept have none, and older drafts open with an empty reason. Reviews from before names were kept show those that their people joined under. That's tested on data that earlier releases saved.

### Who can read what
- It's proved that a notebook opens for its employee and their current manager, and for nobody else. The compiler checks that a query has no other way to look inside a note, a response, a review or a draft. That each query opens it with the real user and the saved list of managers is only tested, except for those below.
- It's proved that anyone else who asks for a notebook, one of its years or one of its reviews gets the same answer, whatever is saved.
- It's proved that a change of name makes no difference to who is sent a notebook, one of its years or one of its reviews. That a name doesn't decide who may write is only tested, beyond the rules under "What's saved".
- It's proved that saving a draft changes nothing in the notebooks, reviews, news or errands that anyone else is sent, or in any one person's row of their home screen.

The rest is only tested: that the home screen's lists and the mutations' refusals give nothing away, such as by a count. Those tests play a scene twice, differing in a note, a response, a draft, a review, an acknowledgment or an address. Between them, their outsiders include an admin, a former manager, and a new manager beside the old one's draft. Nothing checks how long a reply takes. The saved files aren't encrypted, so whoever runs the server can read them.

### Not proved
Checked on every call: a note isn't dated later than the day that it was marked, only staff add an account or set someone else's name or address, nobody else changes my name once I've joined, the name that I joined under is kept for good, an account's address never changes, and the server's date is within a day of UTC's.

Only tested: that a valid name, note, edit, deletion, withdrawal, response, draft, signing or acknowledgment is accepted, that a review gets the exact day of its signing, that a call to join or a change of name sends no mail, that a new name reaches open screens and stops no signing, deletion or withdrawal, who may disable whom by rank, the reminders and the news, the limits on sizes, that typing is kept, screens that are out of date, races, lost replies and crashes.

The generated requests use fixed seeds, and don't get every route to save. `stet test` lists those that they miss, which have scenes that are written by hand. The search about reviews fails if it saves no draft.

## Finding your way
- share/ has the arithmetic. Start with scores.stet and assessment.stet. footing.stet says what a rating rests on, and when it needs a reason.
- src/ is the server. state.stet and records.stet have what's saved, rules.stet has the rules for changing it, access.stet says who may see what, and privacy.stet has the proofs about leaks and names.
- site/ is the page, which starts in site/src/app.stet. Its tests are in src/screens/.

The page uses Stet's look, data tables, dialogs, menus, tabs, toasts, tooltips and icons. Stet has no chart, so that's drawn here. We left its combobox, since a list of people to pick from would show anyone who joins who else has, and six qualities fit in a plain select.

## Putting it online
Stet's pages are experimental, and `stet doc KNOWN.pages` lists their known bugs.

For a hosting service, run `stet release --verify --target x86_64-linux-gnu` and then `stet deploy docker`, which adds a Dockerfile and out/backup. Ship everything in out/, and give it these settings. `stet doc DEPLOY BACKUPS` has the rest.
- HOST=0.0.0.0 serves other machines, and PORT is 8080 by default. HOSTS lists the names that people call it by, separated by commas, such as notes.example.com or a router's nas.lan or nas.fritz.box. The server refuses any other, apart from an address or a local name such as localhost.
- STET_BEHIND_PROXY=https says that a proxy in front of it handles TLS. With no proxy, as on a local network, set it to `none`. Passwords and cookies then travel unencrypted.
- DATA is the folder that it saves in, which has to be on a disk that lasts. After the first start, set DATA_THERE=1, so that it won't start empty if that disk is missing. Back it up with `out/backup --from FOLDER --to NEW_FOLDER`, and never with cp.
- TZ is your organization's time zone, such as Europe/Berlin, which decides when a day and a quarter end.
- ADMIN_EMAIL and ADMIN_PASSWORD add an admin. Nobody can be invited until there is one. Use an address that's yours, since its mail can reset the password. If no admin can sign in, a new address adds another.
- SMTP is the mail relay's HOST:PORT, and SMTP_LOGIN is user:password@HOST if it needs a login. MAIL_FROM is the sender's address, and SITE_URL is where a mail's links lead. Invitations need these.
