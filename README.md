# The Whole Year's Review

A performance review notebook. Through the year, a manager writes short dated notes about an employee, each with a quality and a mark, and the employee can respond to them. The app averages each quarter by itself, gives the quarters equal weight, and sets that result beside the manager's rating. It points out missing and crowded quarters, notes that were marked in hindsight, and a rating that leans on the last six weeks. A signed review keeps the notes that it was based on.

    stet run --watch    # serves it at http://127.0.0.1:8081, and needs Node 22.15 or later
    stet prove          # proves the claims
    stet test --scripts

To try it, join as two people in two browsers. `stet run` prints the codes that it would mail. As one, choose "Add someone" and give the other's address. As the other, accept. Notes can be dated last year too, so you can try a whole review at once.

Anyone can join, unless share/joining.stet says otherwise. Staff can invite people, disable them, and remove a manager who has left. Admins also give roles, and can demote or disable each other. Neither role opens anyone's notebook. NOTES.md has all the rules, and the open questions.

## What's proved and what's tested
Proved for every mutation, and checked again at each save:
- Nobody becomes my manager unless they asked and I accepted, and I can't remove my own.
- Only my manager adds, edits or deletes notes about me, and only their own. Only I change my responses.
- A note with a response isn't deleted, and the response keeps the wording that it answered.
- Only my manager signs my review, and only I acknowledge it. Neither is ever changed or removed, and nor are the review's copies of its notes.

Proved of the functions that decide:
- A notebook opens for its employee and their current manager, and for nobody else. The compiler checks that a query has no other way to look inside a note, a response, a review or a draft. That nothing leaks in another way, such as by a count, is only tested.
- A quarter's average is the mean of its notes, and the year's result is the mean of the quarters that have notes, each to the nearest hundredth. A missing quarter can't pull the result below the worst quarter. Picking the year's notes, and leaving out the withdrawn ones, is only tested.
- A quarter is called missing just when it has begun and has no notes. One with no more than a fourth of the notes is never called crowded.
- A rating is said to agree just when no other would be nearer to the result. It's never said to lean on weeks that point the other way.

Checked at every signing, but not proved: a review holds every note that counted in its year, with its response.

Only tested: everything on the screens, the exact limits for crowded, recent and hindsight, the limits on dates and sizes, screens that are out of date, races, lost replies and crashes. The saved files aren't encrypted, so whoever runs the server can read them.

## Finding your way
- share/ has the arithmetic. Start with scores.stet and assessment.stet.
- src/ is the server. state.stet and records.stet have what's saved, rules.stet has the rules for changing it, and access.stet says who may see what.
- site/ is the page, which starts in site/src/app.stet. Its tests are in src/screens/.

The page uses Stet's look, data tables, dialogs, menus, tabs, toasts, tooltips and icons. Stet has no chart, so that's drawn here. We left its combobox, since a list of people to pick from would show anyone who joins who else has, and six qualities fit in a plain select.

## Putting it online
Stet's pages are experimental, and `stet doc KNOWN.pages` lists their known bugs.

For a hosting service, run `stet release --verify --target x86_64-linux-gnu` and then `stet deploy docker`, which adds a Dockerfile and out/backup. Ship everything in out/, and give it these settings. `stet doc DEPLOY BACKUPS` has the rest.
- HOST=0.0.0.0 serves other machines, and PORT is 8080 by default. HOSTS lists the names that people call it by, separated by commas, such as notes.example.com or a router's nas.lan or nas.fritz.box. The server refuses any other, apart from an address or a local name such as localhost.
- STET_BEHIND_PROXY=https says that a proxy in front of it handles TLS. With no proxy, as on a local network, set it to `none`. Passwords and cookies then travel unencrypted.
- DATA is the folder that it saves in, which has to be on a disk that lasts. After the first start, set DATA_THERE=1, so that it won't start empty if that disk is missing. Back it up with `out/backup --from FOLDER --to NEW_FOLDER`, and never with cp.
- TZ is your organization's time zone, such as Europe/Berlin, which decides when a day and a quarter end.
- ADMIN_EMAIL and ADMIN_PASSWORD add an admin. Use an address that's yours, since its mail can reset the password. If no admin can sign in, a new address adds another.
- SMTP is the mail relay's HOST:PORT, and SMTP_LOGIN is user:password@HOST if it needs a login. MAIL_FROM is the sender's address, and SITE_URL is where a mail's links lead.
