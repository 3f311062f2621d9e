# The Whole Year's Review

This web app is a notebook for fair performance reviews. Through the year, a manager writes short dated notes about an employee, each with a quality and a mark from 1 to 5. The employee can respond to them, and only those two can open the notebook.

At review time, the app averages each quarter by itself and gives the quarters equal weight. It sets that result beside the manager's rating, and points out what's thin, such as an empty quarter or a rating that rests on the last six weeks. A signed review keeps the notes that it was based on.

## Trying it
These steps go from an empty start to a signed review, and give the same figures on any day. You need Stet, and Node 22.15 or later.

1. Start the app with an admin, who will also be the manager:

       ADMIN_EMAIL=admin@example.com ADMIN_PASSWORD=try-the-whole-year stet run

2. Open http://127.0.0.1:8080, and sign in with that address and password. Under "People", invite Eli as eli@example.com.
3. `stet run` prints the mail that it would send. Open its link in a second browser or a private window, choose a password, and sign in as Eli.
4. As the admin, go to "Home", choose "Add someone" and give Eli's address. As Eli, choose "Accept".
5. As the admin, choose Eli, and then choose last year at the top of his notebook. Use "Write a note" to add these six, all dated last year.

   | What happened? | When | Quality | Mark |
   |-|-|-|-|
   | Sent every report on time. | February 1 | Reliability | 3 Solid |
   | Wrote a clear audit. | May 1 | Craft | 3 Solid |
   | Found a new carrier in a day. | November 21 | Initiative | 5 Outstanding |
   | Covered two shifts. | November 24 | Teamwork | 5 Outstanding |
   | Missed no order in the rush. | November 27 | Reliability | 5 Outstanding |
   | Fit the plan on one page. | November 30 | Communication | 5 Outstanding |

6. Open the "Review" tab, and propose "4 Strong". Q1 and Q2 average 3.00 and Q4 averages 5.00, so the whole year is **3.67**. The last six weeks average **5.00**, and the earlier result, which leaves them out, is **3.00**. The app lists these findings:
   - The rating rests on the last six weeks
   - Q3 is missing
   - Q4 is crowded
   - Most notes are from the last six weeks
   - Marked in hindsight: 6 of 6 notes
7. The first finding is red, so the form asks for a reason. Type "November was the real test." there, and "A steady year with a strong finish." as the summary. Choose "Sign the review", and then "Sign".
8. As Eli, follow the reminder on the home screen. The signed review has the same figures and findings, the reason and all six notes. Choose "Acknowledge".

## Accounts
Joining is by invitation alone. Staff can invite people, disable those of a lower rank, and remove a manager who has left. Admins also give roles, and can demote or disable each other. Neither role opens anyone's notebook. Nobody can disable or remove their own manager, so a lone admin has to appoint someone else to do it. Everyone can change their own name and password under "Your account".

## Known limits
**Telling people apart**
- Names aren't checked, so go by addresses. A former manager's new name appears on their old notes, and a signed review keeps whatever names people had at that moment. Outside a signed review, a name with a right-to-left override can reverse the rest of its sentence.
- A lookalike address such as examp1e.com is possible. An account with an address outside ASCII, from an earlier release or ADMIN_EMAIL, keeps its sign-in and its team and isn't marked, so its reviews can seem to be a colleague's. Look for those under "People".
- An admin can invite a second account of their own, and disable or remove their manager from that.
- A disabled person's request to manage someone can still be accepted. A few addresses, such as one with a slash, can have an account but can't be sent a request.

**What can't be undone**
- Nobody can withdraw a former manager's note, even a false one. It counts in every later review of its year.
- Once a note is answered or past its seven days, nobody can remove it, even from the wrong notebook. Its author can reword and withdraw it, but a response goes on quoting the old words. Apart from that and a signed review, nothing shows the words that an edit replaces.
- A departing manager can use up a year's 12 reviews, and leave their successor none.

**Signing**
- A manager who is stopped because the year has changed isn't told what changed, and can press again without reading a new response.
- If a rating comes to need a reason at midnight, during the signing, a reason that was typed for another rating is published.
- A reason, a summary or a name can look blank, since a character such as the empty Braille cell is accepted.
- A signed review dates a response in its reader's time zone, so that can seem to come after the signing.

**Words that are lost or left behind**
- Unsent words can be lost when a session ends, and an employee's unsent response or comment may not outlast a closed tab. Discarding a draft doesn't erase what was typed on another device.
- The saved files aren't encrypted. Whoever runs the server can read them, including a deleted note's words.

## What's proved and what's tested
NOTES.md has the rules that this page doesn't give. Below, "I" am an employee.

### Proved
The proofs are about the server and the arithmetic. They trust Stet's store to keep what it's given, and say nothing of the screens, of a call that panics, or of what an earlier release saved. A day is proved exactly when a note is added, edited or deleted, and otherwise to within a day.

- **Privacy.** My notebook opens for me and my current manager, whatever anyone is called. Anyone else who asks for it gets the same answer, whatever is saved. A saved draft makes no difference to the notebooks, reviews, news, reminders or team rows that anyone but its author is sent.
- **Managers.** Nobody becomes my manager unless they asked from an ASCII address, and then only by something that I do. I can't remove or disable my own manager.
- **Notes.** Only my manager changes notes about me, and only their own. A note records the days that it was written, last edited and last marked, and keeps its original date and mark if they're changed after its seven days. One that's answered or past those days never leaves its year, and a withdrawn one is never edited or brought back.
- **Responses.** Only I change my responses, and each keeps the wording that it answered.
- **Figures.** For whatever notes they're given, the quarters' averages, the year's result, the earlier result and each quality's result are right to the nearest hundredth. A quarter is called missing or crowded, a note recent or hindsight, and a rating agreeing or not, just as NOTES.md says.
- **Signing.** Only my manager signs my review. It holds all of its year's notes with their responses, the figures that the counted ones gave and the names of that moment. It has a reason just if its rating needs one.
- **Signed reviews.** A signed review is never changed or removed, and only I acknowledge it. My notebook always offers it, and it's sent as it was saved, with both people's addresses, whoever changes their name.

### Checked on every call
The server refuses to save a change that breaks one of these, but they aren't proved.

- Only staff add an account, nobody is invited at an address outside ASCII, and an address never changes.
- Once I've joined, nobody else changes my name, and the one that I joined under is kept.
- A note isn't dated later than the day that it was marked.

### Only tested
- Each screen asks for the right person, year and day, and draws what it's sent. That includes Accept being the button that accepts, and a signed review working out no figures of its own.
- A notebook and the home screen are sent the right notes, figures, names, reminders and news. Some of the steps behind them are proved, but not the whole.
- The home screen's lists, refusals to save and the saving of a draft give nothing away to an outsider. Nothing checks how long a reply takes.
- A valid change is accepted, a review gets the exact day of its signing, and the right note is named when a rating hangs on several.
- Reviews, notes and drafts from earlier releases still load.
- The limits on sizes and ranks hold, typing is kept or discarded as it should be, and races, lost replies, crashes and screens that are out of date do no harm.

For a name that could reverse the text around it, the tests only check the markup that prevents it. The tests' generated requests don't get every route to save. `stet test` lists those that they miss, which have tests that are written by hand.

## Finding your way
- share/ has the arithmetic. Start with scores.stet and assessment.stet. footing.stet says what a rating rests on, and when it needs a reason.
- src/ is the server. state.stet and records.stet have what's saved, rules.stet has the rules for changing it, access.stet says who may see what, and privacy.stet has the proofs about leaks and names.
- site/ is the page, which starts in site/src/app.stet. Its tests are in src/screens/.

`stet prove` proves the claims, `stet test --scripts` runs the tests, and slow/both_years.sh tries the largest notebook. While you edit, `stet run --watch` serves the app at http://127.0.0.1:8081. Its mailed links still say 8080, where the page may be blank, so change their port. Read AGENTS.md before you change anything.

The page uses Stet's look, data tables, dialogs, menus, tabs, toasts, tooltips and icons. Stet has no chart, so that's drawn here. We left its combobox, since a list of people to pick from would show every member who else has joined, and six qualities fit in a plain select.

## Putting it online
Stet's pages are experimental, and `stet doc KNOWN.pages` lists their known bugs.

For a hosting service, run `stet release --verify --target x86_64-linux-gnu` and then `stet deploy docker`, which adds a Dockerfile and out/backup. Ship everything in out/, and give it these settings. `stet doc DEPLOY BACKUPS` has the rest.
- HOST=0.0.0.0 serves other machines, and PORT is 8080 by default. HOSTS lists the names that people call it by, separated by commas, such as notes.example.com or a router's nas.lan or nas.fritz.box. The server refuses any other, apart from an address or a local name such as localhost.
- STET_BEHIND_PROXY=https says that a proxy in front of it handles TLS. With no proxy, as on a local network, set it to `none`. Passwords and cookies then travel unencrypted.
- DATA is the folder that it saves in, which has to be on a disk that lasts. After the first start, set DATA_THERE=1, so that it won't start empty if that disk is missing. Back it up with `out/backup --from FOLDER --to NEW_FOLDER`, and never with cp.
- TZ is your organization's time zone, such as Europe/Berlin, which decides when a day and a quarter end.
- ADMIN_EMAIL and ADMIN_PASSWORD add an admin. Nobody can be invited until there is one. Use an address that's yours, since its mail can reset the password. If no admin can sign in, a new address adds another.
- SMTP is the mail relay's HOST:PORT, and SMTP_LOGIN is user:password@HOST if it needs a login. MAIL_FROM is the sender's address, and SITE_URL is where a mail's links lead. Invitations need these.
