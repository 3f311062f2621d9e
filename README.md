# The Whole Year's Review

This web app is a notebook for fair performance reviews. Through the year, a manager writes short dated notes about an employee, each with a quality and a mark from 1 to 5. The employee can respond to them, and only those two can open the notebook.

At review time, the app averages each quarter by itself and gives the quarters equal weight. It sets that result beside the manager's rating, and points out what's thin, such as an empty quarter or a rating that rests on the last six weeks. A signed review keeps the notes that it was based on.

## Trying it
These steps go from an empty start to a signed review, and give the same figures on any day. You need Stet, and Node 22.15 or later.

1. Start the app with an admin, who will also be the manager:

       ADMIN_EMAIL=admin@example.com ADMIN_PASSWORD=try-the-whole-year stet run --watch

2. Open http://127.0.0.1:8081, and sign in with that address and password. Under "People", invite Eli as eli@example.com.
3. `stet run` prints the mail that it would send. Open its link in a second browser or a private window, choose a password, and sign in as Eli.
4. As the admin, go to "Home", choose "Add someone" and give Eli's address. As Eli, choose "Accept".
5. As the admin, choose Eli, and then choose last year at the top of his notebook. Use "Write a note" to add these six, all dated last year.

   | What happened? | When | Quality | Mark |
   |-|-|-|-|
   | Sent every report on time. | February 1 | Reliability | 3 Solid |
   | Wrote a clear audit. | May 1 | Craft | 3 Solid |
   | Found a new carrier in a day. | November 21 | Initiative | 5 Outstanding |
   | Covered two shifts. | November 24 | Teamwork | 5 Outstanding |
   | Missed no order in the rush. | November 27 | Reliability | 5 Outstanding |
   | Fit the plan on one page. | November 30 | Communication | 5 Outstanding |

6. Open the "Review" tab, and propose "4 Strong". Q1 and Q2 average 3.00 and Q4 averages 5.00, so the whole year is **3.67**. The last six weeks average **5.00**, and the earlier result, which leaves them out, is **3.00**. The app lists these findings:
   - The rating rests on the last six weeks
   - Q3 is missing
   - Q4 is crowded
   - Most notes are from the last six weeks
   - Marked in hindsight: 6 of 6 notes
7. The first finding is red, so the form asks for a reason. Type "November was the real test." there, and "A steady year with a strong finish." as the summary. Choose "Sign the review", and then "Sign".
8. As Eli, follow the reminder on the home screen. The signed review has the same figures and findings, the reason and all six notes. Choose "Acknowledge".

## Accounts
Joining is by invitation alone. Staff can invite people, disable those of a lower rank, and remove a manager who has left. Admins also give roles, and can demote or disable each other. Neither role opens anyone's notebook. Nobody can disable or remove their own manager, so a lone admin has to appoint someone else to do it. Everyone can change their own name and password under "Your account".

## Known limits
**Telling people apart**
- Names aren't checked, so go by addresses. A former manager's new name appears on their old notes, and a signed review keeps whatever names people had at that moment. Outside a signed review, a name with a right-to-left override can reverse the rest of its sentence.
- A lookalike address such as examp1e.com is possible. An account with an address outside ASCII, from an earlier release or ADMIN_EMAIL, keeps its sign-in and its team and isn't marked, so its reviews can seem to be a colleague's. Look for those under "People".
- An admin can invite a second account of their own, and disable or remove their manager from that.
- A disabled person's request to manage someone can still be accepted. A few addresses, such as one with a slash, can have an account but can't be sent a request.

**What can't be undone**
- Nobody can withdraw a former manager's note, even a false one. It counts in every later review of its year.
- A note in the wrong notebook can only be reworded and withdrawn once it's answered or past its seven days, and a response goes on quoting its old words. Otherwise, words that an edit replaces aren't kept.
- A departing manager can use up a year's 12 reviews, and leave their successor none.

**Signing**
- A manager who is stopped because the year has changed isn't told what changed, and can press again without reading a new response.
- If a rating comes to need a reason at midnight, during the signing, a reason that was typed for another rating is published.
- A reason, a summary or a name can look blank, since a character such as the empty Braille cell is accepted.
- A signed review dates a response in its reader's time zone, so that can seem to come after the signing.

**Words that are lost or left behind**
- Unsent words can be lost when a session ends, and an employee's unsent response or comment may not outlast a closed tab. Discarding a draft doesn't erase what was typed on another device.
- The saved files aren't encrypted. Whoever runs the server can read them, including a deleted note's words.

## What's proved and what's tested
The proofs trust Stet's store to keep what it's given, and say nothing of a call that panics. They don't cover the screens.

### What's saved
These are proved of every call that saves, and checked again at each save. They don't vouch for what an earlier release saved.
- Nobody becomes my manager unless they sent a request to my address, and then only by something that I do. That it takes pressing Accept is only tested.
- Nobody asks to be my manager, or becomes it, from an address with a character outside ASCII.
- I can't remove my own manager.
- Only my manager adds, edits or deletes notes about me, and only their own. Only I change my responses.
- A note records the day that it was written, the day that it was last edited, and the day that its date or mark was last set. Nothing else moves those days, and an edited note says that it's edited.
- A note is never given a date from before last year.
- When a note's date or mark is first changed after its seven days, it keeps the original ones for good.
- A withdrawn note is never edited or brought back.
- A note that has a response, or is past its seven days, is never deleted or moved to another year. An old note with no record of its first day counts as past them.
- A response keeps the note's wording from when I wrote the response, and from when I last edited it.
- Only my manager signs my review, and it records the day of signing.
- A review holds all of its year's notes and no others, each with its response, and with the withdrawn ones apart. It keeps the names that I, its signer and its notes' authors had then.
- A review's figures and findings are those that its counted notes gave on the day of signing.
- A review has a reason that isn't blank if its rating is off, leans on the last six weeks or rests on them. Otherwise it has none.
- Only I acknowledge my review. Neither it nor the acknowledgment is ever changed or removed.

For adding, editing and deleting a note, the days above are proved exactly, in the server's time zone. For signing and any other call, they're proved to within a day.

These are proved of one call each:
- Signing saves the year, rating and summary that were sent, and no reason but the signer's.
- A call to disable my own manager is refused. The compiler checks that no other code disables an account.
- Changing my name alters nobody else's, and no note, response, draft or manager. Every signed review is still sent just as it was, even an old one that kept no names. If my name stays the same, nothing is altered.

### The figures
The arithmetic is proved, for whatever notes it's given:
- A quarter's average is the mean of its notes, and the year's result is the mean of those averages, each to the nearest hundredth. A missing quarter can't pull the result below the worst quarter.
- Each quality's result is worked out in the same way. So is the earlier result, from just the notes before the last six weeks.
- A quarter is called missing just when it has begun and has no notes.
- A quarter is called crowded, and a note recent or marked in hindsight, just when NOTES.md says so.
- A rating is called off, leans or rests on the last six weeks, hangs on one note or gets the green tick just when NOTES.md says so. So it never gets the tick if leaving out those weeks, or any one note, upsets it.
- If a rating hangs on one note, leaving out the note that's named does upset it, and gives the result that's shown. Which of several is named is only tested.

A signed review is proved to be sent with the figures, reason, names and notes that were saved with it.

For a notebook and the home screen, the steps are proved: finding all of a year's notes, leaving the withdrawn ones out of the figures, and copying each note's days, original date and mark, and whether it's edited or withdrawn. That the server then sends those notes and figures, for the year that was asked for, is only tested.

Reviews from before figures were saved get theirs from today's arithmetic as they're loaded, without the earlier result or the two findings that came with it. `stet check` refuses a change to the arithmetic that would alter them. Reviews from before withdrawn notes, earlier results or reasons were kept have none, and older drafts open with an empty reason. Reviews from before names were kept show those that their people joined under. How all these old reviews and drafts load is only tested.

### Addresses, reminders and years
These are proved of what the server sends:
- I'm never sent a request from an address outside ASCII. That I'm sent the others is only tested.
- A notebook and a row of the team table come with their employee's address, and a signed review with its employee's and its signer's.
- Every signed review's year is among those that its notebook offers, that year lists it, and it opens for the employee and their current manager.

It's proved that a year needs reviewing just when it has a note that counts, fewer than 12 reviews, and none that was signed on or after its October 1. That the home screen asks this of last year, for each of my team, is only tested. So is the label "Part of the year".

### Who can read what
These are proved:
- A notebook opens for its employee and their current manager, and for nobody else. Anyone else who asks for it, one of its years or one of its reviews gets the same answer, whatever is saved.
- A change of name makes no difference to who can open them.
- A saved draft makes no difference to the notebooks, reviews, news, reminders or rows of the team table that anyone else is sent. That saving it leaves no other trace for them is only tested.

The compiler checks that a query has to open a notebook to look inside a note, a response, a review or a draft. That the home screen opens them as the real user is only tested.

It's also only tested that the home screen's lists, and refusals to save, give nothing away, such as by a count. Those tests play a scene twice, with a different note, response, draft, review, acknowledgment or address, and compare what an outsider is sent. Their outsiders include an admin, a former manager, and a new manager beside the old one's draft. Nothing checks how long a reply takes. The saved files aren't encrypted, so whoever runs the server can read them.

### Not proved
Checked on every call:
- A note isn't dated later than the day that it was marked.
- Only staff add an account or set someone else's name or address, and an account's address never changes.
- Nobody is invited at an address outside ASCII.
- Once I've joined, nobody else changes my name. The name that I joined under is kept for good.
- The server's date is within a day of UTC's.

Only tested:
- **Saving:** that a valid name, note, edit, deletion, withdrawal, response, draft, signing or acknowledgment is accepted, and that a review gets the exact day of its signing.
- **Names:** that the name I typed is the one that's saved, and the one that's shown outside signed reviews, on open screens too. That changing it keeps my password, role and sessions, makes no difference to what anyone may write, and stops no signing, deletion or withdrawal.
- **Screens:** that each asks for the right person, year and day, and draws what it's sent. That includes counting withdrawn notes, offering Delete, Withdraw or Disable, judging a proposed rating and asking for its reason, the rating and finding in the team table, and each address being apart from its name. That a name can't reverse an address, or the text of a signed review, was checked in pictures, and the tests only check the markup that prevents it.
- **A signed review's screen:** that it works out no figures of its own, and that it and its link show the names that it kept. The words "six weeks" and "half a point" are the page's, and aren't saved with a review.
- **The rest:** that a call to join or a change of name sends no mail, who may disable whom by rank, the reminders and the news, the limits on sizes, that typing is kept, that a discarded draft's is erased, screens that are out of date, races, lost replies and crashes.

The generated requests use fixed seeds, and don't get every route to save. `stet test` lists those that they miss, which have scenes that are written by hand. The search about reviews fails if it saves no draft.

## Finding your way
    stet prove          # proves the claims
    stet test --scripts # runs the tests
    slow/both_years.sh  # tries the largest notebook

- share/ has the arithmetic. Start with scores.stet and assessment.stet. footing.stet says what a rating rests on, and when it needs a reason.
- src/ is the server. state.stet and records.stet have what's saved, rules.stet has the rules for changing it, access.stet says who may see what, and privacy.stet has the proofs about leaks and names.
- site/ is the page, which starts in site/src/app.stet. Its tests are in src/screens/.

The page uses Stet's look, data tables, dialogs, menus, tabs, toasts, tooltips and icons. Stet has no chart, so that's drawn here. We left its combobox, since a list of people to pick from would show anyone who joins who else has, and six qualities fit in a plain select.

## Putting it online
Stet's pages are experimental, and `stet doc KNOWN.pages` lists their known bugs.

For a hosting service, run `stet release --verify --target x86_64-linux-gnu` and then `stet deploy docker`, which adds a Dockerfile and out/backup. Ship everything in out/, and give it these settings. `stet doc DEPLOY BACKUPS` has the rest.
- HOST=0.0.0.0 serves other machines, and PORT is 8080 by default. HOSTS lists the names that people call it by, separated by commas, such as notes.example.com or a router's nas.lan or nas.fritz.box. The server refuses any other, apart from an address or a local name such as localhost.
- STET_BEHIND_PROXY=https says that a proxy in front of it handles TLS. With no proxy, as on a local network, set it to `none`. Passwords and cookies then travel unencrypted.
- DATA is the folder that it saves in, which has to be on a disk that lasts. After the first start, set DATA_THERE=1, so that it won't start empty if that disk is missing. Back it up with `out/backup --from FOLDER --to NEW_FOLDER`, and never with cp.
- TZ is your organization's time zone, such as Europe/Berlin, which decides when a day and a quarter end.
- ADMIN_EMAIL and ADMIN_PASSWORD add an admin. Nobody can be invited until there is one. Use an address that's yours, since its mail can reset the password. If no admin can sign in, a new address adds another.
- SMTP is the mail relay's HOST:PORT, and SMTP_LOGIN is user:password@HOST if it needs a login. MAIL_FROM is the sender's address, and SITE_URL is where a mail's links lead. Invitations need these.
