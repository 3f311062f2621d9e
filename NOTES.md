# Notes

## Open questions
- Should an account whose address is outside ASCII be marked where its address is shown? It keeps its team, so a review that it signs can still seem to be from the colleague whose address it looks like. Nothing marks it today.

## Rules that must always hold
Who may see and do what:

| Person | May see | May do |
|-|-|-|
| A visitor | Nothing | Sign in, or choose a password by a mailed link |
| Anyone who has joined | The requests that they've sent or been sent | Change their own name, and ask to be someone's manager |
| An employee | Their own notes, responses, figures and signed reviews | Accept a manager, respond to a note, acknowledge a review |
| Their manager | The same, and their own draft of a review | Write notes, propose a rating, sign a review, step down |
| Staff and admins | The accounts, and who manages whom | Invite and disable people, and remove someone else's manager |

1. Only I and my manager can read my notes, responses and reviews. Staff and admins can't.
2. Nobody becomes my manager unless they asked and I accepted. I'm never my own manager.
3. I can't drop or swap my manager to get a kinder one. They step down, or staff other than me remove them.
4. Only my manager writes notes about me, and only under their own name.
5. Nobody can edit or remove another person's words, whether a note, a response or a comment.
6. A note that has a response, or is past its seven days, never leaves its year. My response keeps the wording that it answered, both when I wrote it and when I last edited it.
7. A note is never dated later than the day that it was marked, which is the day that its date or its mark was really last set.
8. Each quarter is averaged by itself, and the quarters count equally, however many notes they have.
9. A quarter without notes is shown as missing and left out of the average. It never counts as zero.
10. Only my manager can sign my review, and it holds every note of its year, counted or withdrawn, with its response. Only the counted ones make its figures.
11. A signed review never changes, and keeps its notes, responses, names, figures, findings and reason as they were when it was signed.
12. Nobody learns anything of a draft of a review, or of its reason, but the manager who wrote it.
13. A withdrawn note is never edited, and never counts again.
14. Nobody can disable their own manager, not even an admin.
15. Nobody joins without an invitation from staff, apart from an admin in the server's settings. Accounts that joined by themselves earlier stay.
16. A rating that's off, leans on the last six weeks or rests on them is never signed without its signer's reason. Reviews from before reasons were kept have none.
17. A rating never gets the green tick if leaving out the last six weeks, or any one note, upsets it. Reviews from before that was checked keep the finding that they were signed with.
18. When a note's date or mark is changed after its seven days, it keeps the date and mark that it had before the first such change, for good.
19. Once I've joined, nobody but me changes my name.
20. A name never gives anyone access to anything, or takes any away.
21. Nobody becomes my manager from an address with a character outside ASCII.
22. Whatever anyone calls themselves, I can tell whose notebook I'm writing in, and who signed a review.
23. Every signed review can be reached from its notebook, for good.

## Other rules

### Names
- A name has up to 100 characters, isn't blank, and is shown as it was typed. Two people may share one.
- A manager is shown the employee's address with their name: in the team table, at the head of the notebook, in the form for a new note, and when asked to confirm a signing. It's set apart from the name, and no name alters how it reads.
- Anyone can change their own under "Your account", as often as they like, with no password. Saving the present name changes nothing. Until someone has joined, inviting them again replaces theirs.
- If a name is changed in another tab while it's being typed, the first save is stopped to say so, as with any other edit.
- A new name is shown at once, on open screens and on earlier notes, responses and news too, but not in a review that's already signed.
- A signed review keeps the names of its employee, its signer and its notes' authors. That covers its link on the Review tab, and its acknowledgment, even a later one. A review from before names were kept has those that its people joined under, since nobody could change theirs then.
- A signed review never shows present names. Its head gives its employee's and its signer's addresses, in print and in older reviews too, since an address never changes. No name in it can reverse the text around it.
- A change of name isn't an edit, isn't listed under "Lately" and sends no mail. It doesn't stop anyone from signing, or from deleting or withdrawing a note, on a screen from before it.

### Managers
- A manager asks, and the employee accepts. Staff can't appoint managers, or they could appoint themselves and read anyone's notes.
- A new manager reads the old one's notes, so that a review after a handover rests on the whole year.
- A request goes to an email address, and waits there if its owner hasn't joined yet. The sender isn't told whether they have. No mail is sent, and a request isn't an invitation.
- A request is headed by its sender's confirmed address. Their name is shown apart from that, since anyone can choose any.
- An invitation to an address with a character outside ASCII is refused, and says why. A domain's ASCII form, such as xn--bcher-kva.de, is accepted, and is shown in that form.
- An account that has such an address, from earlier or from ADMIN_EMAIL, keeps its sign-in and its team. It can't ask to manage anyone. Its waiting requests are neither shown to the people asked nor accepted, though it can still cancel them.
- Stepping down hides the notebook at once. The manager's draft stays hidden from everyone, and is theirs again if they return.
- Staff can still enable their own manager, and an admin can still change their role.
- A few unusual addresses can have an account but can't be sent a request, such as one with a slash.
- Someone can have 100 requests waiting for an answer.

### Notes and responses
- A note has a date, one of six qualities, a mark from 1 to 5, and up to 1,000 characters. A response has up to 1,000 too, and a note has at most one.
- A note can be dated from January 1 of last year up to today, in the server's time zone. An older note can keep its date through an edit. A notebook holds 500 notes a year, including the withdrawn ones.
- A notebook offers both people this year, last year, and any other that has a note or a signed review. A draft doesn't count.
- A note can be deleted, or redated into another year, only while it has no response, and only on the day that it was first written or in the seven days after, in the server's time zone. No edit restarts those days. A note from before that day was saved counts as past them.
- Where a note can't be deleted, its author is offered Withdraw: it stays readable and stops counting. Withdrawing it again changes nothing. If its response is deleted within its seven days, it can be deleted too.
- A half-written note or edit stays on the manager's device until they save it, press Cancel or sign out. Escape only puts it aside.
- Unsent words, in any form, may be erased when a session ends by itself, as they are at a sign-out.
- An edited note says on which day it was last edited, or just "edited" if that was before such days were saved. Withdrawing isn't an edit, and nor is saving a note unchanged.
- Changing a note's date or its mark counts as marking it afresh on that day. Changing its words or its quality doesn't.
- A note's original date and mark are both shown whenever either differs from the present one, in the notebook and in a review, even if the note is withdrawn. Only the present ones count. A change from before originals were kept left none.
- Words that an edit replaces aren't kept, except by a response.
- A note in the wrong notebook is reworded and withdrawn. Nobody removes it after its seven days.

### Figures and findings
- A year is a calendar year, in calendar quarters.
- Each quarter's average is rounded to two decimals, halves up. The year's result is the average of those, rounded in the same way, so that anyone can check it from the screen.
- A quarter that hasn't begun is shown as still to come, and not as missing.
- A quarter is crowded if it has at least 4 notes, over a third of the year's, and over twice the average of the other finished quarters.
- The last six weeks are the 42 days that end today, or on December 31 once the year is over.
- The earlier result is the year's result from just the counted notes that are dated before those weeks. Both people see it beside the whole year's, on the Review tab and in a signed review, with a dash if there's none. A review from before it was kept has no line for it.
- A review points out when over half of its notes are from those weeks.
- A rating is off if it's more than half a point from the year's result. It leans on the last six weeks if their average is also at least halfway from the result to the rating.
- Another result upsets a rating if it's more than half a point from the rating and at least 0.20 from the year's result, going by the rounded figures. Having no result upsets it too.
- A rating within half a point of the year's result rests on the last six weeks, in red, if the earlier result upsets it. Otherwise it hangs on one note, as a warning, if the result without some single counted note upsets it. Otherwise it gets the green tick.
- Of several such notes, the one that's named moves the result most, then is the latest dated, then the latest written.
- A note that's marked more than 30 days after its date is pointed out as hindsight, since backdating can fill an empty quarter.
- The employee sees the same figures and findings as the manager, apart from those about a draft's rating.

### Reviews
- Signing takes a rating from 1 to 5, a summary of up to 4,000 characters, and at least one note that counts. No finding stops it, but some need a reason.
- A reason has up to 1,000 characters, isn't blank, and is apart from the summary. The form asks for it as soon as a rating that needs one is chosen, and the server judges the need on the day of signing.
- A signed review shows its reason under the finding, in print too. One that isn't needed is left out of the review. A draft keeps it whatever its rating, and the form goes on showing it, and says that it will be left out.
- A review lists its withdrawn notes apart, and says beside its findings how many there are, if any. That number is shown before signing too. They enter no other finding. A review from before they were kept says nothing about them.
- Discarding a draft leaves the form empty, with no rating, reason or summary, whether those were saved or only typed, in any tab of that browser. None of it comes back. If the manager doesn't confirm, or the discard is refused, their typing stays.
- If a year's last note stops counting, its draft can still be read and discarded, but not saved again or signed.
- Signing is refused if the year's notes, responses, reviews or draft have changed since the manager saw them.
- A year can be reviewed before it's over, and again later, up to 12 times. The newest review stands, and the earlier ones stay readable.
- A review that's signed before October 1 of its own year, in the server's time zone, covers only part of it. That goes for older reviews too. Its own figures and findings stay as they were signed.
- A year never closes, since an appeal can come late. A manager can change their own marks in any year, and sign a review that replaces a predecessor's.
- The employee can acknowledge each review once, with a comment if they like. That's final too.
- Signing doesn't lock the notebook. Later changes move the notebook's figures, and not the review's.

### The home screen
- The team table shows the rating of each person's newest signed review of that year, with a short label for its finding as signed, even while a new draft is open. A review that covers only part of its year is labeled "Part of the year", in place of "Agrees" or beside any other finding.
- It reminds a manager of anyone whose last year has notes that count but no review, or only reviews that cover part of it, unless it has all 12. It reminds an employee of a year's latest review until they acknowledge it.
- It lists the last eight things that the user's managers have done in their notebook, or that their reports have done in theirs. Deletions aren't listed.
