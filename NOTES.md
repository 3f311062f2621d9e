# Notes

## Rules that must always hold
Who may see and do what:

| Person | May see | May do |
|-|-|-|
| A visitor | Nothing | Sign in, or choose a password by a mailed link |
| Anyone who has joined | The requests that they've sent or been sent | Change their own name, and ask to be someone's manager |
| An employee | Their own notes, responses, figures and signed reviews | Accept a manager, respond to a note, acknowledge a review |
| Their manager | The same, and their own draft of a review | Write notes, propose a rating, sign a review, step down |
| Staff and admins | The accounts, and who manages whom | Invite and disable people, and remove someone else's manager |

### People
1. Nobody joins without an invitation from staff, apart from an admin in the server's settings.
2. Only I and my manager can read my notes, responses and reviews. Staff and admins can't.
3. Nobody becomes my manager unless they asked, from an address that's all ASCII, and I accepted. I'm never my own manager.
4. I can't drop, swap or disable my manager to get a kinder one, even if I'm an admin. They step down, or staff other than me remove them.
5. Once I've joined, nobody but me changes my name. A name never gives anyone access to anything, or takes any away.
6. Whatever anyone calls themselves, I can tell whose notebook I'm writing in, and who signed a review.

### Notes
7. Only my manager writes notes about me, and only under their own name.
8. Nobody can edit or remove another person's words, whether a note, a response or a comment.
9. A note that has a response, or is past its seven days, never leaves its year.
10. My response keeps the wording that it answered, both when I wrote it and when I last edited it.
11. A note is never dated later than the day that it was marked, which is the day that its date or its mark was really last set.
12. When a note's date or mark is changed after its seven days, it keeps the date and mark that it had before the first such change, for good.
13. A withdrawn note is never edited, and never counts again.

### Figures
14. Each quarter is averaged by itself, and the quarters count equally, however many notes they have. One without notes is shown as missing and left out of the average. It never counts as zero.
15. A rating is never given the green tick if leaving out the last six weeks, or any one note, upsets it.

### Reviews
16. Nobody learns anything of a draft of a review, or of its reason, but the manager who wrote it.
17. Only my manager can sign my review, and it holds every note of its year, counted or withdrawn, with its response. Only the counted ones make its figures.
18. A rating that's off, leans on the last six weeks or rests on them is never signed without its signer's reason.
19. A signed review never changes. It keeps its notes, responses, names, figures, findings and reason as they were when it was signed, and it can be reached from its notebook for good.

## Other rules

### Names and addresses
- A name has up to 100 characters, isn't blank, and is shown as it was typed. Two people may share one. Its owner can change it as often as they like, with no password. Until they've joined, inviting them again replaces it.
- A new name is shown at once, on open screens and on earlier notes, responses and news too. It isn't an edit or news, sends no mail, and doesn't stop anyone from signing, deleting or withdrawing on a screen from before it. Saving the present name changes nothing.
- If a name is changed in another tab while it's being typed, the first save is stopped to say so, as with any other edit.
- A signed review never shows present names. It has those that its employee, its signer and its notes' authors had at signing, and so do its link on the Review tab and its acknowledgment, even a later one. No name in it can reverse the text around it.
- An address never changes, and is set apart from any name, so that no name alters how it reads. The sender's heads a request. A manager sees the employee's in the team table, at the head of the notebook, in the form for a new note and when confirming a signing. A signed review's head gives its employee's and its signer's, in print too.
- An invitation to an address with a character outside ASCII is refused, and says why. A domain's ASCII form, such as xn--bcher-kva.de, is accepted, and is shown in that form.
- An account that has such an address can't ask to manage anyone. Its waiting requests are neither shown to the people asked nor accepted, though it can cancel them.

### Managers
- A request goes to an email address, and waits there if its owner hasn't joined yet. The sender isn't told whether they have. No mail is sent, and a request isn't an invitation. Someone can have 100 waiting for an answer.
- Staff can't appoint managers, or they could appoint themselves and read anyone's notes.
- Stepping down hides the notebook at once. The manager's draft stays hidden from everyone, and is theirs again if they return.
- A new manager reads the old one's notes, so that a review after a handover rests on the whole year.

### Notes and responses
- A note has a date, one of six qualities, a mark from 1 to 5, and up to 1,000 characters. A response has up to 1,000 too, and a note has at most one.
- A note can be dated from January 1 of last year up to today. An older note can keep its date through an edit. A notebook holds 500 notes a year, including the withdrawn ones.
- A notebook offers both people this year, last year, and any other that has a note or a signed review. A draft doesn't count.
- A note's seven days are the seven after the day that it was first written, and no edit restarts them. Until they end, it can be deleted or redated into another year whenever it has no response, even if it once had one. A withdrawn note can be deleted on the same terms.
- Where a note can't be deleted, its author is offered Withdraw: it stays readable and stops counting. Withdrawing it again changes nothing.
- An edited note says on which day it was last edited. Withdrawing isn't an edit, and nor is saving a note unchanged.
- Changing a note's date or its mark counts as marking it afresh on that day. Changing its words or its quality doesn't.
- A note's original date and mark are both shown whenever either differs from the present one, in the notebook and in a review, even if the note is withdrawn. Only the present ones count.
- A half-written note or edit stays on the manager's device until they save it, press Cancel or sign out. Escape only puts it aside. A session that ends by itself may erase it too.

### Figures and findings
- A year is a calendar year, in calendar quarters. A quarter that hasn't begun is shown as still to come, and not as missing.
- Each quarter's average is rounded to two decimals, halves up. The year's result is the average of those, rounded in the same way, so that anyone can check it from the screen.
- A quarter is crowded if it has at least 4 notes, over a third of the year's, and over twice the average of the other finished quarters.
- The last six weeks are the 42 days that end today, or on December 31 once the year is over. A review points out when over half of its notes are from those weeks.
- The earlier result is the year's result from just the counted notes that are dated before those weeks. It's shown beside the whole year's, on the Review tab and in a signed review, with a dash if there's none.
- A rating is off if it's more than half a point from the year's result. It leans on the last six weeks if their average is also at least halfway from the result to the rating.
- Another result upsets a rating if it's more than half a point from the rating and at least 0.20 from the year's result, going by the rounded figures. Having no result upsets it too.
- A rating within half a point of the year's result rests on the last six weeks, in red, if the earlier result upsets it. Otherwise it hangs on one note, as a warning, if the result without some single counted note upsets it. Otherwise it gets the green tick.
- Of several such notes, the one that's named moves the result most, then is the latest dated, then the latest written.
- A note that's marked more than 30 days after its date is pointed out as hindsight, since backdating can fill an empty quarter.
- The employee sees the same figures and findings as the manager, apart from those about a draft's rating.

### Reviews
- Signing takes a rating from 1 to 5, a summary of up to 4,000 characters, and at least one note that counts. No finding stops it. It's refused if the year's notes, responses, reviews or draft have changed since the manager saw them.
- A reason has up to 1,000 characters, isn't blank, and is apart from the summary. The form asks for it as soon as a rating that needs one is chosen, the server judges the need on the day of signing, and the review shows it under the finding, in print too. One that isn't needed stays in the draft and on the form, which says that it will be left out of the review.
- A review lists its withdrawn notes apart, and says beside its findings how many there are, if any. That number is shown before signing too. They enter no other finding.
- Discarding a draft leaves the form empty, with no rating, reason or summary, whether those were saved or only typed, in any tab of that browser. None of it comes back. If the manager doesn't confirm, or the discard is refused, their typing stays.
- If a year's last note stops counting, its draft can still be read and discarded, but not saved again or signed.
- A year can be reviewed before it's over, and again later, up to 12 times. The newest review stands, and the earlier ones stay readable. One that's signed before October 1 of its own year covers only part of it.
- A year never closes, and signing doesn't lock it, since an appeal can come late. A manager can change their own marks in any year, which moves the notebook's figures, and sign a review that replaces a predecessor's.
- The employee can acknowledge each review once, with a comment if they like. That's final too.

### The home screen
- The team table shows the rating of each person's newest signed review of that year, with a short label for its finding as signed, even while a new draft is open. A review that covers only part of its year is labeled "Part of the year", in place of "Agrees" or beside any other finding.
- It reminds a manager of anyone whose last year has notes that count but no review, or only reviews that cover part of it, unless it has all 12. It reminds an employee of a year's newest review until they acknowledge it.
- It lists the last eight things that the user's managers have done in their notebook, or that their reports have done in theirs. Deletions aren't listed.

### What earlier releases saved
- An older review lacks whatever wasn't kept when it was signed, and says nothing of it: withdrawn notes, the earlier result or a reason. It keeps the finding that it was signed with, even a tick that wouldn't be given today. If it kept no names, it shows those that its people joined under.
- An older note with no record of its first day counts as past its seven days. One with no record of its last edit just says "edited", and a change from before originals were kept left none.
