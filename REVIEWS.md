# Reviews

Each review is as it was written. Of its findings, these have since been dealt with:
- **The first review:** bugs 2 and 3 are fixed, though outside a signed review a name can still reverse the rest of its sentence. The rules now allow bug 1. Addresses are shown for cases 1, 3 and 4, and case 8's addresses outside ASCII can no longer be invited.
- **The second review:** both bugs and case 1 are fixed.

## January 8, 2027, of 14b633c

### What I tried
I used the built server by direct calls and in Chromium, and scenes where days had to pass. These all came out right:
- Strangers, staff and a former manager at a notebook, 520 notes and five signings at once, a kill and a restart, and inviting, disabling and withdrawing among admins.
- 300 signed reviews, with notes on the edges of the quarters and of the last six weeks. Each result and finding matched a model written from NOTES.md.
- Odd years and dates, a screen left open as a quarter ends, and a note that's edited or moved while someone types.
- A team of 61, a year of 500 long notes with responses, and a long review in print.

### Bugs
In each, Mia manages Eli, who has notes in 2026.

**1. A half-written note or review is erased when the session ends by itself.**
- Input: Mia signs in on March 1. On March 30 she chooses "Write a note", types "Half a thought" and presses Escape. On April 1, when her 30-day session has run out, she reloads and signs in again.
- Right answer: her words are still there. NOTES.md says that a half-written note "stays on the manager's device until they save it, press Cancel or sign out", and she did none of those.
- What happened: they're gone, and the form is empty. The page says only "Your last change may not have been saved before you left." It's the same if she closes the tab and changes her password on another device, and that lost an unsaved summary of a review too.

**2. "Discard draft" doesn't discard what was typed since the last save, and it comes back in the form.**
- Input: on the Review tab, Mia saves a draft with a 3 and "First try". She changes it to a 1 and "Angry words", chooses "Discard draft", confirms, and reloads.
- Right answer: an empty form, since she has discarded the draft.
- What happened: before the reload the form says "These couldn't be put back", and quotes the 1 and "Angry words". After it, the 1 is chosen and the summary is "Angry words" again. When she replaces them and signs, she's stopped with "This changed while you were editing. Keep mine / Use theirs", though nobody else changed anything. If she instead writes and signs a new review without reloading, "Review this year again" opens with "Angry words".

**3. A name can reverse the year and dates of a signed review, for good.**
- Input: under "Your account", Eli saves "Eli" followed by U+202E, the right-to-left override. Mia signs his 2026. He changes his name back, and acknowledges the review.
- Right answer: "Eli's 2026 review" and "Acknowledged by Eli on January 8, 2027", or else the name is refused. One person's name shouldn't alter the rest of a record that another has signed.
- What happened: it's headed "Eliweiver 6202 s'", and says "Acknowledged by Eli7202 ,8 yraunaJ no". Mia's name does the same to the day of signing: "Signed by Mia7202 ,8 yraunaJ no". The review keeps those names, so it can't be put right.

### For the owner to decide
I saw each of these. NOTES.md or README.md allows them, but they could hurt someone.
1. **An employee can be sent a colleague's notes by taking their name.** Mia manages Bo and Eli, and Eli saves "Bo". Her team table has two rows called "Bo", and neither it, the note's form nor the notebook gives an address. She chose the first, was told "Bo can read this as soon as it's added", and her note about Bo went to Eli. Nothing tells her that a name has changed. Is that within rule 20? Two people who really share a name run the same risk.
2. **A note in the wrong notebook can't be taken back once it's answered,** even on its first day. Eli responded to that note. Mia reworded and withdrew it, as NOTES.md advises, but his response still quotes her words about Bo.
3. **A manager can sign under someone else's name.** Noor takes over from Mia, saves "Mia", writes a 1, signs, and changes back. The review says "Signed by Mia" for good, and gives Noor's note as Mia's. Nothing in it says who really signed. Is that within rule 4?
4. **An employee can choose whom their review seems to be about.** Eli saved "Somebody Else" while Mia was being asked "Sign Eli's 2026 review as 3, Solid?". What she signed is "Somebody Else's 2026 review". This and the last bear on the open question in NOTES.md.
5. **A former manager can still put words in a notebook.** After stepping down, Mia saved "Mia (Eli is a thief)", which then headed each of her notes. Nobody else can change it, and the next review would keep it.
6. **An admin can drop their own manager,** despite rule 3, by inviting a second account as staff and doing it from there.
7. **A disabled person's request can still be accepted,** with no warning. The employee then has a manager who can't sign in, until staff remove them.
8. **Some people can join but can never have a manager,** since a request to their address is refused. Besides one with a slash, that's so for zoë@example.com and x@bücher.de.
9. **A reason can look blank.** U+2800, the empty Braille cell, passes as a red rating's reason, as a summary and as a name.
10. **A deleted note's words stay readable in the data folder,** to whoever runs the server.

### What's called proved
In a copy, I made five slips at once, and all 131 claims were still proved. None is in the program, and README.md now says that these are only tested:
- A notebook's year is sent with no notes at all.
- The team table's rows are for this year, whichever was asked for.
- People go on being shown under the names that they joined with.
- Decline accepts the manager.
- Saving a draft changes its author's name, which the employee would see.

## January 8, 2027, a second review, of ddca150

### What I tried
I looked where the review above didn't, with the built server, Chromium, and scenes where days had to pass. These all came out right:
- **An upgrade** from the first release (9fe0f9c), with a screen left open. Its three signed reviews read the same afterward, and its draft, invitation and request survived. That release then refuses a newer review's data, and doesn't misread it.
- **Mail** through a relay that refuses one address, puts off another, and is down while the server is killed. Also addresses with capitals, `'`, `+` and `&`.
- **The settings** for a proxy, the zone and a missing disk, and ADMIN_EMAIL set to a member's, an invitee's or a demoted admin's address.
- **Damaged data.** It won't start if a file has lost saved changes or is missing, or if another server has the folder.
- **The page:** slow and lost replies to a signing, signing out while offline and then going Back, a session that ends over an open form, other languages, and sorting and paging the team table. An employee's open screen is sent nothing when their manager saves a draft.
- **A team of 20,** each with 500 long notes and 12 reviews. Each of the three queries that read their notebooks for the home screen took about 0.1 s, and a restart 0.7 s.

`stet release` passes. I couldn't try its `--verify`, `stet deploy docker` or out/backup, since this machine doesn't have their tools.

### Bugs
In each, Mia manages Eli.

**1. Staff can get into a notebook with a request that looks just like the real manager's.**
- Input: Sam is staff, and gets the mail for a domain that looks like the company's. He invites "Mia" as `mia@exаmple.com`, where the "a" after the @ is the Cyrillic U+0430, and joins as her. He removes Eli's manager, and asks to manage him from the new account. Eli accepts.
- Right answer: Eli can see that it isn't mia@example.com, or else the address is refused. The request tells him to "Go by that address", and that's all that keeps staff out of his notebook (rule 1).
- What happened: the invitation was mailed to xn--exmple-4nf.com. Eli's request read "mia@exаmple.com asks to be your manager", and I couldn't tell it from the real Mia's, just beside it. Once he had accepted, Sam could read all his notes, and Eli's home screen said "Your manager is Mia." A Cyrillic letter before the @ is accepted too.

**2. A signed review drops out of the notebook if its year has no notes left.**
- Input: on March 1, 2027, Mia writes Eli's only note for 2026 and signs that year. He acknowledges it with "I dispute it". She deletes the note, as she may within its seven days, and writes eight for 2027. In January 2028 he looks for the review.
- Right answer: his notebook still offers 2026, with the review on its Review tab. A signed review is kept whatever happens to its notes, and "a year never closes, since an appeal can come late".
- What happened: the notebook offers only 2027 and 2028, and nothing on his home screen leads to 2026. The review is still saved, but he can only reach it by typing an address.

### For the owner to decide
I saw each of these. The rules allow them, but they could hurt someone.
1. **An early review stands in for the whole year, with no reminder.** On March 1 Mia signed 2027 as a 2, from two notes. Each later quarter got a 5. In January 2028 she wasn't reminded to review it, and her team table read "4.25", "Acknowledged", "Rated 2" and a green "Agrees". Nothing there says that the rating covers just Q1.
2. **A departing manager can have the last word for good.** Mia signed 2027 twelve times on March 1, each with a 1, and stepped down. Her successor is told "A year can't have more than 12 signed reviews", with ten months of it to go.
3. **Nobody can withdraw a former manager's note,** even a false one or one in the wrong notebook. Her successor is told "Only its author can change a note", so it counts in every later review of its year unless she comes back.
4. **A manager can sign without being shown a new response.** Eli responded "I was on sick leave" while Mia was on the Review tab, whose text didn't change at all. She was stopped once, with "this has changed since you opened it", which doesn't say what changed or where to look. Pressing again signs.
5. **An employee's unsent words are kept less well than a manager's.** Eli half wrote a response, closed the tab, and came back two and a half days later. It was gone, with no notice, and so was a comment on a review. If he looks at the Review tab while writing a response, it's only quoted for him to copy, and a reload then loses it.
6. **A reason can be published just after the form said that it wouldn't be.** Mia wrote one for a 1, and then chose a 3: "this will be left out of the review". Midnight passed while she was being asked to confirm, and the 3 came to rest on the last six weeks. She wasn't stopped, and the review gives her words about the 1 as the reason for the 3. The notes were a 3 of January 5, a 1 of January 19 and a 5 of February 20, and the night was March 1's.
7. **A signed review dates a response in its reader's time zone,** and everything else in the server's. Read from far enough east, a review that was signed on January 8 holds a response of January 9.
