# Reviews

## January 8, 2027, of 14b633c

### What I tried
I used the built server by direct calls and in Chromium, and scenes where days had to pass. These all came out right:
- Strangers, staff and a former manager at a notebook, 520 notes and five signings at once, a kill and a restart, and inviting, disabling and withdrawing among admins.
- 300 signed reviews, with notes on the edges of the quarters and of the last six weeks. Each result and finding matched a model written from NOTES.md.
- Odd years and dates, a screen left open as a quarter ends, and a note that's edited or moved while someone types.
- A team of 61, a year of 500 long notes with responses, and a long review in print.

### Bugs
In each, Mia manages Eli, who has notes in 2026.

**1. A half-written note or review is erased when the session ends by itself.**
- Input: Mia signs in on March 1. On March 30 she chooses "Write a note", types "Half a thought" and presses Escape. On April 1, when her 30-day session has run out, she reloads and signs in again.
- Right answer: her words are still there. NOTES.md says that a half-written note "stays on the manager's device until they save it, press Cancel or sign out", and she did none of those.
- What happened: they're gone, and the form is empty. The page says only "Your last change may not have been saved before you left." It's the same if she closes the tab and changes her password on another device, and that lost an unsaved summary of a review too.

**2. "Discard draft" doesn't discard what was typed since the last save, and it comes back in the form.**
- Input: on the Review tab, Mia saves a draft with a 3 and "First try". She changes it to a 1 and "Angry words", chooses "Discard draft", confirms, and reloads.
- Right answer: an empty form, since she has discarded the draft.
- What happened: before the reload the form says "These couldn't be put back", and quotes the 1 and "Angry words". After it, the 1 is chosen and the summary is "Angry words" again. When she replaces them and signs, she's stopped with "This changed while you were editing. Keep mine / Use theirs", though nobody else changed anything. If she instead writes and signs a new review without reloading, "Review this year again" opens with "Angry words".

**3. A name can reverse the year and dates of a signed review, for good.**
- Input: under "Your account", Eli saves "Eli" followed by U+202E, the right-to-left override. Mia signs his 2026. He changes his name back, and acknowledges the review.
- Right answer: "Eli's 2026 review" and "Acknowledged by Eli on January 8, 2027", or else the name is refused. One person's name shouldn't alter the rest of a record that another has signed.
- What happened: it's headed "Eliweiver 6202 s'", and says "Acknowledged by Eli7202 ,8 yraunaJ no". Mia's name does the same to the day of signing: "Signed by Mia7202 ,8 yraunaJ no". The review keeps those names, so it can't be put right.

### For the owner to decide
I saw each of these. NOTES.md or README.md allows them, but they could hurt someone.
1. **An employee can be sent a colleague's notes by taking their name.** Mia manages Bo and Eli, and Eli saves "Bo". Her team table has two rows called "Bo", and neither it, the note's form nor the notebook gives an address. She chose the first, was told "Bo can read this as soon as it's added", and her note about Bo went to Eli. Nothing tells her that a name has changed. Is that within rule 20? Two people who really share a name run the same risk.
2. **A note in the wrong notebook can't be taken back once it's answered,** even on its first day. Eli responded to that note. Mia reworded and withdrew it, as NOTES.md advises, but his response still quotes her words about Bo.
3. **A manager can sign under someone else's name.** Noor takes over from Mia, saves "Mia", writes a 1, signs, and changes back. The review says "Signed by Mia" for good, and gives Noor's note as Mia's. Nothing in it says who really signed. Is that within rule 4?
4. **An employee can choose whom their review seems to be about.** Eli saved "Somebody Else" while Mia was being asked "Sign Eli's 2026 review as 3, Solid?". What she signed is "Somebody Else's 2026 review". This and the last bear on the open question in NOTES.md.
5. **A former manager can still put words in a notebook.** After stepping down, Mia saved "Mia (Eli is a thief)", which then headed each of her notes. Nobody else can change it, and the next review would keep it.
6. **An admin can drop their own manager,** despite rule 3, by inviting a second account as staff and doing it from there.
7. **A disabled person's request can still be accepted,** with no warning. The employee then has a manager who can't sign in, until staff remove them.
8. **Some people can join but can never have a manager,** since a request to their address is refused. Besides one with a slash, that's so for zoë@example.com and x@bücher.de.
9. **A reason can look blank.** U+2800, the empty Braille cell, passes as a red rating's reason, as a summary and as a name.
10. **A deleted note's words stay readable in the data folder,** to whoever runs the server.

### What's called proved
In a copy, I made five slips at once, and all 131 claims were still proved. None is in the program, and README.md now says that these are only tested:
- A notebook's year is sent with no notes at all.
- The team table's rows are for this year, whichever was asked for.
- People go on being shown under the names that they joined with.
- Decline accepts the manager.
- Saving a draft changes its author's name, which the employee would see.
