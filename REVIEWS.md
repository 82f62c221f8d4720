# Reviews

## 9 January 2027, at 0c95b16
Two bugs, both small. I found no wrong count of days, no saved data lost, and no way to move another's file or read a note against the rules.

### Bugs
**1. When one leave follows another, the app says that someone is back on a day when they're on leave.**
- **Input:** On 1 March the director records Asha's leave from 5 March, with her return on the 15th and Ravi standing in. They then record another from the 15th, with her return on the 30th and Imran standing in. That's the only way to plan for two stand-ins. On 6 March, Meena chooses Asha in the form for sending.
- **Right answer:** It shouldn't say that she's back on the 15th, since she's away until the 30th. NOTES.md says that the form "says when they're back", and that a day of return "isn't a day of leave". It also keeps coming leave for directors, so the owner may want the 30th shown only to them.
- **What it did:** The form and the screen of a file on her desk say "Asha is on leave, and is back on Mar 15, 2027". The director's overview says "Back on Mar 15, 2027" too. Someone who holds a file for her until the 15th gains those days, and is then refused: "Asha is on leave, and is back on 30 March 2027."

**2. A half-filled form for sending closes, and ticks are cleared, when someone starts or stops standing in.**
- **Input:** Ravi stands in for nobody. In his tray he presses Send on one of his own files, chooses Meena and types a note. Meanwhile the director records a leave for Asha from today, with Ravi standing in.
- **Right answer:** His form stays as it is, since nothing has happened to his file. It does stay when someone opens another file.
- **What it did:** The form closes by itself, and is blank when he opens it again. A notice quotes what he had typed, so he can copy it back. Any ticks on his own files go too. The form also closes when his only standing in is canceled, and when the leave begins at midnight.

### For the owner to decide
Each of these does what NOTES.md says, and could still hurt someone. All but the first are already marked as decided.
- **A search misses the notes that the searcher may not read, and doesn't say so.** A clerk who never had a file finds nothing by its note. Yet if it's closed, they can reopen and close it, and then search its notes for good.
- **A clock that runs ahead also hides lateness.** I sent a file with the clock 20 days ahead, and set it right. After 15 days its recipient's tray still said "Sent today", it wasn't late, and its sender had the 20 days. NOTES.md doesn't mention the lateness.
- **A clock that's behind lets past nights become leave.** With it 4 days back, a director made all 4 of an officer's past days "on leave".
- **A director who has left can get back in.** One invited a second address as a director, and was marked as having left. That link still worked, and the new account removed the remaining director.
- **A clerk can stop a file's clock.** One that was closed and reopened 25 days later had an age of 0.

### What I tried
- **Search:** 9,500 cased, accented and invisible characters, and 73,000 pieces of long notes in mixed scripts, with no panic. Odd pages, filters and orders, and `&`, `%` and formulas in the spreadsheet. On 3,000 files with five of the longest notes, the finder took 0.02 s in English and at most 0.18 s in Hindi, Telugu, Tamil and Urdu.
- **The server:** a stranger, an officer calling a director's queries, a repeated request, two directors demoting each other at once, withdrawn invitations, leave until 9999, and a misspelled TZ. A kill among batches of sendings lost none that was answered, and split none. It refused to start on data that was in use or cut short.
- **The page, in Chromium:** people with the same name, a recipient changed halfway, ticked files that move, the forms for leave, a tray of 3,000, long covers at 360 to 1,000 pixels, and 300 random steps each as a director, a clerk, someone on leave and a stand-in.

I didn't count these as bugs. If a search is refused or the server is down, the finder keeps the last search's lines, but a notice says what's wrong. Both of a tray's lists can have ticks at once, each with its own button, though NOTES.md says "one list at a time".

## 9 January 2027, a second review, at 1195a25
Five more bugs, none of them large. The code is the same as at the review above, so its two bugs stand. I too found no wrong count of days, no saved data lost, and no way to move another's file or read a note against the rules.

### Bugs
**1. A search misses a word in Hindi and other Indian scripts if the same letter was entered another way.**
- **Input:** Meena opens a file whose subject is "ज़मीन का नक्शा", with ज़ as one character, U+095B. She searches for "ज़मीन" with ज़ as two, U+091C U+093C. Unicode counts those as the same text, and which one you get depends on the keyboard, or on where it was pasted from.
- **Right answer:** The file is found, since that word is on its cover. The app does find "café" and "آباد" either way, and refuses a second file number that differs only like this.
- **What it did:** The finder says "No file matches that". The register and the spreadsheet miss such a file too, and so does a search of notes. It's the same the other way round, and for सड़क (U+095C), Telugu లైన్ (U+0C48), Tamil கொட்டை (U+0BCA), Bengali বাড়ি (U+09DC) and Punjabi ਜ਼ਮੀਨ (U+0A5B).

**2. Choosing a recipient with Enter can send the file, before its purpose or note is filled in.**
- **Input:** Asha has no post. Meena ticks three files, presses "Send 3 files", types "Asha" under To, and presses Enter to choose her from the open list.
- **Right answer:** Asha is chosen and the form stays open. That's what Enter does after "As", and after "Ravi" if Ravi has a post.
- **What it did:** All three were sent at once, "for comments" and with no note. It's the same for one file, and whenever what's typed is someone's whole line in the list. Meena can only take each back and send it again, and both moves stay in its history.

**3. The register doesn't find a number that has an invisible mark.**
- **Input:** Paste "TP/2027/0001" into the register's search with a zero-width space, U+200B, before or after it. U+200C, U+200D, U+2060 and U+FEFF do the same. Or open a file whose pasted number is RC/77/2027 with U+200B after "RC/", and type that number without it.
- **Right answer:** The file is found. NOTES.md says that invisible marks "don't make a number different", and the finder finds both files.
- **What it did:** The register says "No results", and the spreadsheet has no rows. For part of the second number, "RC/77", the finder has nothing either.

**4. Searching the People screen for "Registry clerk" finds nobody.**
- **Input:** Meena is a clerk. The director types "Registry clerk" in the search on the People screen.
- **Right answer:** Her row, whose Role reads just that. "Officer", "Director" and "clerk" all find their people.
- **What it did:** It says "No results". "Invited" finds nobody either, though a row shows that word.

**5. The form for changing a leave opens by itself.**
- **Input:** One director has "Change Asha's leave" open. Another cancels that leave, which closes the form, and then records a new one for her with the same first day.
- **Right answer:** The first director's screen just lists the new leave.
- **What it did:** The form opens again over their screen, for the new leave, with nothing pressed.

### For the owner to decide
None of these breaks a rule in NOTES.md, and each could hurt someone.
- **A receipt can't be undone, and a slow double click records two.** With several files on the way to her, Asha clicked Receive twice in one place, 0.6 s apart. The next row had moved up, so she received that file too. At 0.35 s the second click was dropped.
- **A director can take any file from a desk, and leave no leave on record.** One gave Imran leave from today with themselves standing in, took a file over, and canceled the leave. The history says just "Director took it over from Imran".
- **Renaming someone rewrites every history, and isn't recorded.** Once I had renamed an officer as Imran, their earlier moves read "Imran received it". A director who renames an account for a successor would so give them the earlier officer's moves and days.
- **A file can be stuck for a whole leave.** Asha sent one to Imran and went on leave, and he left without receiving it. Her stand-in doesn't have it in his tab, and no clerk can recover it. Only she can move it, by taking it back.
- **"Withdraw invitation" doesn't ask first, and is final.** One click, next to "Invite again", also canceled that person's coming leave. Inviting them again made a second desk with the same name.

### What I tried
I looked mostly at accounts, the keyboard, other scripts and a register of several years, which the review above didn't.
- **Accounts:** odd and repeated addresses, 300 invitations at once, a reset link and a session of someone who has left, a change of role under an open screen, and restarts with ADMIN_EMAIL set to a clerk, an invitee and a director who has left.
- **The built page, in Chromium:** a reload with a half-typed note, a session that ends under a form, two people in one browser, two clerks correcting one cover, a receipt while "Take back" is being confirmed, typing on a slow network, browsers in other zones and languages, odd desk limits, the print styles, and a name of 68 characters on a phone.
- **In scenes:** New Year's midnight on the form for opening, a tab that's hidden for nine days, a session that expires, and opening a file with a lost reply, a late request or no network.
- **Size:** 30,000 files with 21 moves and ten notes each, the year's 10,000th number, and a file with 1,000 moves. The bouncing list took 0.9 s with every file on it, and every other query that I timed took at most 0.3 s. Saves stayed under 0.05 s with 20 people searching, and the spreadsheet was the same after a restart. It also guards numbers such as 12/2027 and 0042 from being read as dates or figures.

I couldn't try out/backup, since `stet deploy docker` needs a tool that this machine lacks. I didn't count it as a bug that, on a phone, a very long name makes "Choose … instead" wider than the form, since it can still be reached.
