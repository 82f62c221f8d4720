# Reviews

## 9 January 2027, at 0c95b16
Two bugs, both small. I found no wrong count of days, no saved data lost, and no way to move another's file or read a note against the rules.

### Bugs
**1. When one leave follows another, the app says that someone is back on a day when they're on leave.**
- **Input:** On 1 March the director records Asha's leave from 5 March, with her return on the 15th and Ravi standing in. They then record another from the 15th, with her return on the 30th and Imran standing in. That's the only way to plan for two stand-ins. On 6 March, Meena chooses Asha in the form for sending.
- **Right answer:** It shouldn't say that she's back on the 15th, since she's away until the 30th. NOTES.md says that the form "says when they're back", and that a day of return "isn't a day of leave". It also keeps coming leave for directors, so the owner may want the 30th shown only to them.
- **What it did:** The form and the screen of a file on her desk say "Asha is on leave, and is back on Mar 15, 2027". The director's overview says "Back on Mar 15, 2027" too. Someone who holds a file for her until the 15th gains those days, and is then refused: "Asha is on leave, and is back on 30 March 2027."

**2. A half-filled form for sending closes, and ticks are cleared, when someone starts or stops standing in.**
- **Input:** Ravi stands in for nobody. In his tray he presses Send on one of his own files, chooses Meena and types a note. Meanwhile the director records a leave for Asha from today, with Ravi standing in.
- **Right answer:** His form stays as it is, since nothing has happened to his file. It does stay when someone opens another file.
- **What it did:** The form closes by itself, and is blank when he opens it again. A notice quotes what he had typed, so he can copy it back. Any ticks on his own files go too. The form also closes when his only standing in is canceled, and when the leave begins at midnight.

### For the owner to decide
Each of these does what NOTES.md says, and could still hurt someone. All but the first are already marked as decided.
- **A search misses the notes that the searcher may not read, and doesn't say so.** A clerk who never had a file finds nothing by its note. Yet if it's closed, they can reopen and close it, and then search its notes for good.
- **A clock that runs ahead also hides lateness.** I sent a file with the clock 20 days ahead, and set it right. After 15 days its recipient's tray still said "Sent today", it wasn't late, and its sender had the 20 days. NOTES.md doesn't mention the lateness.
- **A clock that's behind lets past nights become leave.** With it 4 days back, a director made all 4 of an officer's past days "on leave".
- **A director who has left can get back in.** One invited a second address as a director, and was marked as having left. That link still worked, and the new account removed the remaining director.
- **A clerk can stop a file's clock.** One that was closed and reopened 25 days later had an age of 0.

### What I tried
- **Search:** 9,500 cased, accented and invisible characters, and 73,000 pieces of long notes in mixed scripts, with no panic. Odd pages, filters and orders, and `&`, `%` and formulas in the spreadsheet. On 3,000 files with five of the longest notes, the finder took 0.02 s in English and at most 0.18 s in Hindi, Telugu, Tamil and Urdu.
- **The server:** a stranger, an officer calling a director's queries, a repeated request, two directors demoting each other at once, withdrawn invitations, leave until 9999, and a misspelled TZ. A kill among batches of sendings lost none that was answered, and split none. It refused to start on data that was in use or cut short.
- **The page, in Chromium:** people with the same name, a recipient changed halfway, ticked files that move, the forms for leave, a tray of 3,000, long covers at 360 to 1,000 pixels, and 300 random steps each as a director, a clerk, someone on leave and a stand-in.

I didn't count these as bugs. If a search is refused or the server is down, the finder keeps the last search's lines, but a notice says what's wrong. Both of a tray's lists can have ticks at once, each with its own button, though NOTES.md says "one list at a time".
