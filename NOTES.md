# Notes

There are no open questions about the spec.

## Rules that must always hold

### Days
- A day is a midnight in the office's time zone, weekends and holidays included. It's counted to wherever the file spent that night, so a file that comes and goes on one date has 0 days there.
- A file's days at desks and in transit add up to its age, and its days on the way to each person add up to its days in transit.
- An officer's days with a file are those of all its visits, added together. Nothing that anyone does lowers them.
- The days between a sending and its receipt, recovery or taking over are in transit, on the way to the recipient.
- A file that's taken back counts as never having left. The nights since it was sent go to its sender, even if the recipient had the paper and has since left, and they're on leave if the sender was. No other move changes anyone's days, and nor does leave or a correction. None of them changes a file's age or its opening date.
- A closed file's age stands still, and goes on from there if it's reopened. The nights that it lay closed belong to nobody, even if it wasn't finished. Only its own screen tells of them: once it's reopened, that gives their number, even if it's 0, and cuts them out of the drawing of its stays.
- A night is on leave for someone if it follows a day of their leave. Whether a past night was on leave never changes.
- Every date comes from the server's clock, and nobody may change one. README.md says what a wrong clock does to days and to leave. A move is never dated before the one that it follows, so while the clock is behind that date it gets that date. A file whose sending is dated ahead reads "Sent today" until then, and can't be late until the desk limit has passed after that. A correction always has the clock's own date.

### Trays
- An open file is in the tray of its holder, or of its sender and its recipient, and in no other. What a stand-in sees of another's files is apart from their own tray.
- A tray has the file with the most accumulated days first, and of two with the same days, the one with the greater age. Its files in transit have the earliest sending first.
- Starting or ceasing to stand in leaves the form and the ticks for someone's own files just as they are.

### Moves
- Only a registry clerk can open a file, close one from their own desk, or reopen one. Opening or reopening puts it on their desk.
- Only the person who holds a file can send it, and only to someone else who works here and isn't on leave that day.
- Only the person whom it was sent to can record receiving it. Until then, only its sender can take it back.
- Only that day's stand-in can take a file over, from the desk of the person on leave or on its way to them, even if the stand-in sent it. That's neither a sending nor a receipt, and counts toward no round trip.
- Only a clerk can recover a file, and only while its holder, or both its sender and its recipient, are marked as having left. That and taking over are the only ways that an open file leaves a desk without its holder sending it.
- Files that are moved together all move, or none does. Each gets its own move.
- A move is recorded in the name of the person who made it, at the time that they did, and with that day's date in the office's time zone.
- A file's history is only added to, so a receipt can't be undone. No file is ever removed, and a note that went with one is never changed.
- Choosing a person never moves a file or saves a leave. Enter in such a field only chooses, however often it's pressed.

### Leave
- A leave runs from its first day up to its day of return, which is later, and isn't a day of leave. Its first day can't be past when it's recorded.
- The day on which someone is said to be back is the first on which they aren't on leave, however many leaves follow each other with no day between.
- The person on leave and their stand-in are different people, who both work here when it's recorded or changed. So while a stand-in is marked as having left, the return can be moved only along with naming another, even if it's moved to today.
- Nobody is on two leaves on one day, or on leave on a day when they stand in. One person may stand in for several.
- A leave can be canceled until the end of its first day. Its stand-in and its return can be changed until the end of its day of return, and the return never to a past day.
- Marking someone as having left ends their leave that day, and cancels any to come. Letting them back in restores none.
- Standing in gives no right but to see those files and take them over, and shows no note that the stand-in couldn't already read.

### Covers
- Only a clerk can correct a cover. Every change to one, even of a capital, is on record with who made it, when, and the cover before and after. That record is never changed or removed.
- A correction isn't a move. It restarts no wait, puts nobody's screen out of date for moving the file, and doesn't let its clerk read the file's notes.
- No file is given a number that another has.
- A former number is never given out automatically. A clerk may still type it, for that file or another.

### Searching
- A search looks only in the notes that the searcher may read. No other note changes a line, a count or the spreadsheet, and nothing says that any was left out.
- A file that's found by its cover or a former number is found whatever the notes say, and shows no note.
- Neither invisible marks nor the way that a letter was entered changes which files a search finds, whether that's in what's typed, a cover, a former number or a note. The same goes for a form's list of people. Words with different vowel signs stay different.
- Covers and notes are saved and shown as they were typed.
- For one search by one person, with the same filters, the register's count, its rows and the spreadsheet agree.

### Who may see and do what
Nobody joins by themselves, and a visitor sees nothing. Someone has left just when their account is disabled, or their invitation was withdrawn. Their name and their days are never removed.

| | Officer | Registry clerk | Director |
|-|-|-|-|
| See every file's cover, moves, corrections and days | yes | yes | yes |
| Have a desk and a tray, and send, receive and take back | yes | yes | yes |
| Read and search the notes that were sent with a file | if they've had it, or it's on its way to them | the same, and reopening a file counts as having it | yes |
| Open, correct, close, reopen and recover files | no | yes | no |
| See the overview, the bouncing files and other people's trays | no | no | yes |
| See someone's desk and the files on the way to them, and take those over | while standing in for them | the same | the same, for taking over |
| See who is on leave today, the day that they're back and today's stand-in | yes | yes | yes |
| See anything else of coming leave, and record, change and cancel leave | no | no | yes |
| Set the desk limit | no | no | yes |
| Invite people, see their email addresses, change their names and roles, and mark them as having left | no | no | yes |

## Other rules that a user would notice

### Numbers and searching
- A file with no number typed gets the lowest of that year's, in the office's time zone, that no file has or used to have, such as TP/2027/0042. Capitals, invisible marks, extra spaces and the kind of space don't make a number different. Anything else does, so TP/2027/42 is another number.
- A number that a file has again isn't a former one. Nor is one that was freed before corrections were recorded.
- A file is found if each word typed is in its present number, subject or applicant, or else in one and the same former number or note. A word matches anywhere in a word, whatever the capitals and accents. The note may be from any sending, even one that was taken back, and the file may be closed.
- A line says "formerly" with the former number that was typed in full. For part of one, it has the latest that fits, and only if the cover alone wouldn't have been found.
- A line that's found by a note shows the latest that fits, with its sender and the date of that sending. A note of over 120 characters is cut down to the part around the longest word typed that the cover doesn't have.
- The finder shows up to eight files: the one with just the number that was typed, then those that formerly had just that number, then the rest that match without a note, and then those that are found by a note. Within each, the file that was opened last comes first. The register sorts, filters and counts its lines alike, however they were found.
- A search that has many more characters than any cover is refused. Invisible marks don't count, and a search that has nothing else is blank.
- A letter with a dot under it (a nukta) counts as that letter and then the dot. So "जमीन" doesn't find "ज़मीन", but "राज" finds "राज़".
- The spreadsheet has no column for a flag, a former number or a note.
- **A known limit:** the People screen has the data table's own search. An invisible mark, or a letter that was entered another way, hides a name there. It also finds nobody for "Registry clerk" or "Invited".

### Flags and bouncing
- A file is over the limit when its days with its holder are more than the desk limit, which starts at 7. That flags it, and stops nothing.
- A file in transit is late when more days have passed since it was sent than the desk limit, even if its sender and recipient have left. Each sending is timed by itself, so several short waits never make it late. It's marked in both trays, on its own screen, in the register and under "Longest in transit". That stops nothing.
- The overview has a row for everyone who works here or has a file waiting on them, and its two short lists have the longest waits. It counts the late files, in all and for each recipient. That total and "Over the limit" each open the register at just the files that they count, by its Flag filter.
- An open file is bouncing when it has made two or more round trips between the same two desks, whether or not it went elsewhere in between. A sending counts only once it's received. It's listed once for each such pair, with the most round trips first, and then the most days. The file is "still going back and forth" while it's at one of the two desks or between them.
- The register calls a file that can be recovered "Left behind" if it's on a desk, and "Left in transit" if it was on its way.

### Screens
- A move that was made from an out-of-date screen is refused, even if the file has since come back to the same place.
- A screen follows other people's moves as they happen, and shows a new day within five minutes of midnight.
- The files on a desk and those on the way to it are ticked separately, and both lists can have ticks at once, each with its own button. While a list has any, its own buttons for single files are hidden. Moving one list's files leaves the other's ticks as they are, and a file that arrives on the desk isn't ticked.
- If a ticked file moves first, the whole lot is refused, with that file's number and subject. It's then unticked, along with any others that the screen shows have moved.
- Nothing asks before a file is received, so a slow double click can also receive the file in the next row, which has moved up.
- A note that's only spaces isn't saved.
- A file's screen divides its days in transit by recipient, with all the sendings to one person added together. If the clerk who closed a file reopens it, their visit goes on.
- A file's history has its moves and corrections in the order that they were made, with the newest first. A change of time zone leaves their dates as they were. One whose time falls on another date, for that reason or because of a wrong clock, is shown with no time.

### Leave
- Someone on leave can still sign in and move their own files, and their nights on leave count for tray order, the limit and lateness. When the leave ends, files stay where they are.
- A file's screen says how many of each person's days were on leave, on their desk and on the way to them, unless that's none.
- The overview, and the screen of a file that's on the desk of someone on leave or on its way to them, show when they're back and today's stand-in. The Leave screen lists each leave with its own dates, until the end of its day of return. A director who is refused because of a clash is told that one leave's dates too.
- The form for sending still lists someone on leave. Choosing them says when they're back, and offers their stand-in, unless that's the sender or someone who has left.
- A new stand-in takes the old one's place at once. Only today and later days can clash, so they may have been on leave earlier in that leave, and the old one may go on leave that day.
- While a stand-in is marked as having left, the leave goes on, nobody can take files over, and directors see that it needs another. If they're let back in first, they stand in again.
- A stand-in has a tab beside their own tray for each person whom they stand in for. If the tab that they're on goes, they're shown their own tray, and stay there if it comes back.
- That tab doesn't have the files that the person has sent. If the recipient of one then leaves, only its sender can move it, by taking it back.
- A file that's taken over keeps its slip in the tray, which says whom it was sent to.
- A canceled leave isn't kept, and nor is the fact that someone was marked as having left and then let back in. So a director can take a file from any desk by standing in from today and then canceling, or have a clerk recover it. Only the file's history then shows it.

### People
- A file can be sent to someone who is invited and hasn't yet signed in. They can also be given leave, or stand in.
- An address that has been invited can't be invited as someone else. "Invite again" sends a new link, and changes no name or role.
- "Withdraw invitation" doesn't ask first, and is final. It counts as that person's leaving, and inviting them again makes a second desk.
- A director's invitations outlast their leaving, even one for another director, and even to a second address of their own. Their successor sees each as "Invited" on the People screen, and can withdraw it.
- Two people can have the same name and post, and a sender then sees two lines that look the same.
- Renaming someone isn't recorded, and every history then has the new name. So an account that's renamed for a successor gives them the earlier officer's moves and days.
