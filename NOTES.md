# Notes

## Open questions
The owner hasn't settled these. Each has the answer that the app gives today.

- **Should the People screen's search go by the rules for finding a file?** It doesn't. It's the data table's own search, so an invisible mark, or a letter that was entered another way, hides a name there. It also finds nobody for "Registry clerk" or "Invited". The other choice is to give that screen a search of its own.

## Rules that must always hold

### Days
- A file's days at desks and in transit add up to its age, and its days on the way to each person add up to its days in transit.
- An officer's days with a file are those of all its visits, added together.
- The days before a receipt are days in transit, on the way to the recipient. A sending that was taken back counts for no recipient, and one that ended in a recovery counts for its recipient.
- Nothing that anyone does lowers an officer's days with a file. They fell just once, when files that had already been reopened were recounted without their closed nights.
- Taking a file back gives just the nights since it was sent to its sender. No other move changes anyone's days.
- Neither leave nor taking over changes the days that anyone has.
- Whether a past night was on leave for someone never changes. A night is on leave if it follows a day of their leave.
- A closed file's age stands still. The nights that it lay closed belong to nobody, and aren't part of its age.
- Reopening or correcting a file changes nobody's days, nor its age, nor its opening date.
- An open file is in the tray of its holder, or of its sender and its recipient, and in no other. What a stand-in sees of another's files is apart from their own tray.
- A tray has the file with the most accumulated days first.

### Moves
- Only a registry clerk can open a file, and it starts on their desk.
- Only the person who holds a file can send it, and only to someone else who works here and isn't on leave that day.
- Only the person whom it was sent to can record receiving it.
- Only its sender can take it back, and only before it's received.
- Only that day's stand-in can take a file over, from the desk of the person on leave or on its way to them. That's neither a sending nor a receipt, and counts toward no round trip.
- Files that are moved together all move, or none does. Each gets its own move.
- Only a clerk can close a file, and only from their own desk. Only a clerk can reopen one, or correct its cover.
- Only a clerk can recover a file, and only when everyone who could move it has left.
- A move is recorded in the name of the person who made it, at the time that they did, and with that day's date in the office's time zone. Nobody may change that date.
- A file's history is only added to, and no file is ever removed.
- A note that went with a file is never changed.
- Choosing a person never moves a file or saves a leave. Enter in such a field only chooses, however often it's pressed.

### Leave
- A leave runs from its first day up to its day of return, which is later, and isn't a day of leave. Its first day can't be past when it's recorded.
- The day on which someone is said to be back is the first on which they aren't on leave, however many leaves follow each other with no day between.
- The person on leave and their stand-in are different people, who both work here when it's recorded or changed.
- Nobody is on two leaves on one day, or on leave on a day when they stand in. One person may stand in for several.
- A leave can be canceled until the end of its first day. Its stand-in and its return can be changed until the end of its day of return, and the return never to a past day.
- Marking someone as having left ends their leave that day, and cancels any to come. Letting them back in restores none.
- Starting or ceasing to stand in leaves the form and the ticks for someone's own files just as they are.
- Standing in gives no right but to see those files and take them over, and shows no note that the stand-in couldn't already read.

### Covers
- Every change to a cover is on record, with who made it, when, and the cover before and after. That record is never changed or removed.
- A correction isn't a move. It restarts no wait, and doesn't put anyone's screen out of date for moving the file.
- No file is given a number that another has.
- A former number is never given out automatically. A clerk may still type it, for that file or another.

### Searching
- A search looks only in the notes that the searcher may read. No other note changes a line, a count or the spreadsheet.
- A file that's found by its cover or a former number is found whatever the notes say. It keeps its place in the finder, and shows no note.
- Neither invisible marks nor the way that a letter was entered changes which files a search finds, whether that's in what's typed, a cover, a former number or a note. Words with different vowel signs stay different.
- Covers and notes are saved and shown as they were typed.
- For one search by one person, the register's count, its rows and the spreadsheet agree.

### Who may see and do what
Nobody joins by themselves, and a visitor sees nothing. Someone has left just when their account is disabled, or their invitation was withdrawn.

| | Officer | Registry clerk | Director |
|-|-|-|-|
| See every file's cover, moves, corrections and days | yes | yes | yes |
| Have a desk and a tray, and send, receive and take back | yes | yes | yes |
| Read and search the notes that were sent with a file | if they've had it, or it's on its way to them | the same | yes |
| Open, correct, close, reopen and recover files | no | yes | no |
| See the overview, the bouncing files and other people's trays | no | no | yes |
| See someone's desk and the files on the way to them, and take those over | while standing in for them | the same | the same, for taking over |
| See who is on leave today, the day that they're back and today's stand-in | yes | yes | yes |
| See anything else of coming leave, and record, change and cancel leave | no | no | yes |
| Set the desk limit | no | no | yes |
| Invite people, see their email addresses, and change their names and roles | no | no | yes |

## Other rules that a user would notice
- A file with no number typed gets the year's lowest that no file has or used to have, such as TP/2027/0042. Capitals, invisible marks, extra spaces and the kind of space don't make a number different. Anything else does, so TP/2027/42 is another number.
- The finder shows up to eight files: the one with just the number that was typed, then those that formerly had just that number, then the rest that match without a note, and then those that are found by a note. Within each, the file that was opened last comes first.
- A search also finds a file by a number that it used to have. Its line then says "formerly" with that number: the one that was typed in full, or else the latest that fits. For part of a number, it says so only if the cover alone wouldn't have been found. A number that the file has again isn't a former one.
- Any other file is found if each word is in its present number, subject or applicant, or in one and the same note. Words match in a note as they do on a cover: anywhere in a word, whatever the capitals and accents. The note may be from any sending, even one that was taken back, and the file may be closed.
- Such a file's line shows the latest note that fits, with its sender and the date of that sending. A note of over 120 characters is cut down to the part around the longest word typed that the cover doesn't have. The register sorts, filters and counts that line like any other.
- A file's history has each correction that changed something, even if only a capital, in the order that things were done. A correction has the date of the server's clock, and doesn't let its clerk read the file's notes.
- Corrections from before they were recorded aren't known, so the numbers that they freed aren't former numbers.
- A search that has many more characters than any cover is refused. Invisible marks don't count, and a search that has nothing else is blank.
- A letter with a dot under it (a nukta) counts as that letter and then the dot. So "जमीन" doesn't find "ज़मीन", but "राज" finds "राज़".
- A form's list of people also finds a name whatever its invisible marks, and however its letters were entered.
- In a tray, of two files with the same days, the one with the greater age comes first. Files in transit are listed by how long ago they were sent.
- A file is over the limit when its days with its holder are more than the desk limit, which starts at 7. That flags it, and stops nothing.
- A file in transit is late when more days have passed since it was sent than the desk limit, even if its sender and recipient have left. It's marked in both trays, on its own screen, in the register and under "Longest in transit". That stops nothing.
- The overview counts the late files, in all and for each recipient. That total and "Over the limit" each open the register at just the files that they count, by its Flag filter.
- The spreadsheet has the rows that the register's search and filters find, and has no column for a flag, a former number or a note.
- A file's screen divides its days in transit by recipient, with all the sendings to one person added together.
- The screen of a file that has been reopened says how many days it lay closed before its reopenings, even if that's 0. Those days are cut out of the drawing of its stays. If the clerk who closed it reopens it, their visit goes on.
- A sending counts toward a round trip only once it's received. A bouncing file is "still going back and forth" while it's at one of the two desks or between them. Closed files aren't listed.
- A reopened file goes to the desk of the clerk who reopened it. The register calls a file that can be recovered "Left behind" if it's on a desk, and "Left in transit" if it was on its way.
- Someone on leave can still sign in and move their own files. When the leave ends, files stay where they are.
- Nights on leave count for tray order, the limit and lateness. A file's screen says how many of each person's days were on leave, on their desk and on the way to them, unless that's none. Nights that go to a sender by taking back are on leave if the sender was.
- The overview, and the screen of a file that's on the desk of someone on leave or on its way to them, show when they're back and today's stand-in. The Leave screen lists each leave with its own dates, until the end of its day of return. A director who is refused because of a clash is told that one leave's dates too.
- The form for sending still lists someone on leave. Choosing them says when they're back, and offers their stand-in, unless that's the sender or someone who has left.
- A new stand-in takes the old one's place at once. Only today and later days can clash, so they may have been on leave earlier in that leave, and the old one may go on leave that day.
- While a stand-in is marked as having left, the leave goes on, nobody can take files over, and directors see that it needs another. If they're let back in first, they stand in again.
- A stand-in has a tab beside their own tray for each person whom they stand in for. It doesn't have the files that the person has sent. If the tab that they're on goes, they're shown their own tray, and stay there if it comes back.
- A file that's taken over keeps its slip in the tray, which says whom it was sent to.
- Files are ticked in one list at a time, and while any are, that list's own buttons for single files are hidden. If a ticked file moves first, the whole lot is refused, with that file's number and subject. It's then unticked, along with any others that the screen shows have moved.
- A file can be sent to someone who is invited and hasn't yet signed in. They can also be given leave, or stand in. Withdrawing an invitation counts as their leaving.
- An address that has been invited can't be invited as someone else. "Invite again" sends a new link, and changes no name or role.
- A move that was made from an out-of-date screen is refused, even if the file has since come back to the same place.
- A change of time zone takes effect at the next start, and leaves the dates of earlier moves as they were.
- If the server's clock is set back, a move gets the date of the one before it.
- In a file's history, a move or a correction whose time falls on another date, for either of those reasons, is shown with no time.
- A screen follows other people's moves as they happen, and shows a new day within five minutes of midnight.

### Decided by the owner
- **What is a day?** A midnight in the office's time zone. It's counted to wherever the file spent that night, so a file that comes and goes on one date has 0 days there. Weekends and holidays count.
- **What if the server's clock runs ahead?** A file that's moved meanwhile keeps that date for good, since nobody may change a move's date. If it was 20 days ahead, whoever had the file gains 20 days, and the next holder gains none until that date comes. A file that was sent meanwhile reads "Sent today" until then, and can't be late until the desk limit has passed after that.
- **What if a file is sent to the wrong person?** Until it's received, its sender can take it back. It then counts as never having left, so the days in between are the sender's, and not days in transit. That's so even if the recipient had the paper and has since left.
- **What if an officer leaves with files on their desk?** Nobody can send a file in their name. Once the director has marked them as having left, a clerk can record that they've recovered it. That and a stand-in's taking over are the only ways that an open file leaves a desk without its holder sending it. A director can also mark someone as having left and let them back in afterward, and the file's history then shows only the recovery.
- **When is a file bouncing?** When it has made two or more round trips between the same two desks, whether or not it went elsewhere in between.
- **What about files that are older than the app?** A file's age starts on the day that it's entered, since nothing can be backdated.
- **Can two people have the same name and post?** Yes, and a sender then sees two lines that look the same.
- **Do a director's invitations end when they leave?** No, not even one for another director. Their successor sees each as "Invited" on the People screen, and can withdraw it. Until then, one who invited a second address of their own can get back in as a director.
- **Can a clerk stop a file's clock by closing it?** Yes. One who closes a file that isn't finished, and reopens it a month later, gains no days. Only that file's screen says how long it lay closed, and the director gets no list of reopened files.
- **Do several short waits for one recipient make a file late?** No, each sending is timed by itself. An officer who always receives on the seventh day is never flagged, though the file's screen adds up those days.
- **Can a stand-in take over a file that they sent themselves?** Yes. Its days in transit then stay on the way to the person on leave, where taking it back would have made them the stand-in's own.
- **Can a return be moved while the stand-in is marked as having left?** Only along with naming another, since a change goes by the same rules as recording. That's so even if the return is moved to today.
- **What is past, if the server's clock is set back?** Leave goes by the date on that clock, so the days that come again aren't past, and a director can change whether their nights are on leave.
- **Does a search find a file by a note that the searcher may not read?** No, and it doesn't say that it left any out. Two people can therefore get different files for the same words. A clerk who reopens a file has had it, and so can search its notes from then on.
- **Can a receipt be undone?** No. A slow double click on Receive can also receive the file in the next row, which has moved up.
- **Can a director take a file from any desk, and leave no leave on record?** Yes, by standing in for a leave from today, taking the file over and canceling the leave. The file's history still says that they took it over.
- **Is renaming someone recorded?** No, and every history then has the new name. So an account that's renamed for a successor gives them the earlier officer's moves and days.
- **What if someone on leave has sent a file to someone who then leaves?** Only its sender can move it, by taking it back. Their stand-in can't take it over, and no clerk can recover it.
- **Does "Withdraw invitation" ask first?** No, and it's final. It also cancels that person's coming leave, and inviting them again makes a second desk.
