# Notes

## Open questions
The brief is silent on these. Each has the answer that the app gives today.

- **Whose are the days before someone records a receipt?** Nobody's: they're days in transit. So an officer who has the paper for 20 days, and presses Receive only as they send it on, has 0 days with it and is never over the limit. The director sees the wait under "Longest in transit" while it lasts. The other choice is to flag a long transit too, or to show it against the recipient.
- **Should a correction leave a record?** It leaves none, and frees the old number. So a clerk can rewrite an old file's cover, and open its case again under the same number with an age of 0. The other choice is to show corrections in the history, and never to reuse a number.
- **What if the server's clock runs ahead?** A file that's moved meanwhile keeps that date for good. If it was 20 days ahead, whoever had the file gains 20 days, and the next holder gains none until that date comes. The other choice is to let a director correct a date, which would be the only way to lower anyone's days.
- **What is a day?** A midnight in the office's time zone. It's counted to wherever the file spent that night, so a file that comes and goes on one date has 0 days there. Weekends and holidays count.
- **What if a file is sent to the wrong person?** Until it's received, its sender can take it back. It then counts as never having left, so the days in between are the sender's, and not days in transit. That's so even if the recipient had the paper and has since left.
- **What if an officer leaves with files on their desk?** Nobody can send a file in their name. Once the director has marked them as having left, a clerk can record that they've recovered it. That's the only way that an open file leaves a desk without its holder sending it. A director can also mark someone as having left and let them back in afterward, and the file's history then shows only the recovery.
- **When does a file's age stop?** When a clerk closes it. If it's reopened, the days that it lay closed are added to its age, and to the desk of the clerk who closed it. So reopening after two years gives that clerk some 730 days. The other choice is a lane for days closed.
- **When is a file bouncing?** When it has made two or more round trips between the same two desks, whether or not it went elsewhere in between.
- **What about files that are older than the app?** A file's age starts on the day that it's entered, since nothing can be backdated.
- **Can two people have the same name and post?** Yes, and a sender then sees two lines that look the same. The other choice is to have the director make their posts differ.
- **Do a director's invitations end when they leave?** No, not even one for another director. Their successor sees each as "Invited" on the People screen, and can withdraw it.

## Rules that must always hold

### Days
- A file's days at desks and in transit add up to its age.
- An officer's days with a file are those of all its visits, added together.
- Nothing that anyone does lowers an officer's days with a file.
- Taking a file back gives just the nights since it was sent to its sender, and reopening one gives just the nights since it was closed to whoever closed it. No other move changes anyone's days.
- A closed file's age stands still.
- An open file is in the tray of its holder, or of its sender and its recipient, and in no other.
- A tray has the file with the most accumulated days first.

### Moves
- Only a registry clerk can open a file, and it starts on their desk.
- Only the person who holds a file can send it, and only to someone else who works here.
- Only the person whom it was sent to can record receiving it.
- Only its sender can take it back, and only before it's received.
- Only a clerk can close a file, and only from their own desk. Only a clerk can reopen one, or correct its cover.
- Only a clerk can recover a file, and only when everyone who could move it has left.
- A move is recorded in the name of the person who made it, at the time that they did, and with that day's date in the office's time zone.
- A file's history is only added to, and no file is ever removed.
- No file is given a number that another has.
- A note that went with a file is never changed.

### Who may see and do what
Nobody joins by themselves, and a visitor sees nothing. Someone has left just when their account is disabled, or their invitation was withdrawn.

| | Officer | Registry clerk | Director |
|-|-|-|-|
| See every file's cover, moves and days | yes | yes | yes |
| Have a desk and a tray, and send, receive and take back | yes | yes | yes |
| Read the notes that were sent with a file | if they've had it, or it's on its way to them | the same | yes |
| Open, correct, close, reopen and recover files | no | yes | no |
| See the overview, the bouncing files and other people's trays | no | no | yes |
| Set the desk limit | no | no | yes |
| Invite people, see their email addresses, and change their names and roles | no | no | yes |

## Other rules that a user would notice
- A file with no number typed gets the year's lowest free one, such as TP/2027/0042. Capitals, invisible marks, extra spaces and the kind of space don't make a number different. Anything else does, so TP/2027/42 is another number.
- The finder shows up to eight files: the one with just the number that was typed, and then the newest that match.
- A search that's much longer than any cover is refused.
- In a tray, the older of two files with the same days comes first. Files in transit are listed by how long ago they were sent.
- A file is over the limit when its days with its holder are more than the desk limit, which starts at 7. That flags it, and stops nothing.
- A sending counts toward a round trip only once it's received. A bouncing file is "still going back and forth" while it's at one of the two desks or between them. Closed files aren't listed.
- A reopened file goes to the desk of the clerk who reopened it. The register calls a file that can be recovered "Left behind" if it's on a desk, and "Left in transit" if it was on its way.
- A file can be sent to someone who is invited and hasn't yet signed in. Withdrawing an invitation counts as their leaving.
- An address that has been invited can't be invited as someone else. "Invite again" sends a new link, and changes no name or role.
- A move that was made from an out-of-date screen is refused, even if the file has since come back to the same place.
- A change of time zone takes effect at the next start, and leaves the dates of earlier moves as they were.
- If the server's clock is set back, a move gets the date of the one before it.
- In a file's history, a move whose time falls on another date, for either of those reasons, is shown with no time.
- A screen follows other people's moves as they happen, and shows a new day within five minutes of midnight.
