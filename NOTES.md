# Notes

## Open questions

- **Should a question that ended before there was a history name anyone?** Here it doesn't. If someone who was removed back then is let back in, nothing says when they left, so naming them on old questions would be a guess. They are named on every question that was open between the upgrade and their return.
- **Is withdrawing an invitation a removal?** Here it isn't, since that person never joined, and it adds no entry. So a secretary can still keep an invited person from voting, and members see only that the name has left the list.

## Rules that always hold

Who may see and do what:

- A visitor can only sign in, or ask for a link to choose a password. Nobody joins without a secretary's invitation.
- A member sees every question, how many ballots it has, every result and the other members' names. They see and change only their own ballots, and see only their own supply.
- Every removal and every letting back in is in the history, and no entry is ever changed or lost. Every member can read it, and it has no email addresses.
- A secretary is a member who also posts, edits, closes and cancels questions, changes the club's settings, and invites and removes people. Only a secretary sees email addresses. They see no more of anyone's ballot or supply than other members do.

Voting:

- Every member has one ordinary vote on each question. That includes a secretary, and someone who joins while it's open.
- Nobody can commit more bonus votes than they have, even across several open questions at once.
- Nobody commits bonus votes from a year that ended before they were invited.
- Only I can cast, change or withdraw my ballot, and only while its question is open.
- Nobody else is shown whether I voted, my ballot or my remaining supply. No totals are shown until a question closes.
- A question's wording doesn't change while it has a ballot, or once its year has ended.
- A result is the sum of the ballots that its question had when it closed.
- A motion passes only with strictly more weight for than against, so a tie fails.
- Canceling a question returns every bonus vote that was put on it.
- A question that has been closed or canceled never changes again, and no question is ever deleted.
- Everyone has the same supply in a year, and it doesn't change once that year has a question.

## Other rules that a user would notice

- A decision was "turned around" if it would have gone the other way without bonus votes. That includes a tie that they broke in favor, and a majority in favor that they brought to a tie.
- Totals are exact, and the number of ballots is shown as it changes. Before and after sealing a ballot, and on the Decisions screen, members read that no name is ever shown with a ballot, but that the totals can give a vote away when few people vote or all agree. A secretary is warned before closing a question that has only one or two ballots.
- A member may put all of their remaining bonus votes on one question. They count on the same side as the ordinary vote.
- There's no quorum.
- Bonus votes on a closed question are spent, whether that side won or lost.
- Unused bonus votes don't carry over. Someone who joins partway through a year gets its whole supply. On an earlier year's question they have only their ordinary vote, and their ballot says why.
- Sending an invitation again, or removing someone and letting them back in, doesn't change when they were invited. Withdrawing an invitation and making a new one does. A secretary added by ADMIN_EMAIL is invited when they're added. People who were saved before these dates were kept count as having always been there.
- A canceled question's ballots are discarded uncounted.
- The supply is from 1 to 20 bonus votes, and is 5 unless a secretary changes it. A change applies from the first year that has no question yet.
- The club's year starts at midnight UTC on the first of a month, which is January unless a secretary chooses another before the club's first question.
- A question's "vote by" day is the secretary's plan, and closes nothing. It can't be set to a day that has passed in every time zone.
- A question belongs to the year that it was posted in, and takes that year's bonus votes. After that year it can still be voted on, given another "vote by" day, closed or canceled. If it's canceled, its bonus votes go back to that year.
- If a ballot arrives or the year ends while a secretary is rewording a question, their text can't be saved, but stays on the screen for them to copy. They're told to cancel the question and post a new one.
- Every member sees the names of everyone who is invited, in the club or removed from it.
- The history is on the Members screen, newest first. An entry says who, by which secretary and when, with the names as they were then. A request that's refused or changes nothing adds none. It starts empty in an existing club.
- A question's page names, once each, everyone who was removed while it was open, or who was out at some time while it was open and has since been let back in. It uses the name that they had while they were out, and never shows whether they voted.
- A removed member's ballots still count, even on a question that's open. If they're let back in, their supply is as they left it, plus whatever a cancellation has returned since.
- There can be several secretaries. Each can demote or remove any other, but not themselves. One who is removed and let back in returns as an ordinary member.
- Two members can have the same name.
- The server's log says which secretary did what, and who signs in, but not who votes.
- Members are emailed when a question is posted, closed or canceled, unless they've turned that off. The secretary who did it isn't.
