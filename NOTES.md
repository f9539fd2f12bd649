# Notes

## Open questions
- **When does a group "keep disagreeing"?** Taken as: one of its letters has needed other spacing
  than its groupmates beside three different groups. A designer can set another number for a font.
- **Is a difference of one unit a disagreement?** Taken as yes. There's no tolerance.
- **May a reviewer correct their own approval?** Taken as no. Only a redraw reopens a review.
- **What is a reopened pair worth until it's reviewed again?** Taken as the value that it had, which
  no longer counts as approved.
- **Should a letter's exception carry over to its other pairs in the cell?** Taken as no. With V and
  W in one group, and o and d in another, Vo at -80 and Vd at 0 leave Wd at -80. It counts as
  `inferred`, and isn't queued unless d is split off. It could be queued, or take Vd's value.
- **Should one review make every split that's due?** Taken as no, which limits its work and what it
  can change. It splits each of its two groups at most once, and any other split waits for that
  group's next review. If none comes, which is rare, the letter stays, with its exceptions.
- **May anyone who can reach the service sign up?** Taken as yes, with no quota on bytes. One
  account's 100 largest fonts take over 1 GB of memory, so a few accounts can fill the server, and
  everyone's writes then get 507. Invitations would stop that, and a quota alone wouldn't.
- **Should a member have to accept being added to a team?** Taken as no. So a stranger can fill
  their list of fonts, or spoil their retries by adding and removing them (see below).

## What must always hold
1. Each of my font's letters is in exactly one left group and one right group, and every pair of them
   has exactly one whole-number adjustment.
2. A value that a reviewer approved stays as it is, whatever else is reviewed and however groups split.
3. The compact table gives every pair the same value as the service does, approved or not.
4. Redrawing a letter reopens every review that used it, and no other. A judgment of the old drawing
   that's still out is never accepted.
5. Reviewers get the most frequent open pair first, and no two hold the same pair at once.
6. Only a font's designer and the reviewers they added can see or change it.
7. A review that the service has acknowledged is never lost.
8. A review changes no other review, and no value outside its own cell and the groups that it splits.

## Other rules
- A letter is one Unicode character, so there are no ligatures or alternates, and the ohm sign
  isn't an omega. In the sample, an accent that's typed after its letter is joined to it if Unicode
  has one character for both, and is otherwise a letter itself. No pair spans a space or an
  invisible character.
- A font's letters, sample and starting values can't be edited once it's created.
- A starting value is between two groups. One for a single member of a larger group is refused, as
  are two values for one cell and a letter in two groups on the same side.
- A reviewer sends the pair's whole adjustment, and not a change to the current one.
- Pairs that aren't in the sample are queued too, last. Equally frequent pairs go in Unicode order.
- A cell's probes wait for its representative's review, so an empty queue may fill again.
- If a cell's reviews tie, it takes the tied value nearest its current one, and then the lower.
- A disagreement counts against a letter only if a groupmate was approved at the cell's value beside
  the same partner. Reopened reviews don't count, and don't vote.
- A redraw doesn't recount a cell. It keeps its value until its next review or split, even if the
  approvals that are left all differ from it.
- A split is on one side only, names the new group like `round.2`, and is never undone. Where a half
  has no approvals, it keeps the shared value.
- A claim that has expired, been answered or been ended by a redraw gets 404.
- The designer may review too.
- A retry with an `Idempotency-Key` gets the first reply, even if the font has been deleted. If its
  sender has since left any team, it gets 409 `already_done`. It's never done twice within a day.
- A reviewer who leaves loses their claims, but their reviews stay. A designer's fonts are deleted
  with their account.
- A member's name is only a handle. One that looks like an email address isn't verified.
