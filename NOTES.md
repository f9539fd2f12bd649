# Notes

## Open questions
None.

## What must always hold
The top of src/main.stet says what enforces each of these, under the same numbers.

1. Each of a font's letters is in exactly one left group and one right group, and every pair of them
   has exactly one whole-number adjustment.
2. A value that a reviewer approved stays exactly as they sent it, whatever else is reviewed or
   followed up, however groups split and whatever the font's settings are.
3. The compact table gives every pair the same value as the service does, approved or not.
4. Redrawing a letter reopens every review that used it, and no other. A judgment of the old drawing
   that's still out is never accepted.
5. The queue gives reviewers the most frequent open pair first. No two hold the same pair at once,
   whether they picked it or had it from the queue.
6. Only a font's designer and the reviewers they added can see or change it.
7. A review that the service has acknowledged is never lost.
8. A review changes no other review, and no value outside its own cell and the groups that it splits.
9. A pair is only called inferred when an approved pair of its cell fits, and neither of its letters
   is in doubt there. So a letter that has a misfit there must also fit beside a partner that has none.
10. When the queue is empty and nothing is claimed, every pair is approved or inferred, and both
    letters of every pair in the sample have been tried in its cell, whatever the settings are.
11. Only the designer changes a font's settings, and that changes no value, group, review or claim.
12. Picking a pair changes no value, group or status until it's answered, and a pick that's refused
    changes nothing.
13. Deleting an account never deletes a font that has anyone else on its team.

## Other rules
- A letter is one Unicode character, so there are no ligatures or alternates, and the ohm sign
  isn't an omega. No pair spans a space or an invisible character.
- In the sample, a letter and its accents, or the halves of a vowel sign, are joined only where
  Unicode's standard composition (NFC) joins them. Otherwise each is a letter, as in U+091C U+093C.
  Halves are joined whatever letter they follow, and it stays as it was typed. A stored font keeps the
  letters and frequencies that it was created with.
- A font's letters, sample and starting values can't be edited once it's created.
- A starting value is between two groups. One for a single member of a larger group is refused, as
  are two values for one cell and a letter in two groups on the same side.
- A reviewer sends the pair's whole adjustment, and not a change to the current one.
- Two values agree when they differ by no more than the font's `tolerance`. An approved pair fits when
  its value agrees with its cell's present value, and is otherwise a misfit.
- `disagrees` goes by a pair's value and not its status, so a reopened pair may disagree too.
- A setting of `null` gets 400. It doesn't count as left out.
- A pick never corrects an approval. Only a redraw reopens a review.
- A reopened pair keeps its value until it's reviewed again, but that no longer counts as approved.
- Pairs that aren't in the sample are queued too, last. Equally frequent pairs go in Unicode order.
- A cell's probes wait for its representative's review, so an empty queue may fill again.
- A letter is in doubt in a cell, on one side, when it has a misfit there, and no fitting pair beside a
  partner that has none. A pair whose letters both have misfits ends no doubt, but fits in everything
  else. Reopened reviews don't count. Doubt follows the cell's present value, the present groups and
  the present tolerance, in fonts that were stored before this rule too.
- A pair with no review is in doubt when its left letter is on the left of its cell, or its right
  letter on the right. It's `unreviewed`, held or not, and is queued as a `follow_up` unless it's
  held. It keeps its cell's value, and never takes an exception's.
- A follow-up that's held or ahead in the queue counts as trying its letters, so neither is probed.
- When a doubt ends, its unclaimed follow-ups leave the queue. A claimed one can still be answered.
- A probe is left out while its cell has no misfit and a value nearer to 0 than the font's
  `probe_threshold`, and the letter that it would try is, on that side, neither in any of the cell's
  pairs that the sample has, nor in doubt in any cell. It then tries no letter. One that was already
  claimed still does, and can be answered.
- A cell takes the approved value that most of its approved pairs agree with. A tie goes to the one
  that most have exactly, then to the nearest to its current value, and then to the lower.
- A pair that doesn't fit counts against a letter only if a groupmate fits beside the same partner.
  Reopened reviews don't count, and don't vote.
- A letter leaves with the one that causes a split if its disagreements agree with that letter's, and
  it fits in none of the cells where that letter disagrees. The leavers needn't agree with each other.
  If a letter disagrees twice in a cell, the pair whose first review came later gives its value there.
- Neither a redraw nor a change of settings recounts a cell or splits a group. A cell keeps its value
  until its next review or split, even if the approvals that are left all differ from it.
- A group splits when one of its letters has disagreed in three cells, unless the font gives another
  number.
- A review splits each of its two groups at most once. Any other split that's due waits for that
  group's next review, and if none comes, the letter stays, with its exceptions.
- A split is on one side only, names the new group like `round.2`, and is never undone. Where a half
  has no approvals, it keeps the shared value.
- A pick of a pair that anyone holds gets 409 `already_claimed`, even if the caller is the holder. So
  picking it again doesn't extend a claim. A reopened pair, or one whose claim has expired, can be
  picked.
- If several refusals fit a pick, it gets the first of these: a letter that the font lacks, an
  approved pair, a held pair, too many claims.
- A claim that has expired, been answered or been ended by a redraw gets 404.
- The designer may review too.
- The service is for a studio's own trusted network. Anyone who can reach it may sign up, and there's
  no quota on bytes. If the server fills, everyone's writes get 507.
- Joining a team needs no consent.
- A retry with an `Idempotency-Key` gets the first reply, even if the font has been deleted. If its
  sender has since left any team, it gets 409 `already_done`. It's never done twice within a day.
- A reviewer who leaves loses their claims, but their reviews stay. A designer's fonts are deleted
  with their account. While any has a reviewer, they get 409 `font_has_reviewers` instead, before
  they're asked for a password. A reviewer who has deleted their account stops counting at once.
- If an earlier build deleted a designer's account, and stopped before it removed their fonts, those
  that have reviewers stay, with no designer.
- A member's name is only a handle. One that looks like an email address isn't verified.
