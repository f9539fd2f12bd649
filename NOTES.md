# Notes

## Open questions
None.

## What must always hold
The top of src/main.stet says what enforces each of these, under the same numbers.

1. Each of a font's letters is in exactly one left group and one right group, and every pair of them
   has exactly one whole-number adjustment.
2. A value that a reviewer approved stays exactly as they sent it, whatever else is reviewed or
   followed up, however groups split and whatever the font's settings are.
3. The compact table gives every pair the same value as the service does, approved or not.
4. Redrawing a letter reopens every review that used it, and no other. A judgment of the old drawing
   that's still out is never accepted.
5. The queue gives reviewers the most frequent open pair first. No two hold the same pair at once,
   whether they picked it or had it from the queue.
6. Only a font's designer and the reviewers they added can see or change it.
7. A review that the service has acknowledged is never lost.
8. A review changes no other review, and no value outside its own cell and the groups that it splits.
9. A pair is only called inferred when an approved pair of its cell fits, and neither of its letters
   is in doubt there. So a letter that has a misfit there must also fit beside a partner that has none.
10. When the queue is empty and nothing is claimed, every pair is approved or inferred, and both
    letters of every pair in the sample have been tried in its cell, whatever the settings are.
11. Only the designer changes a font's settings, and that changes no value, group, review or claim.
12. Picking a pair changes no value, group or status until it's answered, and a pick that's refused
    changes nothing.
13. Deleting an account never deletes a font that has anyone else on its team.

## Other rules

### Fonts and their letters
- A letter is one Unicode character, so there are no ligatures or alternates, and the ohm sign
  isn't an omega.
- In the sample, a letter and its accents, or the halves of a vowel sign, are joined only where
  Unicode's standard composition (NFC) joins them. Otherwise each is a letter, as in U+091C U+093C.
  Halves are joined whatever letter they follow, and it stays as it was typed. A stored font keeps the
  letters and frequencies that it was created with.
- A starting value is between two groups. One for a single letter of a larger group is refused, as
  are two values for one cell and a letter in two groups on the same side.
- A setting of `null` gets 400. It doesn't count as left out.

### The queue and claims
- Pairs that aren't in the sample are queued too, last. Equally frequent pairs go in Unicode order.
- A cell's probes wait for its representative's review, so an empty queue may fill again.
- A pair that's held or ahead in the queue counts as trying its letters, so neither is probed. A probe
  that's left out tries no letter.
- A claimed job can still be answered once its doubt has ended, or the threshold would leave it out.
- A claim that has expired, been answered or been ended by a redraw gets 404.
- Picking a pair again doesn't extend its claim, since even its holder gets 409. A reopened pair, or
  one whose claim has expired, can be picked.
- If several refusals apply to a pick, it gets the first of these: a letter that the font lacks, an
  approved pair, a held pair, too many claims.

### Redraws, doubt and splits
- A reopened pair keeps its value until it's reviewed again, so it may still disagree. It doesn't vote,
  and neither fits nor is a misfit.
- A redraw's reply lists all of the letter's reviewed pairs, in the order of their first reviews, even
  those that were already reopened.
- A redraw recounts no cell and splits no group. A cell keeps its value until its next review or
  split, even if the approvals that are left all differ from it.
- Doubt follows the cell's present value and the present groups, whenever the font was stored.
- A misfit only counts towards splitting a letter off if a groupmate fits beside the same partner.
- A letter doesn't leave with the one that causes a split if it fits in a cell where that one
  disagrees. The leavers needn't agree with each other. If a letter disagrees twice in a cell, the pair
  whose first review came later gives its value there.
- If a second split of a group is due, it waits for that group's next review. If none comes, the
  letter stays, with its exceptions.
- A split is on one side only, and names the new group like `round.2`. Where a half has no approvals,
  it keeps the shared value.

### Members and requests
- A member's name is only a handle. One that looks like an email address isn't verified.
- A designer who has reviewers gets 409 `font_has_reviewers` before they're asked for a password. A
  reviewer who has deleted their account stops counting at once. A reviewer's reviews stay when they
  leave.
- If an earlier build deleted a designer's account, and stopped before it removed their fonts, those
  that have reviewers stay, with no designer.
- A retry with an `Idempotency-Key` gets the first reply, even if the font has been deleted. If its
  sender has since left any team, it gets 409 `already_done`. It's never done twice within a day.
- If the server fills, everyone's writes get 507.
