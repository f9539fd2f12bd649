# Notes

## Open questions
- **When does a group "keep disagreeing"?** Taken as: one of its letters has needed other spacing
  than its groupmates beside three different groups. A designer can set another number for a font.
- **Is a difference of one unit a disagreement?** Taken as yes. There's no tolerance.
- **May a reviewer correct their own approval?** Taken as no. Only a redraw reopens a review.
- **What is a reopened pair worth until it's reviewed again?** Taken as the value that it had, which
  no longer counts as approved.

## What must always hold
1. Every pair of my font's letters has exactly one whole-number adjustment.
2. A value that a reviewer approved stays as it is, whatever else is reviewed and however groups split.
3. The compact table gives every pair the same value as the service does, approved or not.
4. Redrawing a letter reopens every review that used it, and no other. A judgment of the old drawing
   that's still out is never accepted.
5. Reviewers get the most frequent open pair first, and no two hold the same pair at once.
6. Only a font's designer and the reviewers they added can see or change it.
7. A review that the service has acknowledged is never lost.
