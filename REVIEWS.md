# Reviews

## 2027-01-08, at 6b431cf

**No bug was found in the program.** One piece of README.md's advice was wrong, which is the first
item below.

### For the owner to decide

Each of these was seen on the built server, and could hurt a user. The worst is first.

1. **Putting a pair in the sample doesn't get it reviewed,** though README.md offered that as the cure
   for a threshold that misses a collision. Make a font with the left group (f, t), the right group
   (o, ö), `probe_threshold` 10 and the sample `to to to fö fö`, and approve every job at 0. The queue
   ends with `to` as that cell's only review, and `fö` is 0 and `inferred`. With a threshold of 0,
   `fö` is probed. Even then it isn't if the sample is `to to to fo fo tö tö fö`. Both follow the
   tickets' rules, and a pick reaches the pair. With a few pages of English as the sample, `fö` was
   reviewed at either threshold. Should a sample's pair be queued when neither of its letters has been
   tried in its cell?
2. **Picked collisions can outvote a cell's ordinary pairs.** Make a font with the right group
   (c, e, o, ë, ö), `probe_threshold` 10 and the sample `fo`, and approve every job at 0. Pick `fö`
   and `fë`, and approve both at 8. Now `fe`, which nobody found wrong, has gone from 0 to 8. It's
   still `inferred`, and its cell has no job. At 20 the probes come back, but until they're answered
   `fe` is 20 and `inferred`. One pick is enough if it comes first: approve `fö` at 8 and then `fo` at
   0, and the queue ends with `fe` at 8. The ticket says that a pick votes as any review does. Should
   it, when it was chosen for looking wrong?
3. **A slip of the hand is hard to undo.** Approve `To` at -800 for -80, and picking it gets 409
   `already_approved`. The only way back is to redraw T or o, which reopens all of that letter's
   reviews. This is NOTES.md's open question.
4. **A designer who deletes their account deletes the team's work.** `DELETE /me` gives 204 with no
   warning, and a reviewer then gets 404 for the font's table. No route hands a font to someone else.
5. **Anyone who signs up can use up the server's memory,** as README.md warns. With a limit of 256 MB,
   one member's 17th font of 500 letters got 503. After some smaller ones, new fonts got 500 `unsure`,
   and not the 507 that NOTES.md gives. Another member's small review was still saved.
6. **Some accents aren't joined, though Unicode has one character for both.** Put ज़ (U+095B) in a
   group, and type it in the sample as U+091C U+093C, before र. The pair of U+095B and र has a frequency
   of 0, and the dot becomes a letter. Hebrew shin and its dot aren't joined into U+FB2A either. That's
   Unicode's standard rule (NFC), but NOTES.md promises more. Which is wanted?
7. **A stranger can spoil a retry.** If they add someone to a team of their own and remove them, that
   person's retry of a pick in another font gets 409 `already_done`. The claim can still be answered.

### What was tried

- A separate model of the rules in README.md and NOTES.md, against the built server. It ran 76,770
  random steps of claims, picks, reviews, releases, redraws and settings on 853 fonts, with 1,809 splits
  and 756 kills. The queue, the table, the coverage and a lookup matched after every step.
- An outsider on 13 of a font's routes, a deleted reviewer's name taken again, 32 picks of one pair
  and 70 claims by 16 callers at once, a retry across a restart, and a list of 109 fonts.
- Eight kills while six callers reviewed, which lost none of 3,727 acknowledged reviews. A second
  server on the same data was refused, and data behind a link was read. With each store file cut short
  or missing, the server either refused to start or gave the same table.
- Odd letters and numbers, bad designs, README.md's examples, and samples of 2 MB, including ones
  made of accents, flags and joiners.
- Two fonts of 500 letters with 249,000 reviews each, which a scratch build put in the store. One had a
  single cell, and the other 250,000. No request took over a quarter of a second alone, 20 callers at
  once got no error, and a restart took a second.
- Not tried: waiting two hours for a claim to expire, a full disk, and older builds' data.
